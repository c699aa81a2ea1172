# Reviews

## 2027-01-09, after flipping was added (6cc6063)
I found one bug, which costs vials. I found no lost data, no panic and no wrong flies or dates for
collecting.

### Bug: with weekends off, the plan starts extra vials just to be quicker
A flip can set it off, and the list then restarts a cross that doesn't need it. With this crosses.txt:

    hold 3
    off Sat Sun
    cross a yield=40
      virgins 5 stock +
      males   3 stock +/Y
      keep fa: +
      keep ma: +/Y
    cross b yield=20
      virgins 8 from fa
      males   3 from ma
      keep fb: +
      keep mb: +/Y
    cross c yield=30
      virgins 5 from fb
      males   3 from mb
      keep 50 sons: +/Y

run `flies --date 2026-01-09 start a` four times, as that day's list asks. `flies --date 2026-01-12`
then plans 8 vials (4 of b, 4 of c), with the sons by Mon 02-23. Now run
`flies --date 2026-01-12 flip 1`, and print that list again.

- **The right answer** has at most 8 vials. A flip only adds flies, so that plan still works. NOTES.md
  says that "the plan starts no extra vial just to be quicker", and that it takes a finishing day up
  to 14 later if that saves a vial that days off cost.
- **The program** plans 11 vials, with the sons by Fri 02-20: another of a to start today, 6 of b and
  4 of c. Add `off 2026-02-20`, and it goes back to the 8 vials and 02-23.

It also happens with no flip and no log:

    hold 3
    off Sat Sun
    cross a
      virgins 5 stock +
      males   3 stock +/Y
      keep fa: +
    cross b yield=10
      virgins 5 stock +
      males   3 stock +/Y
      keep mb: +/Y
    cross c at=22
      virgins 5 from fa
      males   3 from mb
      keep 5 sons: +/Y

`flies --date 2026-01-07` plans 4 vials for Tue 02-03. The right answer is the 3 vials for Wed 02-04
that it plans once `off 2026-02-03` is added. The first lists of 26 in 8,000 small generated schemes
were like that, all of them with weekends off.

### For the owner to decide
The ticket, README.md or NOTES.md allows each of these, or names it as a gap. I saw each, and each
could hurt. The dates are in 2026.
1. **No warning about mated females after a missed working day.** Collect virgins on Thu 01-15, with
   no `off` lines, and come back on Mon 01-19. The list says "virgins only: all females", and doesn't
   say to clear out those of the days between. After days off, it does.
2. **Logging males ends that warning too.** With weekends off, log only a vial's males on Sunday, or
   on Monday before you print the list again. Monday's list no longer warns about its females.
3. **A flip just before a holiday can give a date that can't be met.** Take a cross of `+` and `+/Y`
   with `keep 25 sons: +/Y` and `off 2026-01-10 to 2026-01-25`. Start it on 01-05, and flip it on 01-09.
   The list moves the goal from 02-11 to 01-26, and says nothing of the parents that are left in. On
   01-26 it says to empty that vial and keep none, and the goal goes back to 02-11. NOTES.md allows
   that forecast, but it's at odds with its rules 10 and 11.
4. **A flip from day 9 at 25°C is refused,** though the ticket gives no last day. This is NOTES.md's
   open question. If you did flip then, the fresh vial can't be logged as a `start` either, unless
   there are other parents in hand for it to use up.
5. **A slip in a name is believed.** With `lethal=sb` for the chromosome Sb, the dead class Sb/TM3 is
   accepted as a goal. With `Curly` on one chromosome and `Curley` (or a recessive `curly`) on another,
   you're told to keep "females that are Curly, not Curley".
6. **Few or old parents are forecast in full.** That goes for `start --virgins 1 --males 1`, and for
   parents that have been flipped 20 times, over 160 days.
7. **The plan can change a lot from one list to the next.** Where crosses share parents, one flip took
   it from 30 vials to 40, and 14 days later. In 34 of about 1,500 generated runs, logging a day's
   starts made that same day's list ask for more, which you only see if you print it again.
8. **A link to a missing vials.json reads as an empty log,** so the list says to start from the
   beginning while the log's disk is away. You've settled this one before.

### What I tried
- Flips at each end of their window, at other temperatures, in chains, backdated, with discards and
  undo, and after renaming the cross. Collecting at each end of a fresh vial's window.
- 30 flips of one vial at once, among 30 starts. A log that's cut short, empty, edited by hand or
  behind a link. A full output device, and odd time zones.
- Following the built program's list to the end, for about 1,500 generated schemes and 1,000 runs of
  the example, with flips, days off and uneven yields. All finished, and both parents were there for
  every start. In the generated schemes I checked each collection's day and count against my own.
- The plan before and after a flip, in 16,000 small schemes. 1,500 schemes of up to 30 generations,
  some with numbers at their limits or dates in 1900 and 2999. The slowest list took 1.3 s.
