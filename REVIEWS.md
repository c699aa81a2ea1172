# Reviews

## 2027-01-09, after flipping was added (6cc6063)
I found one bug, which costs vials. I found no lost data, no panic and no wrong flies or dates for
collecting.

### Bug: with weekends off, the plan starts extra vials just to be quicker
A flip can set it off, and the list then restarts a cross that doesn't need it. With this crosses.txt:

    hold 3
    off Sat Sun
    cross a yield=40
      virgins 5 stock +
      males   3 stock +/Y
      keep fa: +
      keep ma: +/Y
    cross b yield=20
      virgins 8 from fa
      males   3 from ma
      keep fb: +
      keep mb: +/Y
    cross c yield=30
      virgins 5 from fb
      males   3 from mb
      keep 50 sons: +/Y

run `flies --date 2026-01-09 start a` four times, as that day's list asks. `flies --date 2026-01-12`
then plans 8 vials (4 of b, 4 of c), with the sons by Mon 02-23. Now run
`flies --date 2026-01-12 flip 1`, and print that list again.

- **The right answer** has at most 8 vials. A flip only adds flies, so that plan still works. NOTES.md
  says that "the plan starts no extra vial just to be quicker", and that it takes a finishing day up
  to 14 later if that saves a vial that days off cost.
- **The program** plans 11 vials, with the sons by Fri 02-20: another of a to start today, 6 of b and
  4 of c. Add `off 2026-02-20`, and it goes back to the 8 vials and 02-23.

It also happens with no flip and no log:

    hold 3
    off Sat Sun
    cross a
      virgins 5 stock +
      males   3 stock +/Y
      keep fa: +
    cross b yield=10
      virgins 5 stock +
      males   3 stock +/Y
      keep mb: +/Y
    cross c at=22
      virgins 5 from fa
      males   3 from mb
      keep 5 sons: +/Y

`flies --date 2026-01-07` plans 4 vials for Tue 02-03. The right answer is the 3 vials for Wed 02-04
that it plans once `off 2026-02-03` is added. The first lists of 26 in 8,000 small generated schemes
were like that, all of them with weekends off.

### For the owner to decide
The ticket, README.md or NOTES.md allows each of these, or names it as a gap. I saw each, and each
could hurt. The dates are in 2026.
1. **No warning about mated females after a missed working day.** Collect virgins on Thu 01-15, with
   no `off` lines, and come back on Mon 01-19. The list says "virgins only: all females", and doesn't
   say to clear out those of the days between. After days off, it does.
2. **Logging males ends that warning too.** With weekends off, log only a vial's males on Sunday, or
   on Monday before you print the list again. Monday's list no longer warns about its females.
3. **A flip just before a holiday can give a date that can't be met.** Take a cross of `+` and `+/Y`
   with `keep 25 sons: +/Y` and `off 2026-01-10 to 2026-01-25`. Start it on 01-05, and flip it on 01-09.
   The list moves the goal from 02-11 to 01-26, and says nothing of the parents that are left in. On
   01-26 it says to empty that vial and keep none, and the goal goes back to 02-11. NOTES.md allows
   that forecast, but it's at odds with its rules 10 and 11.
4. **A flip from day 9 at 25°C is refused,** though the ticket gives no last day. This is NOTES.md's
   open question. If you did flip then, the fresh vial can't be logged as a `start` either, unless
   there are other parents in hand for it to use up.
5. **A slip in a name is believed.** With `lethal=sb` for the chromosome Sb, the dead class Sb/TM3 is
   accepted as a goal. With `Curly` on one chromosome and `Curley` (or a recessive `curly`) on another,
   you're told to keep "females that are Curly, not Curley".
6. **Few or old parents are forecast in full.** That goes for `start --virgins 1 --males 1`, and for
   parents that have been flipped 20 times, over 160 days.
7. **The plan can change a lot from one list to the next.** Where crosses share parents, one flip took
   it from 30 vials to 40, and 14 days later. In 34 of about 1,500 generated runs, logging a day's
   starts made that same day's list ask for more, which you only see if you print it again.
8. **A link to a missing vials.json reads as an empty log,** so the list says to start from the
   beginning while the log's disk is away. You've settled this one before.

### What I tried
- Flips at each end of their window, at other temperatures, in chains, backdated, with discards and
  undo, and after renaming the cross. Collecting at each end of a fresh vial's window.
- 30 flips of one vial at once, among 30 starts. A log that's cut short, empty, edited by hand or
  behind a link. A full output device, and odd time zones.
- Following the built program's list to the end, for about 1,500 generated schemes and 1,000 runs of
  the example, with flips, days off and uneven yields. All finished, and both parents were there for
  every start. In the generated schemes I checked each collection's day and count against my own.
- The plan before and after a flip, in 16,000 small schemes. 1,500 schemes of up to 30 generations,
  some with numbers at their limits or dates in 1900 and 2999. The slowest list took 1.3 s.

## 2027-01-09, a second look at the same code (cf05121)
I found two more bugs. In both, the list lets good parents grow old, and restarts the cross that gave
them. The bug above is still there. I found no lost data, no panic and no wrong genetics.

### Bug 1: with weekends off, the list can restart the first cross forever
With this crosses.txt:

    hold 3
    off Sat Sun
    cross a at=29 yield=16
      virgins 5 stock +
      males   1 stock +/Y
      keep fa: +
    cross b at=22 yield=30
      virgins 5 from fa
      males   3 stock +/Y
      keep mb: +/Y
    cross c yield=40
      virgins 8 stock +
      males   5 from mb
      keep fc: +
      keep mc: +/Y
    cross d at=18 yield=40
      virgins 3 from fc
      males   1 from mc
      keep 40 sons: +/Y

run `flies --date 2026-01-05 start a` twice, as that day's list asks. From Mon 01-12 to Fri 01-16,
collect 0, 1, 1, 2 and 1 of fa from each vial, and print each day's list. That's the scheme's own
yield in whole flies: 1⅓ a day from the Tuesday.

- **The right answer** on Thu 01-15, with 8 virgins in hand and 5 needed, is to start b. If you do so
  unasked, the program itself gives the sons by 03-23, with 4 vials counting that one. NOTES.md says
  that collected parents are used as soon as there are enough for a vial, and none of its exceptions
  fits: this start takes no more vials, its offspring are used, and it finishes sooner.
- **The program** starts nothing on Thursday, or on Friday with 10 in hand. It plans 6 vials for 03-30,
  beginning with 2 backups of a on Mon 01-19. If those give the same counts, it does the same again. I
  followed it for a year: 52 vials of a, none of b, and the goal still ten weeks off. That breaks
  rule 5, and README.md's "following the list meets the goals".

It takes the same counts each time to go on forever, so luck would end it, but each round costs two
weeks. Of 4,600 generated schemes whose vials gave just their yield, rounded to whole flies, 22 hadn't
finished when I stopped, after 200 or 500 days. One had the default `hold`. All had weekends off, as
most of the 4,600 did. Another 2,400, whose yields came to a whole number of flies a day, all finished.

### Bug 2: with no days off, the list passes over parents in hand, which costs vials and time
With this crosses.txt:

    hold 5
    cross a
      virgins 5 stock +
      males   3 stock +/Y
      keep fa: +
    cross b yield=30
      virgins 5 from fa
      males   3 stock +/Y
      keep fb: +
    cross c
      virgins 6 from fb
      males   3 stock +/Y
      keep 40 sons: +/Y

run:

    flies --date 2026-01-05 start a
    flies --date 2026-01-22 collect 1 fa 5
    flies --date 2026-01-22

- **The right answer** is to start b today with those 5 virgins. After `flies --date 2026-01-22 start b`,
  the program itself needs just 2 vials of c, on 02-04 and 02-07. That's 3 vials, with the sons by
  Fri 02-20. The same rule of NOTES.md calls for it.
- **The program** says that fa is falling short, and never uses the 5 virgins. It plans 5 vials, with the
  sons by Tue 03-03: a backup of a today, 2 of b and 2 of c.

With the default `hold`, `at=18` for b, `yield=20` for c and a goal of 20, it plans 5 vials where 3 meet
the same date. In 11 of about 1,560 runs with random yields, some list could be beaten on both vials and
date by starting a cross from the parents in hand. Five had no days off, and two were of the example
with weekends off. README.md only warns of extra vials with days off, and only to finish sooner.

### For the owner to decide
These go on from the list above. I saw each, on the example.

9. **A cross that always falls far short is restarted without end.** A new vial is always expected to
   give the scheme's `yield=`, whatever the earlier ones gave. If each vial gives 2 of its kept class,
   in place of 7.5, a year of lists starts 61 vials and none of combine. Nothing says to lower `yield=`.
10. **"8 in hand, 8 needed" can count flies that will be too old.** Start reporter twice on 01-05, and
    collect 4 virgins from each on 01-24. That day's list prints those words, but combine starts on
    02-09, and these 8 only last through 02-03. You could take it that you can stop collecting. No
    command says when the flies in hand were collected, or which to throw out.
11. **Logging the loss of flies past their `hold` takes young ones.** Go on to collect 5 on 02-02. If 4
    of the old ones die on 02-04, `lose reporter-virgins 4` leaves 1 in hand, though all 5 are alive.
12. **`undo` ignores `--date`.** `flies --date 2020-01-01 undo` took back an entry of 2026. It does say
    which one.
13. **Two more slips in crosses.txt are believed.** `dominant=Curly,lethal` makes a marker named
    "lethal", and CyO/CyO lives. A vertical tab, which is a word processor's line break, doesn't end a
    comment, so an `off Sat Sun` after it is ignored.

### What I tried
- Following the built program's lists to the end, as counted above: with exact yields rounded in
  different ways, random yields, and yields that are always low. In the random runs, I also started
  crosses unasked, and compared the plans.
- `classes` for 2,000 generated crosses against my own model, with all four pairs, shared lethals,
  hidden markers, and names such as `UAS-mCD8::GFP` and `TM3,Sb`. All agreed.
- 60,000 random commands, many backdated, while `hold`, days off and names were being edited. None
  panicked, printed a negative count or damaged the log, and no refusal changed it.
- A crosses.txt with a byte-order mark, in UTF-16 or Latin-1, or pasted in twice. A vials.json with
  unknown fields, doubled, or that's a folder or another program's. Odd and repeated arguments.
- Many vials of one cross giving flies at once. The list takes 0.7 s for 500, and 11 s for 2,000.
