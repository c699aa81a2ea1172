# flies

`flies` is a terminal command for people who breed fruit flies over several generations. You describe
your crosses once, and then log the vials that you start and the flies that you collect. Each day it
prints a bench list. The list says which markers to select in which vial, what to start so that both
parents of the next cross are ready together, and which backups to start if a cross is falling short.

Build it with `stet build -o tmp/flies`, and put tmp/flies on your PATH. It works in the current
folder, where it reads your crosses from `crosses.txt` and keeps its log in `vials.json`.

## The daily routine
1. Run `flies` to print today's bench list.
2. Collect the flies that it names, and log each count with `flies collect VIAL NAME COUNT`. Log a
   count of 0 too, since that shows that a vial is failing.
3. Run `flies` again, since what you collected may change what to start.
4. Start the vials that it lists, and log each one with `flies start CROSS`.
5. Take out the parents and throw out the vials that it lists under "Tidy". Log each vial that you throw
   out with `flies discard VIAL`.

If you log something by mistake, `flies undo` takes it back. The example, the commands and how to
describe your crosses are all that you need to begin, and the rest of this page can wait.

## An example
Copy [example/crosses.txt](example/crosses.txt) into an empty folder. It has two crosses, `reporter` and
`driver`, whose offspring are the parents of a third, `combine`. These commands use `--date` to play
through three weeks. Leave that out when you mean today.

The first list starts the slower cross, and shows what will follow:

    $ flies --date 2026-01-05
    Bench list for Mon 2026-01-05

    Start
      2 vials of reporter at 18°C, each with
        5 virgins from stock w; CyO/Sp; TM3/TM6B
        3 males from stock w/Y; UAS-GFP; +

    Coming up
      Thu 2026-01-15  start 1 vial of driver at 25°C
      Sat 2026-01-31  start 2 vials of combine at 25°C

    Goals
      labeled: 0 of 4, expected by Mon 2026-02-16

Log each vial on the day that you start it, and you get its label:

    $ flies --date 2026-01-05 start reporter
    Label vial 1: reporter, started 2026-01-05 at 18°C.
    Collect from 2026-01-22 through 2026-02-07.
    $ flies --date 2026-01-05 start reporter
    Label vial 2: reporter, started 2026-01-05 at 18°C.
    Collect from 2026-01-22 through 2026-02-07.
    $ flies --date 2026-01-15 start driver
    Label vial 3: driver, started 2026-01-15 at 25°C.
    Collect from 2026-01-24 through 2026-02-01.

Ten days later, the driver vial should have its first males, but has none. Log what you found, and print
the list again:

    $ flies --date 2026-01-25 collect 1 reporter-virgins 2
    Collected 2 of reporter-virgins from vial 1. You have 2 in hand.
    $ flies --date 2026-01-25 collect 2 reporter-virgins 2
    Collected 2 of reporter-virgins from vial 2. You have 4 in hand.
    $ flies --date 2026-01-25 collect 3 driver-males 0
    Collected 0 of driver-males from vial 3. You have 0 in hand.
    $ flies --date 2026-01-25
    Bench list for Sun 2026-01-25

    Collect
      Vial 1 (reporter, day 20), until Sat 2026-02-07
        reporter-virgins (virgins only): females that are Curly, Stubble, not Humeral, not Sternopleural
          4 in hand, 8 needed. This vial has given 2.
      Vial 2 (reporter, day 20), until Sat 2026-02-07
        reporter-virgins (virgins only): females that are Curly, Stubble, not Humeral, not Sternopleural
          4 in hand, 8 needed. This vial has given 2.
      Vial 3 (driver, day 10), until Sun 2026-02-01
        driver-males: males that are Humeral, Sternopleural, not Curly, not Stubble
          0 in hand, 6 needed. This vial has given 0.

    Start
      1 backup vial of driver at 25°C, with
        5 virgins from stock w; CyO/Sp; TM3/TM6B
        3 males from stock w/Y; +; GAL4
        driver-males is falling short: 3 needed by Thu 2026-02-05, and 1 expected.

    Coming up
      Fri 2026-01-30  start 1 vial of combine at 25°C
      Thu 2026-02-05  start 1 vial of combine at 25°C

    Goals
      labeled: 0 of 4, expected by Thu 2026-02-19

## Commands
| Command | What it does |
|-|-|
| `flies` or `flies today` | Prints the bench list. |
| `flies classes [CROSS]` | Shows the offspring classes, their fractions, and which can be selected. |
| `flies start CROSS` | Logs one new vial, and takes its parents from the oldest in hand. `--at`, `--virgins` and `--males` say how it differs from the scheme. |
| `flies flip VIAL` | Logs tipping a vial's parents into a fresh one. `--at` gives its temperature, if that isn't the old vial's. |
| `flies collect VIAL NAME COUNT` | Logs the flies that you kept. |
| `flies lose NAME COUNT` | Logs collected flies that died or escaped. It takes the oldest in hand, or with `--collected YYYY-MM-DD`, only those collected on that day. |
| `flies discard VIAL` | Logs a vial that's been thrown out. |
| `flies undo` | Takes back the last thing that was logged. |
| `flies vials` | Shows each vial's age and yield. |

`--date` logs something for an earlier day, or shows any day's list. The exit code is 1 if the scheme or
the log rules a command out, 2 for a bad command line or a file error, and 3 if output was lost.

## Describing crosses
Write your crosses in crosses.txt, each after those that give its parents. `flies classes` then shows
what each cross gives, and which classes you can select.

    chromosome w    on X  recessive=white
    chromosome CyO  on 2  dominant=Curly  lethal
    chromosome UAS  on 2  hides=white

    cross balance at=25 yield=60
      virgins 5 stock w; +/CyO
      males   3 stock w/Y; UAS
      keep mothers: w; UAS/CyO
      keep fathers: w/Y; UAS/CyO

    cross siblings
      virgins 5 from mothers
      males   3 from fathers
      keep 10 homozygous: w; UAS

- **`chromosome NAME on X`** (or `Y`, `2`, `3`, `4`) declares a whole chromosome. There's no
  recombination. `dominant=` and `recessive=` list its visible markers, with commas. Spell a marker
  the same way everywhere, and list only those that you can really score. `hides=` lists markers that
  its carriers never show, as a mini-white hides white. `lethal` kills homozygotes, and males if it's
  on the X. `lethal=Sb` also kills it over a lethal chromosome named Sb, or another with `lethal=Sb`.
- **Two markers that differ only in capitals** are a mistake, unless one is only ever dominant and
  the other only ever recessive, as B and b are. So a slip between `dominant=Curly` and
  `recessive=curly` isn't caught.
- **A genotype** is `X; 2; 3; 4`. One name means two copies, `+` is wild type, and so are pairs left
  off the end. A male is written with his Y, as in `w/Y`.
- **`cross NAME`** is followed by the `virgins` and `males` for one vial, from a `stock` or `from` a
  class that's kept above. `at=` is the temperature, 25 by default. `yield=` is how many living flies
  of all classes you can count on from a vial, 60 by default. It's the plan's only safety margin, so
  set it low.
- **`keep NAME: GENOTYPE`** names a class to use as a parent, and `keep 10 NAME: GENOTYPE` is a goal.
  One that can't be told from its siblings is refused, with a table of the classes to choose from.
  A cross that leads to no goal isn't planned, and the bench list says so.
- **Females that you log toward a goal are never virgins.** If you later breed from their class, they
  aren't in hand until it's a goal again. Older versions of `flies` didn't record this, so the
  females that they logged count for either purpose.
- **`hold 10`**, the default, is how many days a collected fly stays fit to be a parent. It's for the
  whole file, wherever it stands.
- `#` begins a comment. One file can have any number of schemes.

The temperature sets the days on which a vial can be collected from, counting from its start:

| °C | Collect from day | Flies are expected from day | Last day |
|-|-|-|-|
| 18 | 17 | 19 | 33 |
| 22 | 12 | 13 | 23 |
| 25 | 9 | 10 | 17 |
| 29 | 7 | 8 | 13 |

A vial is taken to stay at one temperature. If you'll move it, log the warmest, so that collection
stops in time.

## What's proved and what's tested
The compiler proves that the following hold for every scheme and log, once they've been read. The proofs
take the times in the table above, and the markers that you declare, to be true of your flies. They also
take it that a vial's parents are out once you've logged a flip of it, or a collection from it.

- **Fractions.** Before any class is removed, a cross's fractions add up to one. Each is exactly what
  the Punnett squares give, with no rounding, and no class is missing or listed twice.
- **Markers.** A fly shows the markers, and dies of the lethals, that its chromosomes call for. A living
  class is selectable just when no other living class of its cross has the same sex and markers. When
  the list sends you to a vial for a class, or `collect` accepts it, its markers fit that class and no
  other living offspring of the vial's parents.
- **Parents.** If a class's markers also fit a parent, they come with a warning until the vial is
  flipped or collected from.
- **Dates.** A vial's window opens when its first flies can emerge, and closes before the following
  generation could. Outside it, the list never sends you to the vial, no collection is accepted, and
  the plan counts on no fly from it. The dates that you're given for collecting are that window's ends.
- **Flies in hand.** They're exactly what was collected, less what was used or lost. That leaves out
  parents past their `hold`, mothers that were logged toward a goal, and flies from vials that the
  scheme no longer follows. `start` and `lose` take just the number asked for from those in hand, oldest
  first. With `--collected`, a loss takes only that day's.
- **Flips.** A vial's parents move on to one fresh vial at most. That vial has the old one's cross and
  parents, and the flip's day and temperature. A flip changes no flies in hand, and no other vial's
  dates. It's only accepted from the vial's day 3, and before its offspring can emerge.
- **The plan.** No vial is to be started in the past. The flies in hand, the forecast and the new vials
  are enough to give each start both of its parents, fit, on its day, and to meet every goal. No fly is
  given to two uses. "Enough" is by expected yields, in parts of a fly and rounded up, so a real vial
  can still fall short.
- **Days off.** Each planned start and each goal's date is on a working day, and no vial is expected to
  give flies on a day off. A planned vial's virgins aren't counted if they emerge on a day off. Its
  other flies are counted from the next working day, if its window is still open.
- **Taking parents out.** If a kept class's markers fit a parent, each planned vial of its cross has a
  working day for taking the parents out. A vial that you've already started, or flipped into, may
  have none, and the plan still counts on it.
- **Mated females.** A vial's virgins come with a warning if it could have had flies yesterday, or on an
  earlier day off, and no collection from it is logged for that day or since.
- **Parents that will be too old.** Given a class's flies in hand and its planned starts, the number
  in "collect 2 more" is just what those starts lack in fit flies. Where there's no number, they lack
  no more than needed less in hand.
- **The log.** Logging adds one entry and changes no other, `undo` removes just the last, and nothing
  else writes a file. After logging, no collection is outside its vial's window, no more of
  one has been used than was collected, and no vial has been flipped into two.

Those last three rules are also checked by every run that plans from the log or adds to it, so a log that
was edited to break them is refused. The age of parents is only checked when their vial is started, since
`hold` may change later.

The rest is only tested, on examples and on generated schemes and logs:
- **Reading and printing.** Tests cover crosses.txt, the command line and all that's printed, and that a
  valid command is accepted. The classes are compared with a hand-written model of the genetics.
- **The rest of the list.** Tests check that it leaves out no vial that you need and gives no needless
  warning. They also cover its reminders, and which vials it calls backups.
- **Which vial is which.** Tests cover vials' numbers, which ones the scheme still follows, that a discard
  takes effect, and that a genotype's name in the log fits no other.
- **The forecast.** Tests check what a vial that's already started, or flipped, is expected to give.
- **Finding a good plan.** Tests check that a plan is found, finishes soon and starts few vials. They
  compare it with the plans that you'd get by beginning later, or by starting vials unasked.
- **Meeting the goals.** Tests follow schemes from the printed list alone, through uneven yields, failing
  vials, missed days, days off and flips. They also check that the first day's list keeps its dates if
  you carry it out as it stands, and the vials give what they should.
- **Saving.** Tests check that vials.json holds what you logged, through two commands at once, kills,
  power cuts, a failing disk and backdated entries, and that an earlier day is shown as it was.

## The plan's limits
The plan isn't always the best possible, and it has no margin but your `yield=`. Before it settles for a
backup, the list tries the vials that you could start today from parents in hand. It takes such a start
if that means fewer vials in all, and makes no goal later.
- **The plan is made afresh for each list,** so its dates and vials can change. Where crosses share
  parents, a date can move by a generation.
- **A cross that's always short, even by one fly, is restarted until you lower `yield=`.** Each new vial
  is expected to give the scheme's yield, whatever the earlier ones gave. Short means on the day that
  the flies are needed, so a vial that gives its yield unevenly can be short too.
- **Parents in hand can still be left to grow old,** if no backup is planned, or using them today would
  save no vial or make a goal later. They may also wait for a day that saves a vial, and be too few then.
  If you start a vial unasked, the plan counts on it.
- **A list with no backup isn't searched,** though a start from parents in hand could sometimes save a
  vial there too.
- **Goals are planned one after another,** so a plan that weighed them together might take fewer vials.
- **A later finish that saves a vial can be missed.** If a day off falls between today and a goal's date,
  a finish up to 14 days later is taken if it saves a vial, but only among the plans that are tried. One
  that needs another start today, from parents in hand, may not be among them.
- **The search for a start has a limit.** It tries every combination of crosses and numbers of vials, up
  to about 1,000 for a scheme of four crosses over two months, and fewer for a larger one. Past that, it
  takes one cross at a time, and adds a vial for as long as each improves the plan. With a hundred
  linked crosses, a list with a backup can take ten seconds.

## Fine points
### Reminders and warnings
The reminders to take parents out and to collect a stock's virgins begin three working days ahead. The
first doesn't come before the vial's day 3, and the second comes no further ahead than `hold` days, or
three if that's more. You don't log either job.

**"These markers fit a parent too"** stands under a class's count until you've logged a flip of that
vial, or any collection from it, even of 0.

**"Nothing was logged yesterday, so females may have mated"** stands under a virgin class's count if
the vial could already be collected from yesterday, and no collection from it is logged for yesterday
or today. Any class ends it, even a count of 0. After a day off, you get the warning about days off in
its place.

**"Some will be too old, so collect 2 more"** ends a parent's count if "in hand" looks better than it
is. The planned starts are taken by date, and each is given the oldest flies now in hand that are still
within their `hold` that day. The number is all that they then lack. It's left out if that's no more
than needed less in hand, and goals and spares never get it. Flies that you collect today age too, so
for a start that's more than `hold` days off, it stays until younger ones come.

### Flipping a vial
Once a vial has eggs, you can tip its parents into a fresh one, and get a second brood without new
virgins. Log that with `flies flip VIAL`, which prints a label as `start` does. The plan never asks for
a flip, but counts on the fresh vial once it's logged.
- **The fresh vial** gets the next number, and the same cross and parents. It starts that day, at the
  old vial's temperature unless you give `--at`. It's forecast and listed like any other, and can be
  flipped in its turn.
- **The old vial** keeps its dates and its forecast. From the flip's day, the list no longer tells you
  to take its parents out, or warns that markers fit one of them.
- **No flies are taken from those in hand,** and `hold` doesn't limit a flip.
- **Flip from the vial's day 3, and before its first day of collecting.** That's through day 16 at
  18°C, 11 at 22°C, 8 at 25°C and 6 at 29°C. A later flip is always refused, since offspring could go in
  with the parents.
- **A vial is flipped only once,** and not if it was discarded by that day, or the scheme no longer has
  its cross with its parents. `undo` takes a flip back. You can discard a vial on the day of its flip,
  but not for an earlier day.

Older versions of `flies` can't open a log that has a flip in it.

### Days off
List your days off anywhere in crosses.txt, on any number of lines. They add up, and may overlap.

    off Sat Sun
    off 2026-04-03
    off 2026-07-20 to 2026-07-31

A line has weekdays, spelled as the list spells them, or one date, or a range that includes both
ends. A range has at most 366 days, and at least three of the week's days have to be left. All other
days are working days. Flies and vials age on days off too.

The plan puts every start and expected date on a working day. That may delay a goal or cost vials.
- **Virgins** that emerge on a day off are lost. Afterward the list tells you to clear out the females
  that may have mated, until you log a collection from that vial.
- **Males, and a goal's flies,** wait in the vial for the next working day. They're lost if that's
  past the vial's last day.
- **A working day that you miss** is written off, with all that was expected on it. The flies that
  days off cost a vial don't make it behind, and don't turn the next vial into a backup.
- **If a kept class's markers fit a parent,** its cross is only started when there's a working day for
  taking the parents out, from the vial's day 3 and before its first flies.
- **If days off make a batch larger,** the plan may wait until after a holiday to save a vial. You can
  start more vials yourself if you'd rather not wait.

A day off's list starts nothing and expects nothing that day, but shows what to collect and tidy in case
you come in. Anything can be logged on a day off, and counts as usual.
