# flies

Follows fruit fly breeding schemes over several generations. You describe the crosses, and log the
vials that you start and the flies that you collect. `flies` prints a daily bench list: which markers
to select in which vial, what to start so that both parents of the next cross are ready together,
and which backups to start when a cross is falling short.

Build it with `stet build -o tmp/flies`, and put tmp/flies on your PATH. It works in the current
folder, where it reads your `crosses.txt` and keeps its log in `vials.json`.

## Try it
In an empty folder, with a copy of [example/crosses.txt](example/crosses.txt):

    flies classes driver
    flies --date 2026-01-05
    flies --date 2026-01-05 start reporter
    flies --date 2026-01-05 start reporter
    flies --date 2026-01-15 start driver
    flies --date 2026-01-28 collect 1 reporter-virgins 5
    flies --date 2026-01-28 discard 2
    flies --date 2026-01-28 collect 3 driver-males 3
    flies --date 2026-01-30 collect 3 driver-males 0
    flies --date 2026-01-30

The last of those prints:

    Bench list for Fri 2026-01-30

    Collect
      Vial 1 (reporter, day 25), until Sat 2026-02-07
        reporter-virgins (virgins only): females that are Curly, Stubble, not Humeral, not Sternopleural
          5 in hand, 8 needed. This vial has given 5. Some will be too old, so collect 4 more.
          Nothing was logged yesterday, so females may have mated. Clear them out, and keep only newer ones.
      Vial 3 (driver, day 15), until Sun 2026-02-01
        driver-males: males that are Humeral, Sternopleural, not Curly, not Stubble
          3 in hand, 6 needed. This vial has given 3.

    Start
      1 backup vial of driver at 25°C, with
        5 virgins from stock w; CyO/Sp; TM3/TM6B
        3 males from stock w/Y; +; GAL4
        driver-males is falling short: 3 needed by Tue 2026-02-10, and 1 expected.
      1 vial of combine at 25°C, with
        4 virgins from reporter-virgins (5 in hand)
        3 males from driver-males (3 in hand)

    Coming up
      Tue 2026-02-10  start 1 vial of combine at 25°C

    Goals
      labeled: 0 of 4, expected by Tue 2026-02-24

## Commands
| Command | What it does |
|-|-|
| `flies` or `flies today` | Prints the bench list. |
| `flies classes [CROSS]` | Shows the offspring classes, their fractions, and which can be selected. |
| `flies start CROSS` | Logs one new vial. `--at`, `--virgins` and `--males` say how it differs from the scheme. |
| `flies flip VIAL` | Logs tipping a vial's parents into a fresh one. `--at` gives its temperature, if that isn't the old vial's. |
| `flies collect VIAL NAME COUNT` | Logs the flies that you kept. Log 0 too, since that shows a vial is failing. |
| `flies lose NAME COUNT` | Logs collected flies that died or escaped. It takes the oldest in hand, or with `--collected YYYY-MM-DD`, only those collected on that day. |
| `flies discard VIAL` | Logs a vial that's been thrown out. |
| `flies undo` | Takes back the last thing that was logged. |
| `flies vials` | Shows each vial's age and yield. |

`--date` logs something for an earlier day, or shows any day's list. Each day, collect and log first,
and then print the list again to see what to start. The exit code is 1 if the scheme or the log rules
a command out, 2 for a bad command line or a file error, and 3 if output was lost.

## Describing crosses
    chromosome w    on X  recessive=white
    chromosome CyO  on 2  dominant=Curly  lethal
    chromosome UAS  on 2  hides=white

    cross balance at=25 yield=60
      virgins 5 stock w; +/CyO
      males   3 stock w/Y; UAS
      keep mothers: w; UAS/CyO
      keep fathers: w/Y; UAS/CyO

    cross siblings
      virgins 5 from mothers
      males   3 from fathers
      keep 10 homozygous: w; UAS

- **`chromosome NAME on X`** (or `Y`, `2`, `3`, `4`) declares a whole chromosome. There's no
  recombination. `dominant=` and `recessive=` list its visible markers, with commas. Spell a marker
  the same way everywhere, and list only those that you can really score. `hides=` lists markers that
  its carriers never show, as a mini-white hides white. `lethal` kills homozygotes, and males if it's
  on the X. `lethal=Sb` also kills it over a lethal chromosome named Sb, or another with `lethal=Sb`.
- **Two markers that differ only in capitals** are a mistake, unless one is only ever dominant and
  the other only ever recessive, as B and b are. So a slip between `dominant=Curly` and
  `recessive=curly` isn't caught.
- **A genotype** is `X; 2; 3; 4`. One name means two copies, `+` is wild type, and so are pairs left
  off the end. A male is written with his Y, as in `w/Y`.
- **`cross NAME`** is followed by the `virgins` and `males` for one vial, from a `stock` or `from` a
  class that's kept above. `at=` is the temperature, 25 by default. `yield=` is how many living flies
  of all classes you can count on from a vial, 60 by default. It's the plan's only safety margin, so
  set it low.
- **`keep NAME: GENOTYPE`** names a class to use as a parent, and `keep 10 NAME: GENOTYPE` is a goal.
  One that can't be told from its siblings is refused, with a table of the classes to choose from.
  A cross that leads to no goal isn't planned, and the bench list says so.
- **Females that you log toward a goal are never virgins.** If you later breed from their class, they
  aren't in hand until it's a goal again. Older versions of `flies` didn't record this, so the
  females that they logged count for either purpose.
- **`hold 10`**, the default, is how many days a collected fly stays fit to be a parent. It's for the
  whole file, wherever it stands.
- `#` begins a comment. One file can have any number of schemes.

| °C | Collect from day | Flies are expected from day | Last day |
|-|-|-|-|
| 18 | 17 | 19 | 33 |
| 22 | 12 | 13 | 23 |
| 25 | 9 | 10 | 17 |
| 29 | 7 | 8 | 13 |

A vial is taken to stay at one temperature. If you'll move it, log the warmest, so that collection
stops in time.

The list reminds you to take the parents out before a vial's first day, and you don't log that. If a
class's markers also fit one of the parents, the list warns you under its count, until you've logged
a flip of that vial, or any collection from it, even of 0.

**"Nothing was logged yesterday, so females may have mated"** stands under a virgin class's count if
the vial could already be collected from yesterday, and no collection from it is logged for yesterday
or today. Any class ends it, even a count of 0. After a day off, you get the warning about days off in
its place.

**"Some will be too old, so collect 2 more"** ends a parent's count if "in hand" looks better than it
is. The planned starts are taken by date, and each is given the oldest flies now in hand that are still
within their `hold` that day. The number is all that they then lack. It's left out if that's no more
than needed less in hand, and goals and spares never get it. Flies that you collect today age too, so
for a start that's more than `hold` days off, it stays until younger ones come.

## Flipping a vial
Once a vial has eggs, you can tip its parents into a fresh one, and get a second brood without new
virgins. Log that with `flies flip VIAL`, which prints a label as `start` does. The plan never asks for
a flip, but counts on the fresh vial once it's logged.
- **The fresh vial** gets the next number, and the same cross and parents. It starts that day, at the
  old vial's temperature unless you give `--at`. It's forecast and listed like any other, and can be
  flipped in its turn.
- **The old vial** keeps its dates and its forecast. From the flip's day, the list no longer tells you
  to take its parents out, or warns that markers fit one of them.
- **No flies are taken from those in hand,** and `hold` doesn't limit a flip.
- **Flip from the vial's day 3, and before its first day of collecting.** That's through day 16 at
  18°C, 11 at 22°C, 8 at 25°C and 6 at 29°C. A later flip is refused, since offspring could go in with
  the parents, and the fresh vial would then give the following generation. There's no way round that.
- **A vial is flipped only once,** and not if it was discarded by that day, or the scheme no longer has
  its cross with its parents. `undo` takes a flip back.

Older versions of `flies` can't open a log that has a flip in it.

## Days off
Put these in crosses.txt, on any number of lines, anywhere. They add up, and may overlap.

    off Sat Sun
    off 2026-04-03
    off 2026-07-20 to 2026-07-31

A line has weekdays, spelled as the list spells them, or one date, or a range that includes both
ends. A range has at most 366 days, and at least three of the week's days have to be left. All other
days are working days. Flies and vials age on days off too.

The plan puts every start and expected date on a working day. That may delay a goal or cost vials.
- **Virgins** that emerge on a day off are lost. Afterward the list tells you to clear out the females
  that may have mated, until you log a collection from that vial.
- **Males, and a goal's flies,** wait in the vial for the next working day. They're lost if that's
  past the vial's last day.
- **A working day that you miss** is written off, with all that was expected on it. The flies that
  days off cost a vial don't make it behind, and don't turn the next vial into a backup.
- **If a kept class's markers fit a parent,** its cross is only started when there's a working day for
  taking the parents out, from the vial's day 3 and before its first flies.
- **If a day off falls between today and a goal's date,** a finish up to 14 days later is taken if it
  saves a vial. That's only so among the plans that are tried, and one that needs another start today,
  from parents in hand, can be missed. If days off make a batch larger, the plan may even wait until
  after a holiday.

The reminders to take parents out and to collect a stock's virgins begin three working days ahead,
but the first not before the vial's day 3, and the second no further ahead than `hold` days, or three
if that's more. A day off's list starts nothing and expects nothing that day, but shows what to collect
and tidy in case you come in. Anything can be logged on a day off, and counts as usual.

## What the plan does and doesn't do
Before it settles for a backup, the list tries the vials that you could start today from parents in
hand. It takes such a start if that means fewer vials in all, and makes no goal later. But the plan
isn't always the best possible, and it has no margin but your `yield=`.
- **A cross that's always short, even by one fly, is restarted until you lower `yield=`.** Each new vial
  is expected to give the scheme's yield, whatever the earlier ones gave. Short means on the day that
  the flies are needed, so a vial that gives its yield unevenly can be short too.
- **Parents in hand can still be left to grow old,** if no backup is planned, or using them today would
  save no vial or make a goal later. They may also wait for a day that saves a vial, and be too few then.
  If you start a vial unasked, the plan counts on it.
- **A list with no backup isn't searched,** though a start from parents in hand could sometimes save a
  vial there too.
- **Goals are planned one after another,** so a plan that weighed them together might take fewer vials.
- **The search for a start has a limit.** It tries every combination of crosses and numbers of vials, up
  to about 1,000 for a scheme of four crosses over two months, and fewer for a larger one. Past that, it
  takes one cross at a time, and adds a vial for as long as each improves the plan. With a hundred
  linked crosses, a list with a backup can take ten seconds.

## What's proved and what's tested
The proofs are about the scheme and the log once they've been read. They take the times in the table
above, and the markers that you declare, to be true of your flies. They also take it that a vial's
parents are out once you've logged a flip of it, or a collection from it.

Proved:
- **Fractions.** Before any class is removed, a cross's fractions add up to one. Each is exactly what
  the Punnett squares give, with no rounding, and no class is missing or listed twice.
- **Markers.** A fly shows the markers, and dies of the lethals, that its chromosomes call for. A living
  class is selectable just when no other living class of its cross has the same sex and markers. When
  the list sends you to a vial for a class, or `collect` accepts it, its markers fit that class and no
  other living offspring of the vial's parents.
- **Parents.** If a class's markers also fit a parent, they come with a warning until the vial is
  flipped or collected from.
- **Dates.** A vial's window opens when its first flies can emerge, and closes before the following
  generation could. Outside it, the list never sends you to the vial, no collection is accepted, and
  the plan counts on no fly from it. The dates in "Collect from … through …", in "until" and in the
  state column of `vials` are that window's ends.
- **Flies in hand.** They're exactly what was collected, less what was used or lost. That leaves out
  parents past their `hold`, mothers that were logged toward a goal, and flies from vials that the
  scheme no longer follows. `start` and `lose` take just the number asked for from those in hand, oldest
  first. With `--collected`, a loss takes only that day's.
- **Flips.** A vial's parents move on to one fresh vial at most. That vial has the old one's cross and
  parents, and the flip's day and temperature. A flip changes no flies in hand, and no other vial's
  dates. It's only accepted from the vial's day 3, and before its offspring can emerge.
- **The plan.** No vial is to be started in the past. The flies in hand, the forecast and the new vials
  are enough to give each start both of its parents, fit, on its day, and to meet every goal. No fly is
  given to two uses. "Enough" is by expected yields, in parts of a fly and rounded up, so a real vial
  can still fall short.
- **Days off.** Each planned start and each goal's date is on a working day, and no vial is expected to
  give flies on a day off. A planned vial's virgins aren't counted if they emerge on a day off. Its
  other flies are counted from the next working day, if its window is still open.
- **Taking parents out.** If a kept class's markers fit a parent, each planned vial of its cross has a
  working day for taking the parents out. A vial that you've already started, or flipped into, may
  have none, and the plan still counts on it.
- **Mated females.** Once a vial could have had flies on a day off, its virgins come with a warning on
  the days after. That lasts until you log a collection of any class, on that day off or since. They
  also come with one whenever the vial could have had flies yesterday, and has no collection logged for
  yesterday or today.
- **Parents that will be too old.** Given a class's flies in hand and its planned starts, the number
  in "collect 2 more" is just what those starts lack in fit flies. Where there's no number, they lack
  no more than needed less in hand.
- **The log.** Logging adds one entry and changes no other, `undo` removes just the last, and nothing
  else writes a file. After logging, no collection is outside its vial's window, no more of
  one has been used than was collected, and no vial has been flipped into two.

Checked at run time: every run that plans from the log or adds to it first replays it, and refuses one
that was edited to break those last three rules. The age of parents is only checked when their vial is
started, since `hold` may change later.

Only tested:
- **Reading** crosses.txt, with its days off, and the command line, and that a valid command is accepted.
- **Printing.** That the fractions, markers, counts, warnings, dates and plan are printed as they were
  worked out, and all else that's printed. The classes and their markers are compared with a
  hand-written model of the genetics.
- **The rest of the list.** That it leaves out no vial that you need, and warns of parents or of a missed
  day at no other time. Its reminders and their days, and which vials it calls backups.
- **Discards.** That a discard takes effect, so that the vial can't then be collected from or flipped,
  and isn't counted on. Also that one can't be logged for a day before the vial's flip.
- **Which vial is which.** How vials are numbered, which ones the scheme still follows, and that a
  genotype's name in the log fits no other.
- **The forecast.** How much a vial that's already started is expected to give on each working day,
  and that a flip doesn't change that.
- **That a plan is found,** and that it's quick and starts few vials. They aren't always the fewest.
  With weekends off, it's compared with the plans that you'd get by beginning on a later day. A list
  with a backup is compared with those that you'd get by starting vials unasked.
- **That following the list meets the goals.** Generated schemes are followed from the printed list
  alone, through uneven yields, failing vials, missed days, days off and flips. The first day's list,
  carried out as it stands on working days alone, keeps its dates if the vials give what they should.
  But the plan is made afresh for each list, so its dates and vials can change. Where crosses share
  parents, a date can move by a generation.
- **Saving.** That vials.json holds what you logged, through two commands at once, kills, power cuts, a
  failing disk, and backdated entries in any order. Also showing the log as it was on an earlier day.
