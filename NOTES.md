# Notes

## Open questions about the spec
- Is it all right that the search behind rule 16 has a limit? Combinations of starts multiply, so past
  the number that README.md gives, it tries one cross at a time, and could miss a start that only pays
  off with several vials at once. Without a limit, a list could take hours.
- Should a list with no backup get that search too? You only asked for it with a backup. Up to 1 in 150
  generated lists had no backup, and could still have saved a vial by a start from parents in hand.

## Rules that must always hold
1. The fractions of a cross's offspring are exact, and add up to one before the classes that die are
   removed.
2. I'm never told to select a class that looks the same as one that I don't want. The markers that
   I'm given fit my class and no other.
3. I'm never told to collect from a vial, and can't log flies from it, once the following generation
   could have emerged.
4. No fly is counted as a parent twice, or after it has grown too old. Flipping parents that have
   already mated isn't a second use, and `hold` doesn't limit it.
5. If I follow the bench list, both parents of each cross are ready together, and a cross that falls
   short is restarted.
6. What I've logged is never lost or half written, even if two commands run at once.
7. A female that I log toward a goal is never counted as a virgin.
8. I'm never given markers that fit a parent who may still be in the vial without being told so.
9. When I say which day's flies I lost, no others are taken.
10. The plan never needs me on a day off, and never counts on a virgin that emerges on one.
11. If I carry out a list's plan as it stands, on working days alone, and the vials give what they
    should, I meet its dates.
12. A vial's parents move on to one fresh vial at most.
13. A flip never changes the flies in hand.
14. I'm never sent for virgins, without a warning, to a vial that could have had flies yesterday and
    hasn't been collected from yesterday or today.
15. A class's count never looks like enough when the parents in hand will be too old for their starts.
16. The list never plans a backup while passing over a start that I could make today from flies in
    hand, if that start takes fewer vials in all and makes no goal later. Rule 10 comes first, so
    that's only a start on a working day, with one for taking out parents that look like a kept class.
17. A flip is refused from the vial's first day of collecting, with no way round it. Offspring could go
    in with the parents, which would break rule 3.

## Other rules
- An unwanted class is any other that lives, even one that's kept under another name.
- The following generation could emerge at twice the fastest egg-to-adult time at the vial's
  temperature.
- A cross is falling short when the flies in hand, and those that its vials are still expected to
  give, won't be enough on the day that they're needed.
- Flies look the same if they have the same sex and markers. One copy of a mini-white looks like two,
  and like a wild-type eye.
- In crosses.txt, any kind of space or line ending will do. The names of markers and lethals are
  matched without invisible characters, however their accents were typed. Capitals count, and only
  markers are checked for a slip of one.
- A mistake anywhere in crosses.txt stops every command but `undo`. It's a mistake to give two
  different values for `hold`, or for a cross's `at=` or `yield=`.
- A kept class is a goal or a parent, and not both. A goal's flies count however old they are.
- Whether females count as virgins goes by the scheme when they're logged, even for an earlier day.
  Those that were logged toward a goal always count in their vial's yield and pace.
- Of a goal's females from one day, a loss takes any that were logged as virgins first.
- Stocks are always at hand, even straight after a holiday, and their flies aren't logged. Their
  virgins are listed from the third working day before their cross, but no further ahead than `hold`
  days, or three if that's more.
- The reminder to take the parents out runs from the third working day before a vial's first flies,
  but not before its day 3. Only the bench list warns of markers that fit a parent, since `classes`
  isn't about any vial. A flip ends both the reminder and the warning for the old vial, from its day.
- A vial can be flipped from its day 3 through the day before its first flies can emerge, by its own
  temperature. It can be discarded on the day of its flip, but not for an earlier day.
- A vial that I've started, or flipped into, is forecast as usual, even if no working day is left for
  taking its parents out.
- "check vial" is dated the first working day on which the vial can be collected from, and is left out
  if there's none. It's only listed until flies can emerge, even if that's on a day off.
- The warning that a day off's females may have mated goes by the latest day off before the list's own
  day. Any collection from the vial on that day or since ends it.
- A vial's flies are expected evenly from its usual first day through its last. Once a class is logged
  from it, its own pace takes over, with the scheme's yield weighing as much as two days. Flies that
  come before the usual day don't change the pace. A working day that was missed is written off, with
  all that was expected on it. Fewer parents than the scheme's don't lower the forecast.
- A vial's pace for virgins leaves out days off, except those on which that class was logged from it.
  Its pace for other flies counts every day.
- What a vial is expected to give of a class in a day is rounded up to a thousandth of a fly.
- The plan starts no extra vial just to be quicker, and starts a cross of two stocks as late as it
  can. Collected parents are used as soon as there are enough for a vial, unless its offspring would
  come too early, days off would make that start cost more vials, or starting the vials together
  would finish sooner. Rule 16 overrides those exceptions. It counts flies that are expected today as
  in hand, as any start does, and any backup in the list brings it to bear on all of the file's schemes.
- The plan may wait out a holiday to save a vial, since I can start more myself. It never asks for a
  flip.
- If a day off falls between today and a goal's date, the plan tries the 14 days after that date, and
  takes a later one only if that saves a vial, for whatever reason. From there it looks ahead again. If
  days off make a batch larger, it also tries the next 14 days on which it could finish, which may be
  after a holiday.
- Goals are planned in the order of the file, so an earlier one has first call on shared flies, and a
  later one's date may move.
- A vial to start is called a backup if an earlier one of its cross is finished or behind. The flies
  that days off cost a vial, at its own pace, don't make it behind.
- Parents are listed for collecting, as spares, until every goal that descends from them is met.
- Starting a vial takes the oldest in hand. It's refused if there are too few, and so is a loss.
  One for an earlier day can't take flies that were logged as used since, and says so if that's why
  it's refused. The count that a command prints is for the end of its own day. After
  `lose --collected` it's all that are in hand, but a refusal counts only those collected that day.
- A forgotten vial whose flies a later entry took needs the later entries undone and logged again.
- A link to a missing vials.json is an empty log, as before the first entry.
- A date that's edited by hand in vials.json isn't checked against `hold`.
- Vials are numbered from 1. Nothing can be logged for a future day, by the machine's time zone.
- If a cross is renamed or given other parents, its earlier vials and their flies stop counting, until
  that's changed back. Renaming a kept class, or correcting markers, changes nothing in the log.
- A number of flies is at most 100,000, `hold` is at most 100 days, and dates are from 1900 to 2999,
  in `off` lines too. A plan that needs over 100,000 vials of a cross at once is refused, even if it's
  days off that make it so many.
