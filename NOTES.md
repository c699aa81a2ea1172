# Notes

## Rules that must always hold
1. The fractions of a cross's offspring are exact, and add up to one before the classes that die are
   removed.
2. I'm never told to select a class that looks the same as one that I don't want. The markers that
   I'm given fit my class and no other.
3. I'm never told to collect from a vial, and can't log flies from it, once the following generation
   could have emerged. So a flip is refused from the vial's first day of collecting, with no way round
   it, since offspring could go in with the parents.
4. No fly is counted as a parent twice, or after it has grown too old.
5. If I follow the bench list, both parents of each cross are ready together, and a cross that falls
   short is restarted.
6. What I've logged is never lost or half written, even if two commands run at once.
7. A female that I log toward a goal is never counted as a virgin.
8. I'm never given markers that fit a parent who may still be in the vial without being told so.
9. When I say which day's flies I lost, no others are taken.
10. The plan never needs me on a day off, and never counts on a virgin that emerges on one.
11. If I carry out a list's plan as it stands, on working days alone, and the vials give what they
    should, I meet its dates.
12. A vial's parents move on to one fresh vial at most.
13. A flip never changes the flies in hand. It isn't a second use of its parents, and `hold` doesn't
    limit it.
14. I'm never sent for virgins, without a warning, to a vial that could have had flies yesterday and
    hasn't been collected from yesterday or today.
15. A class's count never looks like enough when the parents in hand will be too old for their starts.
16. Within the search's limit, which README.md gives, the list never plans a backup while passing over
    a start that I could make today from flies in hand, if that start takes fewer vials in all and makes
    no goal later. Rule 10 comes first, so that's only a start on a working day, with one for taking out
    parents that look like a kept class.

## Other rules
These are the ones that neither SPEC.md nor README.md gives.

### The scheme
- An unwanted class is any other that lives, even one that's kept under another name. One copy of a
  mini-white looks like two, and like a wild-type eye.
- The following generation could emerge at twice the fastest egg-to-adult time at the vial's
  temperature.
- In crosses.txt, any kind of space parts two words. A line, and so a comment, ends at a line feed, a
  carriage return, or Unicode's next line, line separator or paragraph separator. A vertical tab or a
  form feed doesn't end one.
- The names of markers and lethals are matched without invisible characters, however their accents
  were typed. Capitals count, and only markers are checked for a slip of one.
- A mistake anywhere in crosses.txt stops every command but `undo`. It's a mistake to give two
  different values for `hold`, or for a cross's `at=` or `yield=`.
- A kept class is a goal or a parent, and not both. A goal's flies count however old they are.
- Stocks are always at hand, even straight after a holiday, and their flies aren't logged.
- A number of flies is at most 100,000, `hold` is at most 100 days, and dates are from 1900 to 2999,
  in `off` lines too.

### The log
- Vials are numbered from 1. Nothing can be logged for a future day, by the machine's time zone.
- Whether females count as virgins goes by the scheme when they're logged, even for an earlier day.
  Those that were logged toward a goal always count in their vial's yield and pace. Of a goal's females
  from one day, a loss takes any that were logged as virgins first.
- A start or a loss is refused if too few are in hand. One for an earlier day can't take flies that
  were logged as used since, and says so if that's why it's refused. The later entries then have to be
  undone and logged again.
- The count that a command prints is for the end of its own day. After `lose --collected` it's all that
  are in hand, but a refusal counts only those collected that day.
- If a cross is renamed or given other parents, its earlier vials and their flies stop counting, until
  that's changed back. Renaming a kept class, or correcting markers, changes nothing in the log.
- A link to a missing vials.json is an empty log, as before the first entry. A date that's edited by
  hand in vials.json isn't checked against `hold`.

### The forecast
- A vial's flies are expected evenly from its usual first day through its last, and a day's are rounded
  up to a thousandth of a fly. Fewer parents than the scheme's don't lower the forecast.
- Once a class is logged from a vial, the vial's own pace takes over, with the scheme's yield weighing
  as much as two days. Flies that come before the usual day don't change the pace. The pace for virgins
  leaves out days off, except those on which that class was logged from the vial, and the pace for other
  flies counts every day. What days off cost a vial goes by that pace.

### The plan
- A cross is falling short when the flies in hand, and those that its vials are still expected to give,
  won't be enough on the day that they're needed. A vial to start is called a backup if an earlier one
  of its cross is finished or behind.
- The plan starts no extra vial just to be quicker, and starts a cross of two stocks as late as it
  can. Collected parents are used as soon as there are enough for a vial, unless its offspring would
  come too early, days off would make that start cost more vials, or starting the vials together
  would finish sooner. Rule 16 overrides those exceptions. It counts flies that are expected today as
  in hand, as any start does, and any backup in the list brings it to bear on all of the file's schemes.
- A later finish that saves a vial is taken whatever the reason for the saving, and the plan then looks
  ahead again from there. If days off make a batch larger, it also tries the next 14 days on which it
  could finish.
- Goals are planned in the order of the file, so an earlier one has first call on shared flies, and a
  later one's date may move.
- A plan that needs over 100,000 vials of a cross at once is refused, even if it's days off that make
  it so many.

### The list
- Parents are listed for collecting, as spares, until every goal that descends from them is met.
- "check vial" is dated the first working day on which the vial can be collected from, and is left out
  if there's none. It's only listed until flies can emerge, even if that's on a day off.
- Only the bench list warns of markers that fit a parent, since `classes` isn't about any vial.
