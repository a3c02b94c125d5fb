# Notes

## Rules that must always hold
1. No pulse takes a pen past its daily ration, with recorded hand feed included, whatever is retried,
   even across a crash or a restart, and however its name is capitalized from one run to the next.
2. No pulse is sent to a pen whose latest oxygen reading is low, too old or missing. Within a run, a
   pause for low oxygen is never ended by a measurement from before the low one.
3. A pulse that may have gone out counts as fed.
4. A blower is never asked to serve two pens at once.
5. A paused pen, a dead probe or a broken blower doesn't stop the other pens' meals.
6. Once it's told to stop, it starts no pulse, and its report leaves out no feed that went out.
7. A pen is fed by its own settings, through its own blower, and no pulse starts outside its meal.
8. A meal that's lost when the clocks change is logged once, like any other short meal.
9. A blower always has the whole pulse timeout to confirm a pulse.
10. From a successful hold until its release, no pulse starts for that pen, whatever crashes or
    restarts. A pen whose hold can't be read is taken as held.
11. Once hand feed has been recorded or taken back, new pulses send only what their meal and the
    ration then lack.
12. Whatever overlaps, crashes or restarts, recorded feed and each successful take-back count exactly
    once. Only a take-back removes recorded feed, and it changes no other pen and no other day.
13. A command ends by itself, contacts no device and never keeps a run from starting. `--status`
    changes nothing.
14. A run starts no pulse while its ledger is missing or replaced.

## Other rules

### Meals
- A meal ends when its window closes, the pen's next meal begins or the day ends. A run that starts
  during a meal serves what's left of it, but feed that a meal has missed isn't made up.
- When the clocks change, a meal time that's shown twice is served once, and one that's skipped is
  served as much later as the clocks jumped. If that puts two meals together, only the later one is
  served. One that's pushed past midnight isn't served on either day, and ends with its own day.
- The ledger knows a meal by its time, so a moved meal is served again, as far as the day's ration
  allows.

### Pulses
- A blower's pens get one pulse each in turn, in the farm file's order.
- A pulse starts when the blower is told the pen and amount. It belongs to that day, and its timeout
  runs from then. Before that, a blower has 2 s to accept a connection, and over https up to 10 s more
  for the handshake.
- A pulse that has started isn't called back by a low reading, hand feed or the end of its meal or day.
  One that hand feed has made too large is called off before it starts, and a smaller one follows.
- An unconfirmed pulse counts toward its meal, and isn't repeated. A crash or a failed save can leave
  a pulse counted as unconfirmed though it was never sent.
- After a refused or unconfirmed pulse, or trouble with the ledger, that pen waits 5 s. The wait
  doubles up to 2 minutes, until a pulse is confirmed. Retries end with the meal.

### Oxygen
- A poll that fails, takes over 5 s or gives more than 50 mg/L isn't a reading, whatever its level.
- An age only makes no sense if it isn't a number, is negative or reaches back before 1970. A level
  with such an age, or with none, can't end a pause or keep a reading fresh.
- An age counts back from when the probe was asked, to judge whether a reading is fresh or newer. To
  judge whether a later one ends its pause, a low level's counts back from when the reply arrived.

### Names
- A pen's files under different spellings are added up meal by meal. One that's put there during a run
  counts from the next. The log and the report spell the name as the farm file now does.
- Pens' names, blowers' names and blowers' URLs can't repeat, whatever their case. A URL is the
  same by http or https, with its usual port written out, or with other escapes, spare slashes or
  order of parameters.

### The ledger
- A count is unknown if any of its files for the day, of pulses or of hand feed, is damaged or can't be
  read. Its pen isn't fed then, or while its count can't be saved. But a run that has read a pen's
  count of pulses goes by that, and may write its own over later damage.
- A file is damaged unless its total covers its meals and what was confirmed, and so are files whose
  sum is too large to count. It's left for the manager to mend or delete. A count can't be read if it's
  a symbolic link, or if the ledger is found to have gone, even by a command.
- A ledger is in place while its path leads to the folder that was opened, where that was or through
  a link that's left in its place. One that's moved with the run's working folder is missing.
- A pulse that's under way when the ledger goes is settled in the folder that the run started on.

### Commands
- An entry of hand feed or a take-back goes by the day and the meal in which it's given, by the
  command's farm file. Hand feed that goes past that meal, or is given between meals, comes off the end
  of the day's ration.
- What the open meal's hand feed doesn't cover of a take-back comes off what was entered between
  meals, and then off the other meals', the most recent first.
- An amount above 2^63 - 1 is a bad one, and an entry that would take a day's hand feed past that
  isn't saved.
- A line with an unknown count still ends in `, held` if the pen is. A hold that can't be read is
  explained on standard error, and isn't a failure.
- A command that's given any option twice exits with 2.
- A hold, hand feed or a take-back waits up to 30 s for other commands on its pen, and for a pulse
  that's just starting, and then fails. No feed is then recorded or taken back. A pulse waits up to 1 s
  for a command, and then counts it as trouble with the ledger.

### The log and the report
- A pause that a poll finds is always logged, and so is a change in its reason. One that begins and
  ends between polls is only logged if it keeps back a pulse. Each is logged once, and so is its end.
- A hold, a release, a ledger that has gone or is back, and a meal that has ended short are each logged
  once for a pen, at its next turn, or at the shutdown if that comes first. A change that's undone
  before then isn't logged.
- A short meal is judged by its count when it's logged, so after any take-back, and whether or not its
  pen is held. If that count can't be read, the log says so instead. A whole day that passes between
  two turns, as when the clock is set, is left out.
- A signal before the farm file and the ledger have been opened ends the program with no report. So
  does a second Ctrl-C, or a shutdown that takes 30 s longer than the pulse timeout.
