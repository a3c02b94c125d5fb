# Notes

## Open questions about the spec
- **Should a low pause outlast a restart?** Rule 16 is kept within a run. Readings aren't saved, so a
  new run goes by the first that it gets, even one that was measured before the last run's low level.
- **How large an age makes no sense?** Only one that reaches back before 1970 is taken that way. A low
  level that claims to be a day old is believed to be, so a later measurement ends its pause, even one
  from before it arrived.

## Rules that must always hold
1. No pulse takes a pen past its daily ration, with recorded hand feed included, whatever is retried,
   even across a crash or a restart, and however its name is capitalized from one run to the next.
2. No pulse is sent to a pen whose latest oxygen reading is low, too old or missing.
3. A pulse that may have gone out counts as fed.
4. A blower is never asked to serve two pens at once.
5. A paused pen, a dead probe or a broken blower doesn't stop the other pens' meals.
6. Once it's told to stop, it starts no pulse, and its report leaves out no feed that went out.
7. A pen is fed by its own settings, through its own blower, and no pulse starts outside its meal.
8. A meal that's lost when the clocks change is logged once, like any other short meal.
9. A blower always has the whole pulse timeout to confirm a pulse.
10. From a successful hold until its release, no pulse starts for that pen, whatever crashes or
    restarts. A pen whose hold can't be read is taken as held.
11. Once hand feed has been recorded or taken back, new pulses send only what their meal and the
    ration then lack.
12. However commands and a run overlap, no recorded feed is counted twice, or lost unless it's taken
    back.
13. A command ends by itself, contacts no device and never keeps a run from starting. `--status`
    changes nothing.
14. A take-back that has succeeded counts exactly once, whatever overlaps it, crashes or restarts. It
    changes no other pen and no other day.
15. A run starts no pulse while its ledger is missing or replaced.
16. A pause for low oxygen is never ended by a measurement from before the low one.

## Other rules
- The ration is split evenly among the meals, and missed feed isn't made up.
- An unconfirmed pulse counts toward its meal, and isn't repeated.
- A day is a calendar day in the farm's zone, by the machine's clock.
- A meal ends when its window closes, the pen's next meal begins or the day ends. A run that starts
  during a meal serves what's left of it.
- A pulse belongs to the day on which it's started.
- When the clocks change, a meal time that's shown twice is served once, and one that's skipped is
  served as much later as the clocks jumped, unless that's at another meal's time or on the next day.
- When a change of the clocks puts two meals together, the later one is served, and the other is
  logged as short.
- A meal that the clocks push past midnight isn't served on either day. It ends with its day, and is
  then logged as short.
- A blower's pens get one pulse each in turn, in the farm file's order.
- After a refused or unconfirmed pulse, or trouble with the ledger, that pen waits 5 s. The wait
  doubles up to 2 minutes, until a pulse is confirmed. Retries end with the meal.
- Each blower is left alone for one pulse timeout at the start, in case a killed run left it busy.
- A blower has 2 s to accept a connection, and over https up to 10 s more for the handshake. A pulse
  starts after that, when the blower is told the pen and amount, and its timeout runs from then.
- Requests carry no deadline, and a blower is trusted to drop a late pulse.
- A pulse that has been started isn't called back by a low reading, a hold, hand feed, a shutdown or
  the end of its meal or day.
- A poll that fails, takes over 5 s or gives more than 50 mg/L isn't a reading. The pen's last
  reading stands until it's too old.
- A level whose age is missing or makes no sense can pause a pen, but can't end a pause or keep a
  reading fresh. If it's low, only a fresh, safe reading that was measured after it arrived ends the
  pause. An age makes no sense if it isn't a number, is negative or reaches back before 1970.
- An age counts back from when the probe was asked, to judge whether a reading is fresh or newer. To
  judge whether a later one ends its pause, a low level's counts back from when the reply arrived.
- A pause that a poll finds is always logged, and so is a change in its reason. One that begins and
  ends between polls is only logged if it keeps back a pulse. Each is logged once, and so is its end.
- Names that differ only in case are one pen, with one count for each day. The log and the report
  spell the name as the farm file now does. Any other new name is a new pen, with a full ration and
  no hold.
- Where the ledger has a pen's day under several spellings, their feed is added up, meal by meal, and
  counted once. A file that's put there under another spelling during a run counts from the next.
- A pen isn't fed while any of its files for the day can't be read, or its own can't be saved. A
  damaged file is left for the manager to mend or delete. Its total has to cover its meals and what
  was confirmed. Files whose sum is too large to count are taken as damaged. But a run that has read a
  pen's count of pulses goes by that, and may write its own over later damage.
- A ledger is in place while its path leads to the folder that was opened, where that was or through
  a link that's left in its place. One that's moved with the run's working folder is missing.
- A run logs that its ledger has gone, or is back, once for each pen, at the pen's next turn. No hold
  can be read in between, so a report then shows every pen as held.
- A pulse that's under way when the ledger goes is settled in the folder that the run started on.
- A command that finds its ledger gone as it reads a count treats that count as unreadable.
- A count that's a symbolic link can't be read.
- A crash or a failed save can leave a pulse counted as unconfirmed though it was never sent.
- The ledger knows a meal by its time, so a moved meal is served again, as far as the day's ration
  allows.
- A meal that ends short during a run is logged at its pen's next turn, or at the shutdown if that
  comes first. A whole day that passes between two turns, as when the clock is set, is left out.
  If the pen's count can't be read then, the log says that instead.
- Pens' names, blowers' names and blowers' URLs can't repeat, whatever their case. A URL is the
  same by http or https, with its usual port written out, or with other escapes, spare slashes or
  order of parameters. Two names or addresses of one machine are taken for two blowers.
- A run finds a hold or a release at the pen's next turn, or at the shutdown, and logs it then. One
  that's undone before then isn't logged. A held pen's meals are logged as short, like any others.
- Hand feed belongs to the day and the meal in which it's recorded, by the command's farm file. What
  goes past that meal, or is given between meals, comes off the end of the day's ration.
- Only hand feed can be taken back, and never a pulse, even an unconfirmed one. An amount above the
  day's hand feed takes nothing back, and exits with 1.
- A take-back goes by the day and the meal in which it's given, in the same way. What the open meal's
  hand feed doesn't cover comes off what was entered between meals, and then off the other meals',
  the most recent first.
- A meal that has ended, but hasn't been logged when a take-back comes, is judged by the corrected
  count.
- A pulse that hand feed has made too large is called off before it starts, and a smaller one follows.
- The warning about the ration comes whenever an entry or a take-back leaves the day's total above it.
  It says `that may be` if the excess is no more than the day's unconfirmed feed.
- An amount above 2^63 - 1 is a bad one, and an entry that would take a day's hand feed past that
  isn't saved.
- A count is unknown if its pulses or its hand feed can't be read. Its line still ends in `, held`
  if the pen is. A hold that can't be read is explained on standard error, and isn't a failure.
- A command that's given any option twice exits with 2.
- A hold, hand feed or a take-back waits up to 30 s for other commands on its pen, and for a pulse
  that's just starting, and then fails. No feed is then recorded or taken back. A hold says that the
  pen is held, but that a pulse may yet start. A pulse waits up to 1 s for a command, and then counts
  it as trouble with the ledger.
- A command whose line can't be printed exits with 1, and says that any change was made.
- No report is promised while the ledger's disk hangs.
- A signal before the farm file and the ledger have been opened ends the program with no report. So
  does a second Ctrl-C, or a shutdown that takes 30 s longer than the pulse timeout.
