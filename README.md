# penfeed

Feeds a fish farm's pens through shared blowers. It pauses a pen whose oxygen reading is low or too
old, and never takes one past its daily ration. Staff can hold a pen, record or take back hand feed
and see the counts while it runs.

## Running it

Build it with `stet release -o out/penfeed`, and ship the whole out/ folder. To try it on pretend
devices:

    python3 demo/devices.py &
    mkdir data
    out/penfeed demo/farm.json --ledger data

It logs pulses, pauses, holds and short meals to standard error. Press Ctrl-C after 15 seconds. It starts
nothing new, waits for the running pulses and prints a report:

    A1: 1200 g in this run, 1200 g of 2400 g on 2027-01-06
    A2: 800 g in this run, 800 g of 1600 g on 2027-01-06

SIGTERM and SIGHUP do the same. Doubtful feed is included, and shown as in `1200 g (500 g
unconfirmed)`. The day's count has hand feed and holds as the status does. The exit code is then 0,
or 1 if the report is lost or incomplete. It won't start with a bad option or farm file (2), or a
ledger that's missing, in use or can't be opened (1).

The ledger is a folder with a small file for each pen and day. **Make it once, by hand, and always use
the same one,** since it's how a restart knows what has been fed. The program never creates it, and
takes an empty folder for a new ledger, so don't put `mkdir` in a script that starts a run.

If the folder is moved, deleted or replaced during a run, even by a copy, the run feeds nothing and
logs why. It carries on if that same folder comes back. If it's stopped first, it reports each day's
total as unknown and each pen as held, and exits with 1. To move the ledger for good, stop the run first.
A move to another disk deletes the files one by one, holds included, before the folder is missed.

Names that differ only in case, as `A1` and `a1` do, are one pen. Its count is the sum of the day's
files under all of them, so keep each of today's files. Those of past days may be deleted, which makes
a start or a command quicker. Their names begin with their date. Leave the others alone: **deleting
`a1.hold` releases that pen.**

Keep the ledger on a local disk, and don't send the log to a pipe that nobody reads, since a wait for
either holds up every pen. The hard limit on open files should be well above the number of pens and
blowers, or probes that hang can use them all up.

## Commands for staff

Each goes after `penfeed FARM --ledger FOLDER`. They work with or without a run, several at once, and
contact no device. A pen can be named in any case. Whoever changes a pen has to be allowed to write
in the ledger.

| Command | |
|-|-|
| `--hold A1` | Once it has printed `A1: held`, no pulse starts for that pen. **One that has started runs to its end,** which can take the whole pulse timeout |
| `--release A1` | Ends the hold, as nothing else does. The pen gets what's left of the meal being served |
| `--hand-fed A1 --grams 200` | Records feed that has been given. It counts toward today's ration and any open meal. Going past the ration brings a warning, which says `may be` if unconfirmed feed could account for it |
| `--take-back A1 --grams 1800` | Takes hand feed that was entered by mistake off today's count, and prints the pen's status line. It warns if that's still past the ration. A held or paused pen stays so |
| `--status` | Prints each pen's count for today, and changes nothing |
| `--status --date 2027-01-05` | The same for that day, with no ration or hold |

    A1: 400 g of 500 g (100 g unconfirmed, 200 g by hand) today, held
    B7: 0 g of 800 g today

The total includes what's in brackets. A pulse that's still running shows as unconfirmed.

To undo a wrong entry, use `--take-back`. If you entered 2000 g for 200 g, take back 1800 g. It can't
tell which entry was wrong, so **the amount comes first off what was entered during the meal that's
open now, and the rest off the remainder of the day.** A run needs no restart, and sends what the
open meal and the ration now lack. Meals that have ended aren't served or logged again.

**Only hand feed can be taken back.** A pulse stays counted, even if it's unconfirmed, or its feed
would be sent again, past the ration. So an amount above today's hand feed changes nothing, even if
it's within the day's total.

The exit code is 2 for a bad option or an unknown pen. It's 1 if the ledger isn't there, a change
can't be saved, a count can't be read or there's too little to take back. A failing disk may have
taken the change even so, so look at `--status` before you enter or take back feed again. A hold
also exits with 1 if it gives up on a busy pen. It then says that the pen is held, but that a pulse
may yet start.

## Limits to know of

- **Deleting today's count, even a damaged one, can bring a second ration.** So can using an outdated
  copy of the ledger. That includes the original, once a run has fed from a copy of it.
- **A blower must not begin its answer before its pulse is over,** or it could be asked to serve the
  next pen at the same time.
- **A restart forgets the oxygen readings.** A new run feeds on any reading that's fresh and safe, even
  one from before a low level that the last run saw.
- **A renamed pen leaves its hold behind,** and so is fed, unless only the case of its name has
  changed. Hold it under its new name before you start a run with that, and keep holding the old
  name until the old run has stopped.
- **A run of an earlier version ignores holds and hand feed.** Restart it before you rely on them.
- **A renamed pen starts a new count,** and so can get a second ration that day, unless only the case
  of its name has changed. Rename it between one day's last meal and the next day's first.
- **A wrong date on the machine brings that day's ration,** even if the pen has had today's.
- **A blower that acts late can feed a paused or held pen.** Requests carry no deadline, so a blower that has
  stalled must drop its old ones.
- **A hung disk means no report.** If the ledger's disk never answers, all feeding stops too.
- **Two host names for one blower are taken for two blowers,** so it could be asked to serve two pens
  at once. List each blower once, with all of its pens.
- **A low level is passed over if its reply takes over 5 s, isn't JSON or has an error status.** The
  last reading then stands until it's too old.
- **A restart waits only its own pulse timeout,** even if the last run's was longer. Each blower is
  left alone for that long at the start, in case a killed run left it busy.
- **Pulses that go unanswered take much of a blower's time from its other pens.**
- **A meal that ends between two runs isn't logged as short.**
- **A change whose line can't be printed exits with 1, though it was made.** It says so on standard
  error.
- **Under `umask 077`, the files that a command makes are private to its user.**

## The farm file

demo/farm.json is an example. It's read once, at the start.

| Of the farm | |
|-|-|
| `time_zone` | Such as `Europe/Oslo`. Meal times and days go by it |
| `meal_window_seconds` | How long a meal is served and retried for. The default is 3600 |
| `poll_seconds` | The wait between polls of a probe. The default is 10. A run won't start if it's above a pen's `max_reading_age_seconds`, though the commands still work |
| `pulse_timeout_seconds` | The longest that a pulse can take. The default is 30 |
| `blowers` | Each has a `name`, a `url` and its `pens` |

| Of each pen | |
|-|-|
| `name`, `probe_url` | A name is 1 to 64 ASCII letters, digits, `-` or `_` |
| `meal_times` | Such as `["08:00", "16:00"]` |
| `daily_ration_grams` | It's split evenly among the meals |
| `pulse_grams` | A meal's last pulse may be smaller |
| `min_oxygen_mg_per_l` | A reading below this is low |
| `max_reading_age_seconds` | A reading older than this is too old |

## The devices

**A probe** answers a GET of its URL with `{"mg_per_l": 8.4, "age_seconds": 3}`, where the age is the
time since it measured. A low level pauses the pen even if its age is missing or makes no sense. Only a
fresh, safe reading that was measured after that level arrived then ends the pause.

**A blower** gets a POST of `{"pen": "A1", "grams": 500}`, and only begins its answer when the pulse
is over. It has to finish or drop the pulse within `pulse_timeout_seconds` of its being sent. The pen
is checked once more between the request's headers and its body, so a request may end without one. The
blower must then do nothing.

| Answer | The pulse is | What follows |
|-|-|-|
| 200 or 204 | confirmed | The next pen that's due a pulse has its turn |
| 4xx, or no connection | refused: no pellets went out | It isn't counted, and the pen tries again later |
| Anything else, or nothing in time | unconfirmed | It counts as fed, and the blower is left alone for one more timeout |

## What's proved and what's tested

Each rule is proved as far as it says here. The proofs don't show that any pulse is ever sent.
Several rules also rest on these, which are only tested:
- **The ledger's files:** that each pen and day has its own, that runs and commands find the same
  ones, and that they give back what was saved, even after a restart or a power cut. So it's only
  tested that counts, holds and take-backs outlast those.
- **The locks:** that a second run is kept out of the ledger, and that a pen's lock keeps others out
  until a pulse has left or a change is saved. So it's only tested that feed counts just once when
  commands and a run overlap.
- **The command line:** that each command does the job that was asked for and no other, what it
  prints, and that its exit code tells success from failure.

Nothing here covers files in the ledger that are edited or deleted during a run, so stop the run first.

**A missing or replaced ledger**
- Each pulse's last check includes finding that the ledger's path still leads to the folder that the
  run has open. No count is read, and no pen is found to be released, without the same check.
- Only tested: that a missing ledger is refused and isn't created, that one which is moved with the
  working folder is noticed, that nothing is written to a folder that takes its place, and that the run
  carries on when it's back.

**The ration**
- A pulse is only sent once a count that includes it has been saved, and that count is within the
  pen's ration.
- A pulse is of the manager's size, unless a smaller one finishes the meal or the ration, allowing
  for the hand feed that was read.
- A pulse is added to its own pen's count for the meal's day. Once a run has loaded that count, it
  changes it only for that pen's pulses, and never saves less than counts as fed.
- A pulse stays counted unless it never left or the blower answered 4xx. Its request is made once.
- An error from the disk isn't taken for a day without feed, unless it says that the file is missing.
- If a pen has files as both `A1` and `a1`, its total is the sum of those that were read. A save
  doesn't count their feed a second time.
- Only tested: finding each of those files exactly once, adding up their meals and their confirmed
  feed, and that a damaged file is refused.

**Oxygen, meal times and shutdown**
- Each pulse has a last check, after its count is saved and its blower is reached. It only goes ahead
  if the pen's oxygen is safe, its meal and its day aren't over, and no shutdown has begun.
- A pen is judged by its own probe's readings and its own limits. A reading is safe exactly when
  it's high enough and fresh enough. Every reading that a poll finds is noted, a lower one always
  takes effect, and only a newer one can raise the level.
- Within a run, a pause for low oxygen only ends with a safe level that's dated after the latest time
  at which any of its low ones could have been measured.
- The meal that's being served is the one that began last today, while its window is open.
- Only tested: that the blower isn't told the pen and amount before that check, and is told at once
  after it. So are polling the probes, reading and dating their replies, working out when meals and
  days begin in the farm's zone, and noticing a signal.

**Holds and hand feed**
- Before each pulse, the run takes the pen's lock, and then checks that the pen isn't held, and that
  its hand feed leaves room in both its meal and its ration. If looking for a hold fails, the pen is
  taken as held.
- A hold is only complete once it's on the disk, and the command has then had the pen's lock.
- Hand feed is saved at most once for each entry. The whole amount is added to the hand feed that was
  read after taking the pen's lock.
- No command contacts a device or takes the lock that a run needs to start, and the status changes
  no file.
- Only tested: that a run leaves holds and hand feed alone, that a command leaves the count of pulses
  alone, which pen, day and meal an entry goes to, and releases.

**Taking back**
- A take-back saves at most once, and only to its pen's hand feed for today. One that's refused saves
  nothing.
- It takes the whole amount off the hand feed that was read after taking the pen's lock. If there's
  less than that, it's refused.
- The amount comes first off the open meal. No meal gains feed, and the meals never add up to more
  than the new total.
- Only tested: finding the pen and its open meal, how the rest is shared out, and that a take-back
  isn't refused without cause.

**One pen at a time**
- A pulse goes to the blower that lists its pen, and each listed blower is worked by one task.
- That task starts no pulse while it's waiting for an answer. It sleeps for a whole pulse timeout
  before its first pulse, and after each that's unconfirmed.
- A blower is given the whole pulse timeout to confirm a pulse, up to the runtime's longest limit of
  557 years. A shutdown doesn't cancel that wait, and is allowed at least as long.
- Only tested: that the runtime and the HTTP client keep to the limits that they're given, that the
  sleep lasts the whole timeout, that only 200 and 204 confirm a pulse, and that a URL can't be
  listed twice. That a blower keeps to the timeout is taken on trust.

**The report**
- A pen's total for the run grows by each of its pulses that counts as fed, and by nothing else.
- Once feeding has stopped, every pen has a line that begins with its name and that total. The lines
  are printed, or that's treated as a failure.
- Only tested: the rest of the line, including the day's total, the lines' order, the exit code, and
  that a shutdown finishes in time.

**The farm file**
- Each pen has the ration, pulse size and oxygen limits of its own entry, and meals that add up to
  that ration. No two pens have exactly the same name. The window, poll interval and timeout are the
  file's.
- A farm is only run if the wait between polls is within every pen's limit on a reading's age.
- Only tested: that a farm with both `A1` and `a1` is refused, parsing the file, its URLs, meal times
  and time zone, the even split into meals, and that the farm that's run is the one that was read.

Also only tested: that meals are served at all, that pens take turns and carry on when others are in
trouble, the waits between retries, and the log.

Checked at run time: the ranges of the values in the farm file, the ledger and the probes' replies,
and that a pulse is only confirmed or written off as refused if it was counted.

The tests run the whole program against simulated blowers, probes and clocks, with lost calls,
failing disks and power cuts, and compare its reports with what the blowers sent. Some give each pen
different settings, or the farm another timeout, another time zone, a change of the clocks or slow
handshakes. Others change a pen's name between runs, or give commands at once and at the worst
moments. test/real_farm.py runs it and its commands on 200 pens, with real sockets and signals,
and test/moved_ledger.py moves a real ledger during a run.

NOTES.md has the smaller rules.
