# penfeed

penfeed feeds the fish on a fish farm. The fish live in net enclosures called **pens**. A **blower**
pushes pellets down a pipe to one pen at a time, so several pens take turns with each blower. A pen
gets each of its meals as a series of short bursts called **pulses**, and the most that it may have
in a day is its **ration**.

The farm's manager lists the pens, meals and rations in a file, and leaves penfeed running. It serves
the meals, and never takes a pen past its ration. Digestion raises the fish's need for oxygen, so it
also polls each pen's oxygen **probe**, and pauses a pen whose reading is low or too old. It keeps
count of the feed in a folder called the **ledger**, so that a restart knows what has been fed.
Meanwhile, staff can hold back a pen's feed, record feed that they gave by hand and see the counts.

## Try it

These commands build the program, which takes a few minutes, and run it on a pretend farm of two pens:

    stet release -o out/penfeed
    python3 demo/devices.py &
    mkdir data
    out/penfeed demo/farm.json --ledger data

It logs pulses, pauses, holds and short meals to standard error. Press Ctrl-C after 15 seconds. It
starts nothing new, waits for the running pulses and prints this report, with today's date:

    A1: 1200 g in this run, 1200 g of 2400 g on 2027-01-07
    A2: 800 g in this run, 800 g of 1600 g on 2027-01-07

Each pen has had one of its two meals. A pulse that the blower didn't confirm may still have gone
out, so it counts as fed, and is shown as in `1200 g (500 g unconfirmed)`. The day's count shows hand
feed and holds as `--status` does.

SIGTERM and SIGHUP stop a run in the same way. It then exits with 0, or with 1 if the report is lost
or incomplete. It won't start with a bad option or farm file (exit code 2), or with a ledger that's
missing, in use or can't be opened (exit code 1). To install it, copy the whole out/ folder.

## The farm file

The farm file is JSON, and demo/farm.json is an example. It's read once, at the start.

| The farm's setting | What it says |
|-|-|
| `time_zone` | Meal times and days go by this zone, such as `Europe/Oslo`. |
| `meal_window_seconds` | A meal is served and retried for this long. The default is 3600. |
| `poll_seconds` | This is the wait between polls of a probe, and the default is 10. A run won't start if it's above a pen's `max_reading_age_seconds`, though the commands still work. |
| `pulse_timeout_seconds` | This is the longest that a pulse can take. The default is 30. |
| `blowers` | Each blower has a `name`, a `url` and a list of its `pens`. |

| Each pen's setting | What it says |
|-|-|
| `name` | A name is 1 to 64 ASCII letters, digits, `-` or `_`. |
| `probe_url` | The pen's oxygen is read from here. |
| `meal_times` | Its meals begin at these times, such as `["08:00", "16:00"]`. |
| `daily_ration_grams` | The ration is split evenly among the meals. |
| `pulse_grams` | Each pulse is this large, though a meal's last one may be smaller. |
| `min_oxygen_mg_per_l` | A reading below this is low. |
| `max_reading_age_seconds` | A reading older than this is too old. |

## The devices

**A probe** answers a GET of its URL with `{"mg_per_l": 8.4, "age_seconds": 3}`, where the age is the
time since it measured. A low level pauses the pen even if its age is missing or makes no sense. Only a
fresh, safe reading that was measured after that level arrived then ends the pause.

**A blower** gets a POST of `{"pen": "A1", "grams": 500}`, and only begins its answer when the pulse
is over. It has to finish or drop the pulse within `pulse_timeout_seconds` of its being sent. The pen
is checked once more between the request's headers and its body, so a request may end without one. The
blower must then do nothing.

| Answer | The pulse is | What follows |
|-|-|-|
| 200 or 204 | confirmed | The next pen that's due a pulse has its turn. |
| 4xx, or no connection | refused | No pellets went out, so it isn't counted, and the pen tries again later. |
| Anything else, or nothing in time | unconfirmed | It counts as fed, and the blower is left alone for one more timeout. |

Each blower is also left alone for one timeout at the start, in case a killed run left it busy.

## Commands for staff

Each command goes after `penfeed FARM --ledger FOLDER`. They work with or without a run, several at
once, and contact no device. A pen can be named in any case. Whoever changes a pen has to be allowed to
write in the ledger. After the run above, you can try these:

    $ out/penfeed demo/farm.json --ledger data --hold A2
    A2: held
    $ out/penfeed demo/farm.json --ledger data --hand-fed A1 --grams 200
    A1: 1400 g of 2400 g (200 g by hand) today
    $ out/penfeed demo/farm.json --ledger data --status
    A1: 1400 g of 2400 g (200 g by hand) today
    A2: 800 g of 1600 g today, held

A total includes what's in brackets. A pulse that's still running shows there as unconfirmed.

| Command | What it does |
|-|-|
| `--hold A1` | Once it has printed `A1: held`, no pulse starts for that pen. **One that has started runs to its end,** which can take the whole pulse timeout. |
| `--release A1` | It ends the hold, as nothing else does. The pen gets what's left of the meal being served. |
| `--hand-fed A1 --grams 200` | It records feed that has been given, which counts toward today's ration and any open meal. |
| `--take-back A1 --grams 1800` | It takes hand feed that was entered by mistake off today's count. A held or paused pen stays so. |
| `--status` | It prints each pen's count for today, and changes nothing. |
| `--status --date 2027-01-05` | It prints that day's counts, with no ration or hold. |

An entry or a take-back prints the pen's status line, and warns if that's past the ration. The warning
says `may be` if unconfirmed feed could account for the excess.

If you entered 2000 g for 200 g, take back 1800 g. The program can't tell which entry was wrong, so
**the amount comes first off what was entered during the meal that's open now, and the rest off the
remainder of the day.** A run needs no restart, and sends what the open meal and the ration now lack.
Meals that have ended aren't served or logged again.

**Only hand feed can be taken back.** A pulse stays counted, even if it's unconfirmed, or its feed
would be sent again, past the ration. So an amount above today's hand feed changes nothing, even if
it's within the day's total.

The exit code is 2 for a bad option or an unknown pen. It's 1 if the ledger isn't there, a change
can't be saved, a count can't be read or there's too little to take back. A failing disk may have
taken the change even so, so look at `--status` before you enter or take back feed again. A hold
also exits with 1 if it gives up on a busy pen. It then says that the pen is held, but that a pulse
may yet start.

## Looking after the ledger

The ledger has a small file for each pen and day. **Make the folder once, by hand, and always use the
same one.** The program never creates it, and takes an empty folder for a new ledger, so don't put
`mkdir` in a script that starts a run.

If the folder is moved, deleted or replaced during a run, even by a copy, the run feeds nothing and
logs why. It carries on if that same folder comes back. If it's stopped first, it reports each day's
total as unknown and each pen as held, and exits with 1. To move the ledger for good, stop the run first.
A move to another disk deletes the files one by one, holds included, before the folder is missed.

Names that differ only in case, as `A1` and `a1` do, are one pen. Its count is the sum of the day's
files under all of them, so keep each of today's files. Those of past days may be deleted, which makes
a start or a command quicker. Their names begin with their date. Leave the others alone: **deleting
`a1.hold` releases that pen.**

Keep the ledger on a local disk, and don't send the log to a pipe that nobody reads, since a wait for
either holds up every pen.

## Limits to know of

These can bring a pen too much feed:
- **Deleting today's count, even a damaged one, can bring a second ration.** So can using an outdated
  copy of the ledger. That includes the original, once a run has fed from a copy of it.
- **A renamed pen starts a new count and leaves its hold behind,** unless only the case of its name has
  changed. Rename it between one day's last meal and the next day's first. If it's held, hold it under
  its new name before you start a run with that, and keep holding the old name until the old run has
  stopped.
- **A wrong date on the machine brings that day's ration,** even if the pen has had today's.
- **A run of an earlier version ignores holds and hand feed.** Restart it before you rely on them.

These can feed a pen that should be paused:
- **A low level is passed over if its reply takes over 5 s, isn't JSON or has an error status.** The
  last reading then stands until it's too old.
- **A restart forgets the oxygen readings.** A new run feeds on any reading that's fresh and safe, even
  one from before a low level that the last run saw.
- **A blower that acts late can feed a paused or held pen.** Requests carry no deadline, so a blower
  that has stalled must drop its old ones.

These can have a blower asked to serve two pens at once:
- **A blower that begins its answer before its pulse is over is taken to be free.**
- **Two host names for one blower are taken for two blowers.** List each once, with all of its pens.
- **A restart waits only its own pulse timeout,** even if the last run's was longer.

These can hold up the feeding, or mislead staff:
- **Pulses that go unanswered take much of a blower's time from its other pens.**
- **Probes that hang can use up the open files.** Keep the hard limit on those well above the number of
  pens and blowers.
- **If the ledger's disk never answers, all feeding stops,** and there's no report.
- **A meal that ends between two runs isn't logged as short.**
- **A change whose line can't be printed exits with 1, though it was made.** It says so on standard
  error.
- **Under `umask 077`, the files that a command makes are private to its user.**

## What's proved and what's only tested

The compiler proves the rules below for every input, as far as each is stated here. The proofs don't
show that any pulse is ever sent, and nothing covers a file in the ledger that's edited or deleted
during a run.

- **The ration.** A pulse is only sent once a count that includes it has been saved, and only if it
  fits its meal and its ration, allowing for hand feed. It stays counted unless it never left or the
  blower answered 4xx. Finding the files of a pen's other spellings, adding up their meals and refusing
  a damaged file are only tested.
- **Oxygen.** A pulse only goes ahead if its last check finds the pen's own reading high enough and
  fresh enough. Within a run, a low pause only ends with a safe level that's dated after all of its low
  ones. Polling the probes, and reading and dating their replies, are only tested.
- **The rest of that last check.** It also has to find the meal open, the pen not held, the ledger in
  its place and no shutdown begun. It's only tested that the blower is told just after the check and not
  before. So are working out when meals and days begin, and noticing a signal or a ledger that has moved
  with the working folder.
- **One pen at a time.** Each blower has one task, which starts no pulse while it waits for an answer.
  It allows the whole timeout for that answer (up to 557 years), even in a shutdown, and sleeps for
  another before its first pulse and after an unconfirmed one. It's only tested that waits last as long
  as asked, that only 200 and 204 confirm a pulse and that a URL can't be listed twice. That a blower
  keeps to the timeout is taken on trust.
- **Commands.** A hold only succeeds once it's on the disk. An entry or a take-back saves at most once,
  and changes the hand feed by its whole amount. No command contacts a device or takes the lock that a
  run needs, and the status changes no file. Releases, finding the pen and its meal, an entry's day, how
  a take-back is shared among earlier meals and that it isn't refused without cause are only tested.
- **The report.** Each pen's line begins with all that counts as fed to it in this run. The rest of
  the line, the lines' order and a shutdown's finishing in time are only tested.
- **The farm file.** Each pen has the ration, pulse size and oxygen limits of its own entry, and meals
  that add up to that ration. Parsing the file, the even split into meals, refusing a farm with both
  `A1` and `a1`, and that the farm that's run is the one that was read are only tested.

Those rules also rest on three things that are only tested. The first is that runs and commands find
the right files in the ledger, leave each other's alone and get back what was saved, even after a power
cut. The second is that the locks keep out a second run and make commands take turns with pulses, so
that feed counts just once. The third is that each command does the job that was asked for, with the
right output and exit code.

It's also only tested that meals are served at all, that pens take turns and carry on when others are
in trouble, and that a missing ledger is refused, or is waited for during a run. The same goes for the
waits between retries and for the log. The ranges of the values that are read are checked at run time,
and so is that a pulse was counted before it's confirmed or written off.

The tests run the whole program against simulated blowers, probes and clocks, with lost calls, failing
disks and power cuts, and compare its reports with what the blowers sent. The scripts in test/ run it
on 200 pens with real sockets and signals, and move a real ledger during a run. To check it all, run
`stet prove --thorough` and then `stet test --thorough --scripts`.

NOTES.md has the rules that must always hold, and the smaller ones that this page leaves out.
