# Reviews

## 2027-01-06, of 9d06ce7

Three bugs, all of which need the ledger to be changed from outside during a run. I found none with
the ledger left alone, and none in `--take-back`.

### What I tried
All on the built program, with real sockets, files and signals:
- Blowers that hang, trickle, reset, redirect, refuse, can't be reached or never finish a handshake.
  Probes with odd levels, ages and replies. Odd URLs, pen names and options, and links to the ledger
  and the farm file.
- Take-backs in an open meal, of feed entered in it, between meals and in an earlier meal. Also on a
  held pen, of the largest amount, with a damaged file and during a run that passed midnight.
- 450 commands, 16 at a time, during a run, and 400 take-backs with a kill at a random moment, which
  caught 85 of them. No feed was lost or counted twice.
- 2,000 pens with 96 meals each, and half of their probes hanging. The other half were all fed.

### Bugs, worst first
In each, `A1` has one meal, which is open, pulses of 100 g and safe oxygen. The ledger is `data`.

**1. Once the ledger has been replaced by a copy, two runs share it, and the ration is passed.**
- Input: the ration is 1000 g, and a pulse takes 0.8 s. Start a run, and hold A1 during its first
  pulse. When that has ended, do `mv data old; cp -a old data`, as in moving it to another disk.
  Start a second run on `data`, and release A1.
- Right answer: at most 1000 g, one pulse at a time (SPEC.md, and NOTES.md's rule 1). README.md says
  that a run won't start with a ledger that's in use, and before the copy it didn't.
- What it did: both runs fed, with overlapping pulses, and **the blower sent 1900 g.** Both reports
  and `--status` said `1000 g of 1000 g`, with exit code 0 and no warning.

**2. A ledger that goes missing during a run is taken for one with no holds and no hand feed.**
- Input: the ration is 300 g. Give `--hold A1` and `--hand-fed A1 --grams 200`, start a run, do
  `mv data old`, and send SIGTERM 2 s later.
- Right answer: A1 stays held, since nobody released it (rule 10). Its count can't be read, so it's
  unknown, and the exit code is 1. The commands do refuse a missing ledger.
- What it did: it logged `"A1": released` and a failed save, reported
  `A1: 0 g in this run, 0 g of 300 g on 2027-01-06`, and exited with 0. With `mkdir data` after the
  move, which is what an unmounted disk would leave, **it sent the held pen 300 g,** so 500 g in all.

**3. A count that's damaged during a run doesn't stop its pen, and is written over.**
- Input: the ration is 500 g. Start a run, and hold A1 during its first pulse. When that has ended,
  do `truncate -s 10 data/2027-01-06.A1.json`, give `--hand-fed A1 --grams 400`, and release A1.
- Right answer: no pulse. NOTES.md says that a pen isn't fed while any of its files for the day can't
  be read, and that a damaged file is left for the manager.
- What it did: it refused the hand feed because of the damage, and yet sent 400 g more, replaced the
  file and logged nothing about it. The run's count of pulses was right, so the harm is only that
  the pen is fed while staff can't record hand feed.

### For the owner to decide
I saw each of these. Most are deliberate, or named in README.md or NOTES.md, but could hurt.
- **Should a run create a missing ledger without a word?** A restart with `--ledger dta` for `data`
  gave a held pen a second ration. And `--hold` prints `A1: held` for a folder that was never a ledger.
- **Should the manager be told to delete a damaged count?** After today's file was deleted, a restart
  took a pen to 970 g of pulses, of a ration of 500 g. NOTES.md offers that cure with no warning.
- **Should a renamed pen or a changed date bring a warning?** Renaming `A1` to `A-1` dropped its hold
  and gave it a second ration. A new `time_zone` in which it was already tomorrow gave another.
- **Should a slow probe's low level count?** One that answered 2 mg/L after 5.5 s was passed over, and
  its pen was still fed on the earlier, safe reading.
- **Can the blowers be trusted to drop late requests?** One that had stalled found two pens' pulses
  waiting for it, and one of those pens had since been held.
- **Should one blower under two host names be refused?** It was asked to serve two pens at once.
- **Should `--take-back` take off pulses?** It refuses 100 g from a day of 500 g with no hand feed,
  which the ticket allows. That's NOTES.md's open question, and refusing is the safer answer.
- **Should a change that was made ever exit with 1?** A take-back whose line can't be printed does.
  It says so, but a script that retries would take the feed back twice.
- **Do staff have accounts of their own?** Under `umask 077`, a command leaves its pen's lock and hand
  feed readable by that user alone. That should stop another user's run from feeding the pen, but I
  only saw the permissions, and didn't try a second user.

## 2027-01-06, a second review, of 5e07515

Two more bugs, both about oxygen pauses. The code hasn't changed, so the three above are still open.

### What I tried
All on the built program, and mostly where the first review didn't look:
- Clocks, by shifting the time that the process reads: set back and forward over meals and midnight,
  set to 1970 and 2040, and the changes of the clocks in Oslo, Santiago and Nuuk.
- Working https devices, with signals in mid-pulse, a kill and a restart, the TLS helper killed, and
  1,500 probes that never finish a handshake.
- Syncs and renames that fail, slow syncs, a run that's suspended in mid-pulse or is under `nohup`, and
  a log that's full or closed.
- Sequences of readings, odd encodings of replies and of the farm file, blowers that answer early, and
  restarts with changed settings.
- 51,740 pulses through 30 blowers, half by http and half by https, with 503 holds. The reports matched
  the blowers, no pulse got past a hold, and memory stayed under 10 MB.
- A ledger of five years of 200 pens, on which a hold took 0.3 s.

### Bugs, worst first
In each, `A1` has an open meal and pulses of 100 g that take 1 s, with a timeout of 3 s. It needs
6.5 mg/L, from a reading at most 60 s old, and its probe is polled every 10 s.

**4. A safe measurement from before a low reading can end the pause.**
- Input: the first poll gets `{"mg_per_l": 8.4, "age_seconds": 30}`, and the second `{"mg_per_l": 2.0}`.
  The third gets `{"mg_per_l": 8.4, "age_seconds": 50}`, which is the first measurement again, as from
  a gateway that falls back on its last complete one.
- Right answer: no pulse after the second poll, since nothing has been measured since the pause began.
  README.md says that "only a newer one can raise the level".
- What it did: it paused, but at the third poll it logged `oxygen is safe`, and **it sent 1000 g in the
  next 10 s.** It did the same when the low reading's age was -0.2. With an age of 0, it stayed paused.

**5. A pause that begins and ends between two polls isn't logged, even if it costs most of a meal.**
- Input: the meal is 3000 g, with a window of 60 s. Every poll gets
  `{"mg_per_l": 8.4, "age_seconds": 58}`, as from a probe whose readings arrive late.
- Right answer: the pen is paused for 8 s in every 10, and the log says why. README.md says that
  pauses are logged.
- What it did: it rightly paused six times, and logged that the meal ended 2000 g short. But its only
  line about oxygen was `oxygen is safe`, so nothing tells the manager why the pen is underfed.

### For the owner to decide
I saw each of these too.
- **Should a low level count when the rest of its reply is faulty?** After one safe reading, a probe
  kept answering `{"mg_per_l": 2.0, "age_seconds": NaN}`, as Python would write it. The pen got 49 more
  pulses. That isn't JSON, so it's logged as a failed poll, but NOTES.md also says that a level whose
  age makes no sense can pause a pen. A 503, a trailing NUL or a Latin-1 `°` hid a low level too.
- **Is a pulse over when its 200 begins, or when that ends?** A blower that sent its headers at once,
  and ended the body with the pulse, was asked for the next pen 0.1 s into a pulse of 0.8 s.
- **Should a restart wait out the earlier run's timeout?** After a kill, and a cut in the timeout from
  6 s to 1 s, a blower was asked for a second pen 1.3 s into a pulse of 5 s.
- **Should jammed pens take so much of their blower's time?** With two of its three pens' pulses never
  answered, the third got 7 pulses in 30 s, in place of 45. The timeout was 3 s.
- **Should a meal that ends between two runs be logged?** One that a shutdown left 400 g short was
  called short by neither run.
- **Should a run warn of too low a limit on open files?** With a limit of 64 and 100 hanging probes, a
  healthy pen got 4 pulses in 30 s, in place of about 90. README.md names this gap.
