# penfeed

Feeds a fish farm's pens through shared blowers. It pauses a pen whose oxygen reading is low or too
old, and never takes one past its daily ration.

## Running it

Build it with `stet release -o out/penfeed`, and ship the whole out/ folder. To try it on pretend
devices:

    python3 demo/devices.py &
    out/penfeed demo/farm.json --ledger data

It logs pulses, pauses and short meals to standard error. Press Ctrl-C after 15 seconds. It starts
nothing new, waits for the running pulses and prints a report:

    A1: 1200 g in this run, 1200 g of 2400 g on 2027-01-06
    A2: 800 g in this run, 800 g of 1600 g on 2027-01-06

SIGTERM and SIGHUP do the same. Doubtful feed is included, and shown as in `1200 g (500 g
unconfirmed)`. The exit code is then 0, or 1 if the report is lost or incomplete. It won't start
with a bad option or farm file (2), or a ledger that's in use or can't be opened (1).

The ledger is a folder with a small file for each pen and day. **Always use the same one,** since
it's how a restart knows what has been fed. Files of past days may be deleted.

## The farm file

demo/farm.json is an example. It's read once, at the start.

| Of the farm | |
|-|-|
| `time_zone` | Such as `Europe/Oslo`. Meal times and days go by it |
| `meal_window_seconds` | How long a meal is served and retried for. The default is 3600 |
| `poll_seconds` | The wait between polls of a probe. The default is 10 |
| `pulse_timeout_seconds` | The longest that a pulse can take. The default is 30 |
| `blowers` | Each has a `name`, a `url` and its `pens` |

| Of each pen | |
|-|-|
| `name`, `probe_url` | A name is 1 to 64 ASCII letters, digits, `-` or `_` |
| `meal_times` | Such as `["08:00", "16:00"]` |
| `daily_ration_grams` | It's split evenly among the meals |
| `pulse_grams` | A meal's last pulse may be smaller |
| `min_oxygen_mg_per_l` | A reading below this is low |
| `max_reading_age_seconds` | A reading older than this is too old |

## The devices

**A probe** answers a GET of its URL with `{"mg_per_l": 8.4, "age_seconds": 3}`, where the age is the
time since it measured.

**A blower** gets a POST of `{"pen": "A1", "grams": 500}`, and answers when the pulse is over. It has
to finish or drop the pulse within `pulse_timeout_seconds` of its being sent.

| Answer | The pulse is | What follows |
|-|-|-|
| 200 or 204 | confirmed | The next pen that's due a pulse has its turn |
| 4xx, or no connection | refused: no pellets went out | It isn't counted, and the pen tries again later |
| Anything else, or nothing in time | unconfirmed | It counts as fed, and the blower is left alone for one more timeout |

## What's proved and what's tested

Proved:
- A pulse is only sent after a successful save of a count, for that pen and day, which includes the
  pulse and is within the ration. Writing the ledger's files, and loading the right count after a
  restart or at midnight, are only tested.
- A pulse is of the manager's size, unless a smaller one finishes the meal or the ration.
- Between that save and the pulse, a check found the pen's oxygen safe, and another found that no
  shutdown had begun.
- A reading is safe exactly when it's high enough and fresh enough. A lower reading always takes
  effect, and only a newer one can raise the level. Fetching, dating and looking up a pen's readings
  are only tested.
- A pulse stays in the pen's running count unless it never left or the blower answered 4xx.

Only tested: that meals are served at all, at the right times and sizes; that a blower serves one pen
at a time; that pens take turns, and carry on when others are in trouble; and the retries, the
requests to devices, the farm file and the report.

The tests run the whole program against simulated blowers, probes and clocks, with lost calls,
failing disks and power cuts. test/real_farm.py runs it on 200 pens with real sockets and signals.

NOTES.md has the open questions and the smaller rules.
