# Notes

## Open questions about the spec
- **How large is a meal?** The manager gives meal times and a daily ration, but no meal size. Here
  the ration is split evenly among the pen's meals, and what a meal misses isn't made up later.
- **Is an unconfirmed pulse sent again?** It "counts as fed", so here it counts toward its meal as
  well as the ration, and isn't repeated. Only a pulse that certainly didn't go out is retried.
- **What is a day?** Here it's a calendar day in the farm's time zone, and not any 24 hours. The
  machine's date is trusted, so setting it to another day gives the pen that day's ration.

## Rules that must always hold
1. No pen gets more than its daily ration, whatever is retried, and even across a crash or a restart.
2. No pulse is sent to a pen whose latest oxygen reading is low, too old or missing.
3. A pulse that may have gone out counts as fed.
4. A blower is never asked to serve two pens at once.
5. A paused pen, a dead probe or a broken blower doesn't stop the other pens' meals.
6. Once it's told to stop, it starts no pulse, and its report leaves out no feed that went out.
