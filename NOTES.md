# Notes

## Open questions
- SPEC.md names three labels, so there's no "unknown". A rest that's too short for a fixation counts
  as part of the jump or blink around it, and a loss of tracking is a blink however long it lasts.
  Would the lab rather have labels of their own for those?
- SPEC.md gives no numbers. The defaults are common ones (a fixation of 60 ms, a loss of 75 ms, 25%
  missing), and each is a setting. Are they the lab's?
- Regions may overlap, and a fixation then counts for the first that's listed. Should it count for
  all of them? The totals would no longer add up.

## Rules that must always hold
1. Every sample gets exactly one label.
2. The labeled durations add up to the trial's length.
3. No fixation is shorter than the minimum.
4. No fixation bridges a long loss of tracking, whether the tracker sent empty samples or none.
5. A trial is marked unusable exactly when too much of its time is missing.
6. No looking time is lost or counted twice: the labels, the fixation table and the regions agree.
7. Bad input is refused with a reason, and never crashes the experiment.
