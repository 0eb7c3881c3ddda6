# Notes

## Rules that must always hold
1. Every sample gets exactly one label, and the labeled durations add up to the trial's length.
2. No fixation is shorter than the minimum. Before joining, the fixations are exactly the rests that
   last the minimum and stay within the returned threshold, less what rules 3 and 5 forbid for their
   strays.
3. No fixation includes any part of a long loss of tracking, whether the tracker sent empty samples or
   none, and however the strays in it are scattered. That goes for a chain of losses that's longer than
   `max_gap` too.
4. Every blink has a loss of tracking in it that couldn't be bridged, and every such loss is a blink.
   No saccade borders a blink.
5. A fixation's center comes from its positions alone, and never from a code for no data. One stray
   position never gives an item a look.
6. Two neighboring fixations are joined exactly when they're close, by the centers that they had
   before any joining, and rule 3 allows it.
7. No looking time is lost or counted twice. Every fixation is in exactly one visit, and the labels,
   the fixation table, the regions, the visits and the items all agree.
8. No visit or move spans a long pause.
9. An item with no visit has no first look and no first visit's time, and never 0 for them.
10. A first look is doubtful exactly when a long pause, a long saccade or a wide fixation could hide an
    earlier one. That only warns, and changes no number.
11. A trial is unusable exactly when too much of it is missing, too much of its fixation time is wide,
    too much of it is in long saccades, or it has no fixation. The result gives every reason that
    applies.
12. A setting changes only what it's for:
    - `max_radius` and `max_saccade` only warn. Neither changes a label, a center, a looking time or
      a move. Of a fixation or a visit, `max_radius` changes only whether it's wide, and `max_saccade`
      nothing.
    - `max_pause` and the list of items change only the visits, the items and the moves.
    - Joining only turns the samples between two fixations into fixation, and never changes the
      threshold or the missing time. With `join_time` at 0, nothing is joined, and `join_distance`
      changes no answer.
13. Bad input is refused with a reason, and never crashes or hangs the experiment.
14. In C++, taking the labels, fixations, region times, visits, items or moves from a temporary never
    gives garbage.

## Other rules that a user would notice
- A trial begins at its first sample. To begin it earlier, pass a NaN sample at that time.
- A refusal names the first fault in this order: any setting but `max_pause`, a region, the samples and
  the screen, a period that doesn't fit the times, `max_pause`, and the list of items.
- The lab's tracker sends NaN for a loss, so (0, 0) is a position. One that reports a loss as (0, 0),
  or by repeating its last position, needs those turned into NaN first.
- Samples were dropped if the next one is over half a period late. All but one period of that time is
  missing. The sample before it takes the loss's label. If that's a blink, its position isn't used,
  so a short loss just before that sample is part of the blink too. A fixation can thus be shorter
  than if empty samples had been sent, or fall under the minimum. That one position can also decide
  whether a rest has too few positions to outvote a stray, or whether strays break up a long loss.
- The position that follows the samples dropped at a fixation's end counts as in it for ending a loss,
  unless it's a stray.
- A loss at either end links into a chain like any other, but doesn't make a blink of a short chain.
- The positions inside a long chain aren't used for speeds or noise, but aren't missing time either.
- A lone position has no speed. It's part of the blink if it lies between two, and a saccade if it's
  the whole trial.
- A short loss counts toward a fixation's duration only if the eye is at rest on both sides, or it's
  between two parts that are joined. Otherwise it's part of the jump, as when a far position lies
  between two short losses. It's missing time either way.
- Movement that stays under the threshold, such as slow drift, is one fixation, which may be wide.
  Drift during a short loss counts as a sudden step, so 3 deg/s across 70 ms can split one.
- The median of three doesn't remove a position if it's a trial's first or last, or is beside a
  blink's loss.
- An unusable trial still gets its labels, totals and every table.
- A region has its left and top edges, but not its right and bottom ones.
- The eye is taken to face the center of the screen, from one distance for the whole trial.
