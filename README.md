# gaze

This is a C++ library for finding out which parts of a screen, such as the dishes on a menu, drew a
person's eye. You give it one trial of eye tracker samples and the regions that you care about. It
labels each sample as a fixation (the eye rests), a saccade (it jumps) or a blink, with a speed
threshold that it learns from that trial's noise. It returns the labels, a table of fixations, the
looking time in each region, and whether the trial is good enough to use. It also tells which items
drew the eye first, which drew it back, and how it moved between them.

## Getting looking times from a trial

Times are in **microseconds**, and positions are in pixels from the top left. Save this program as
example.cpp, in this folder.

```cpp
#include <cstdio>
#include <vector>

#include "analysis.hpp"

int main() {
  // The eye rests on the soup, and then on the fish. A sample is NaN where the tracker lost it.
  std::vector<double> xs = {500, 501, 499, 500, 502, 1200, 1201, 1199, 1200, 1202, 1200, 1201};
  std::vector<double> ys = {300, 299, 301, 300, 300, 300, 301, 300, 299, 300, 301, 300};
  std::vector<int64_t> times;
  for (size_t i = 0; i < xs.size(); i++) times.push_back(20'000 * i);

  gaze_Trial trial = {
      .times = {times.data(), times.size()},
      .xs = {xs.data(), xs.size()},
      .ys = {ys.data(), ys.size()},
      .end = 240'000,           // When the last sample ends.
      .sample_period = 20'000,  // The tracker runs at 50 Hz.
      .screen = {.width_px = 1920, .height_px = 1080,
                 .width_mm = 528, .height_mm = 297, .distance_mm = 600},
  };
  gaze_Region regions[] = {
      {.left = 400, .top = 200, .right = 800, .bottom = 400},
      {.left = 1000, .top = 200, .right = 1400, .bottom = 400},
  };

  Analysis analysis(trial, regions, gaze_default_settings());
  if (!analysis->is_usable) return 1;
  std::printf("soup: %.0f ms\n", analysis.region_times()[0] / 1e3);
  std::printf("fish: %.0f ms\n", analysis.region_times()[1] / 1e3);
}
```

Build the library, which is written in Stet, and then build and run the program.

    stet release gaze.stet --lib c -o dist/c
    c++ -std=c++20 -O2 -fvisibility=hidden -Idist/c -Ihosts/cpp \
      example.cpp dist/c/libgaze.a -pthread -o dist/example
    dist/example

It prints the two looking times. The other 40 ms went to the jump between them.

```text
soup: 80 ms
fish: 120 ms
```

`Analysis` is a small class in hosts/cpp/analysis.hpp, which wraps the C interface in gaze.h. It frees
the result, and throws `std::invalid_argument` for bad input. Its `labels()`, `fixations()`,
`region_times()`, `visits()`, `items()` and `moves()` last as long as it does, so give it a name first.
Taking those arrays from a temporary doesn't compile, even by its `->`.

Each region is an *item* of its own, unless you pass a list of items that isn't empty. To make one item
of a dish's name and its price, give each region's item number, counted from 0, as in
`Analysis analysis(trial, regions, settings, items)` with an array of `int64_t` such as `{0, 0, 1}`.
In C, that's `gaze_analyze_with_items`. hosts/cpp/menu_study.cpp is a larger example that does this,
and menu_study.txt beside it shows what it prints.

The library keeps no state, so threads may call it at once. An hour at 1000 Hz takes about 0.5 s, or
0.6 s with 10,000 regions. Joining adds about 0.1 s, even if the whole hour becomes one fixation.

Read "Limits", at the end of this page, before you rely on the numbers in a study.

## What's proved, and what's only tested

These things are proved for every call of `gaze_analyze` and `gaze_analyze_with_items`. The terms are
defined in "The rules", below.

- Every sample gets exactly one label. Each label's total is the time of its samples, and the three add
  up to the trial's length. The fixation table has each run of fixation labels once, in order.
- No fixation is shorter than `min_fixation`, and each begins and ends with a position. None includes
  any part of a long loss, of a long chain, or of losses that add up to more than `max_gap` with only
  strays between them.
- Without joining, every fixation is a rest. Every rest that's long enough is in a fixation, unless
  strays could spoil it. An eye that holds exactly one point for two samples or more is in one fixation
  for the whole trial, if that lasts `min_fixation` and no loss makes a blink.
- One stray never places a fixation. On each axis, the center is within the range of its other positions.
- No looking time is lost or counted twice. The labels, the fixation table, the regions, the visits and
  the items all agree on it, and a usable trial has some.
- Missing time, blinks, the threshold, centers, widths, regions, joining, long saccades, usability,
  visits, items and moves are just as the rules say. So are the defaults, and all that "Settings" says
  a setting leaves alone.
- A call is refused exactly when it has one of the faults in "Bad input". It always ends, and never
  panics.

The proofs make these assumptions.

- They take the angles and speeds as the library measures them. The proof of the threshold assumes that
  the speeds and their differences are finite, and that of the still eye assumes that the angle from a
  point to itself is 0.
- They judge dropped samples by the `sample_period` that you pass.
- They allow the median of an even number of values to be anywhere between the middle two.
- The sizes that you give for the arrays have to be true. Running out of memory still aborts the
  process, unless the call is inside `gaze_TRY`.

These things are only tested.

- **That the angles and speeds are measured rightly,** and so that the real fixations are found. The same
  goes for the assumptions about them above, and for an even median being the mean of the middle two.
- **That far positions which aren't strays don't hide a long loss.** "Limits" says when they can.
- What becomes of a rest that strays could spoil, beyond what's proved above. They could if one is at
  either end of it or follows samples dropped at its end, if a long loss that they break up begins in
  it, or if it has just one position and that's next to a stray.
- Which reason a refusal gives.
- The C++ side, which includes the defaults as C++ sees them, calls from several threads, trials of an
  hour, freeing the result, the ban on temporaries, and both examples.

The tests compare the library with two slow models on generated trials, which vary the screen, the
sample rate, the regions, every setting and the tracker's code for no data. Others make up recordings
from 60 to 1000 Hz whose looks are known, or spoil trials with far positions, flicker, dropped samples,
wrong periods and noise. **No real recording has been tried.** To check everything, run
`stet prove --thorough` and then `stet test --thorough --scripts`.

## The rules

### Settings

| Setting | The lab's default | Meaning |
|-|-|-|
| `min_fixation` | 60 ms | The shortest rest that's a fixation |
| `max_gap` | 75 ms | The longest loss of tracking, or chain of them, that a fixation may bridge |
| `max_missing_percent` | 25 | A trial that's missing more of its time is unusable |
| `speed_window` | 20 ms | The time that each speed is measured over |
| `noise_factor` | 6 | How many spreads above the median speed the threshold is |
| `min_threshold` | 10 deg/s | The lowest threshold, for recordings with almost no noise |
| `max_radius` | 1 degree | How far a fixation's positions may be from its center before it's wide |
| `max_pause` | 500 ms | The longest pause between fixations that a visit or a move may span |
| `join_time` | 0 | The longest time between two fixations that are joined. At 0, none are |
| `join_distance` | 0.5 degrees | How far apart the centers of two fixations that are joined may be |
| `max_saccade` | 150 ms | The longest saccade that isn't suspected of hiding a look |

Start from `gaze_default_settings()`. A setting that an initializer leaves out is 0, and with a
`max_saccade` of 0 every saccade is long.

Between two calls that are both accepted, `max_radius` changes no label, center or time, and in the
visits and items it changes only `is_wide` and the doubt. `max_saccade` changes only the time in long
saccades and the warnings that come of it. `max_pause` and the list of items change only the visits,
items and moves. With `join_time` at 0, `join_distance` changes nothing.

### From samples to fixations

1. A sample lasts until the next one. It has a *position* if both of its coordinates are numbers, at
   most a whole screen past an edge. Time is missing where a sample has none, or where the times show
   that the tracker dropped some. A *loss* is the missing time from one position to the next.
2. Two neighboring losses are linked in a *chain* if the tracked time between them is shorter than each
   of the two, and than `min_fixation`. A loss or a chain is *long* if it lasts more than `max_gap` from
   its start to its end. A long one is a blink, and so is a loss at either end of the trial.
3. A median of three removes lone far positions. Speed is then the angle between the lines of sight at
   the two ends of a window, over the time that was tracked between them. The window is `speed_window`
   rounded down to an even number of sample periods, and is at least two. Where more time is missing
   than tracked, the angle to the sample's own position is used if it's wider. Where more than `max_gap`
   is missing, that goes for a position that the median removed too.
4. The threshold is the median of the speeds at positions plus `noise_factor` spreads, or
   `min_threshold` if that's higher. A spread is 1.4826 median absolute deviations.
5. A *rest* is a run of samples that begins and ends with a position, and has no speed over the
   threshold, either in it or just after a loss in it. It's a fixation if it lasts at least
   `min_fixation`, except as "Strays" says. All that lies between two fixations, or between one and an
   end of the trial, is one saccade, or one blink if it holds a loss that step 2 makes a blink.
6. A fixation's *center* is the median of its positions on each axis. Its whole duration counts for the
   first region that holds that center, or else for *elsewhere*.

### Strays

A *stray* is a position that's **more than 1 degree from both of its neighbors**, which are the
positions before and after it, across any loss. A trial's first and last positions have just one. No
setting changes that distance. A fixation may hold strays, but two rules keep them from making looking
time.

- **Strays don't end a loss.** Missing time adds up until the next position that's in a fixation and is
  no stray. If that's more than `max_gap`, no fixation has any of the time from the first loss to the
  last.
- **One stray is no look.** A rest with only one or two positions is no fixation if one of them is a
  stray. With three or more, the median outvotes a stray.

### Joining a look that was cut in two

Two far samples in a row or a spell of noise can cut one look into two fixations, which inflates their
count and shortens their mean. To mend that, set `settings.join_time = 100'000`, which is 100 ms.

Two neighboring fixations are *close* if the time from the first's end to the second's start is at most
`join_time`, and the angle between their centers is at most `join_distance`. Each pair is judged by the
centers that it had before any joining, so a row of close ones becomes one. A rest that's too short to
be a fixation is no neighbor.

Close fixations are joined unless a long loss lies between them, however long `join_time` is. That's a
blink, or more than `max_gap` of missing time with no position on the look to break it up. Such a
position is within `join_distance` of either center, and is no stray. A loss just inside either
fixation doesn't count.

Joining labels the samples between the two as fixation, however fast they moved. It changes no other
label, nor the noise, the threshold or the missing time. The centers, widths, totals, visits and
warnings all follow from the joined labels.

### Whether a trial is usable

A fixation is *wide* if more than a quarter of its positions, as recorded, are more than `max_radius`
from its center. Its row says so in `is_wide`, and it still counts in every total.

A whole run of saccade labels is a *long saccade* if it lasts longer than `max_saccade`. It may be a
look where the tracker was noisier than in the rest of the trial. No item gets that time, and
`long_saccade_time` has its total.

A trial is unusable for any of four reasons, and the result gives every one that applies.

- `has_too_much_missing` means that more than `max_missing_percent` of it is missing.
- `has_too_much_wide` means that wide fixations hold more than a quarter of its fixation time.
- `has_too_much_long_saccade` means that long saccades hold more than a twentieth of its length.
- `has_no_fixation` means that it has none, as when its times and period are in ms by mistake.

### Visits, items and moves

A fixation's *place* is its region's item, or elsewhere. A *pause* is all the time between two
neighboring fixations, or before the first, or after the last, whatever its labels. A trial with no
fixation is one pause. A pause is *long* if it's longer than `max_pause`.

A *visit* is a whole run of neighboring fixations in one place, with no long pause between them.
`visits()` has them in order of time.

| Field | Meaning |
|-|-|
| `place` | Its item. `is_some` is false for elsewhere |
| `first_fixation`, `end_fixation` | Its first row of `fixations()`, and one past its last |
| `start`, `end` | Its first fixation's start and its last one's end, on the trial's own clock |
| `looking_time` | The sum of its fixations' durations, without the pauses |
| `is_wide` | Whether it holds a wide fixation |

`items()` has a row for each item, in order of number.

| Field | Meaning |
|-|-|
| `looking_time`, `fixation_count`, `visit_count` | The totals of its visits |
| `return_count` | Its visits, other than the first, that directly follow a visit to another place, after any pause |
| `first_look` | The time from the trial's first sample to the start of its first visit |
| `first_visit_time` | The looking time of that visit |
| `is_first_look_doubtful` | Whether it may have been looked at unseen |

An item with no visit has no `first_look` and no `first_visit_time`. **Test `is_some` before you read
`value`,** or it will spoil an average. A first look is doubtful if a long pause, a long saccade or a
wide fixation comes anywhere before the item's first fixation, or if that fixation is wide. With no
visit, it's doubtful if the trial has any of those. This only warns, and changes no number.

A *move* is two neighboring visits with no long pause between them. `moves()` lists each pair of places
that has one, as `from`, `to` and `count`, sorted by `from` and then by `to`, with elsewhere last. A
long saccade doesn't end a visit or prevent a move, unless it's a long pause too.

### Bad input

A call is refused, with a reason, if it has one of these faults.

- There are no samples, or the three arrays differ in size.
- The times don't increase, `end` isn't after the last one, or the length doesn't fit in 64 bits.
- `sample_period` isn't positive, or more than half of the intervals between the samples' times are
  shorter than half of it, as when it's in nanoseconds.
- The screen has a pixel count under 1, or a length that isn't from 1 mm to 1 km.
- A setting is negative, infinite or NaN, or `max_missing_percent` is over 100.
- A region is empty.
- The list of items has the wrong length, has a negative number, or skips a number below its highest.

## Limits

A jump takes up to half of the speed's window from the look on each side, along with any short loss
that falls there. It's found only if it's over the threshold across the whole window, however quiet the
tracker is. With the defaults, the example's screen and no noise, a slow tracker therefore loses more.

| Sample rate | A jump costs each look | The shortest look between two jumps | The smallest jump |
|-|-|-|-|
| 30 Hz | 33 ms | 133 ms | 26 px, or 0.7 degrees |
| 60 Hz | 17 ms | 100 ms | 13 px, or 0.3 degrees |
| 1000 Hz | 10 ms | 80 ms | 8 px, or 0.2 degrees |

The other limits follow, from the input through to the visits.

- **Positions given as fractions of the screen are taken for pixels,** and aren't refused. All of the
  looks then become one fixation in the top left corner.
- **Time spent looking off the screen isn't missing time,** up to a whole screen past an edge. A
  fixation there counts as elsewhere, and doesn't make a trial unusable.
- **A wrong period may be accepted.** A `sample_period` of up to twice the true one can hide up to two
  dropped samples at a time. One that's too short looks like dropped samples.
- **Times that were stamped as batches arrived may be accepted.** They're refused only if that makes
  most of the intervals too short for the period. An occasional batch looks like dropped samples and
  then a very fast movement, and can cut a look in two. Joining mends such cuts.
- **Flicker can count as looking.** It does where the tracked time between two short losses is as long
  as either of them, or as `min_fixation`, and only `max_missing_percent` warns of that. Flicker on the
  look, or in a slow drift, has no strays to stop it from being bridged.
- **A true position is a stray if it lies between two far ones.** That's common once the noise nears
  half a degree, and heavy flicker can then cut a look.
- **Far positions that agree can hide a long loss.** Two positions within 1 degree of each other aren't
  strays, however far they are from the look. The threshold nearly always finds them moving. If it takes
  them for rest, they do end a loss, and a fixation can bridge it. That can happen within about 2
  degrees of the look at 8 px of noise, and further out with more noise or a high `min_threshold`. If
  they last, they can be a look.
- **Noise hides small jumps.** A jump of ten times the noise's standard deviation is usually found if
  it's also well over the table's smallest jump, as with 5 px of noise. It's missed with 1 px of noise
  at 60 Hz, or 0.5 px at 1000 Hz.
- **The threshold assumes that most of the speeds are measured at rest,** and has no upper limit. Short
  looks at a low sample rate raise it, so at 30 Hz, twenty looks of 100 ms come out as one fixation.
- **Merged looks aren't separated.** Their center lies between them, on whatever position or item is
  there, and counts for that place in the times, visits, returns and moves alike. A usable trial may
  have up to a quarter of its fixation time in wide fixations, whose centers may never have been looked
  at.
- **Only `is_wide` warns of merged looks, and it can be wrong.** It misses looks that are within
  `max_radius` of their joint center, so two equal ones can be nearly 2 degrees apart. It also misses a
  look that has a quarter of the positions or less, however far away that is. And one true look is wide
  if the tracker's noise is large beside `max_radius`.
- **Joining can swallow a real movement.** If a true small jump crossed a region's edge, all of the time
  goes to the region of the joined center, and the other may lose a visit, a move and its first look. A
  glance that's too short to be a fixation can be swallowed however far away it went, and its time then
  counts for the joined fixation's place.
- **Joining can change the warnings.** A row of small steps can reach much further than `join_distance`,
  and the joined fixation may then be wide and make the trial unusable. Joining can also do the reverse.
  The time between joined parts is no pause and no long saccade. So if `join_time` is longer than
  `max_pause`, what was a long pause may no longer end a visit or cast doubt on a first look.
- **A rest that's shorter than `min_fixation` is no look,** so joining doesn't mend a look that was cut
  into such pieces.
- **A look can hide with no warning.** It can hide in a loss that a fixation bridges, or in a pause
  that's neither long nor a long saccade. That may be a saccade no longer than `max_saccade`, or the time
  beside a blink, which is part of the blink and so no long saccade. That item's first look may then be
  late or missing, a move from A to B may have gone by way of C, and one visit may have been two. A
  lower `max_pause` hides less, but then more blinks split visits and cast doubt. One that's shorter
  than a jump leaves no moves at all.
- **Only the first look has a warning of doubt.** A long pause or a long saccade may hide visits, returns
  and moves too. A long pause may also cut a first visit short. If the eye is on the same item after it,
  that's a new visit but no return.
- **Elsewhere is a place.** One fixation in a gap between a dish's name and its price makes two moves
  and a return, so let a dish's regions touch.
- **An eye that's already on an item when the trial begins gives it a first look of 0.**
