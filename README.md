# gaze

A library for C++ that labels eye tracker samples as fixations, saccades (rapid jumps) or blinks,
with a speed threshold that it learns from each trial's noise. One call gives a label for each
sample, a fixation table, the looking time in each screen region, and whether the trial is usable.
It also tells which items of a menu drew the eye first, which drew it back, and how it moved between
them.

## Try it

    stet release gaze.stet --lib c -o dist/c
    c++ -std=c++20 -O2 -fvisibility=hidden -Idist/c \
      hosts/cpp/menu_study.cpp dist/c/libgaze.a -pthread -o dist/menu_study
    dist/menu_study

```text
Trial 1: 2190 ms, with 180 ms missing
  threshold 22.8 deg/s
  fixations 1792 ms, saccades 202 ms, blinks 196 ms

  start  duration      x      y  region
      0       297    700    250  soup
    343       462    750    500  fish name
    856       344   1200    520  fish price
   1396       267    800    820  cake
   1717       188   1700    100  -
   1956       234   1200    520  fish price

  soup         297 ms
  fish name    462 ms
  fish price   578 ms
  cake         267 ms
  tea            0 ms
  elsewhere    188 ms

  item  looking  fixations  visits  returns  first look  first visit
  soup      297          1       1        0           0          297
  fish     1040          3       2        1         343          806
  cake      267          1       1        0        1396          267
  tea         0          0       0        0           -            -

  moves  from       to
      1  soup       fish
      1  fish       cake
      1  cake       elsewhere
      1  elsewhere  fish

Trial 2: 1640 ms, with 900 ms missing
  unusable: too much missing

Trial 3: 840 ms, with 0 ms missing
  unusable: too much wide

Trial 4: 120 ms, with 0 ms missing
  unusable: no fixation

Trial 5: 2180 ms, with 0 ms missing
  unusable: 346 ms in long saccades
```

## Call it

gaze.h is the C interface, and hosts/cpp/analysis.hpp wraps it in a class that frees the result and
throws `std::invalid_argument` for bad input. Times are in **microseconds**, and positions in pixels
from the top left. Build this as you did the demo, adding `-Ihosts/cpp`.

```cpp
#include <cstdio>
#include <vector>

#include "analysis.hpp"

int main() {
  std::vector<int64_t> times = {0, 20'000, 40'000, 60'000, 80'000};
  std::vector<double> xs = {500, 501, 499, 500, 502}, ys = {300, 299, 301, 300, 300};
  gaze_Trial trial = {
      .times = {times.data(), times.size()},
      .xs = {xs.data(), xs.size()},  // NaN where the tracker lost the eye.
      .ys = {ys.data(), ys.size()},
      .end = 100'000,                // When the last sample ends.
      .sample_period = 20'000,       // The tracker runs at 50 Hz.
      .screen = {.width_px = 1920, .height_px = 1080,
                 .width_mm = 528, .height_mm = 297, .distance_mm = 600},
  };
  gaze_Region regions[] = {{.left = 400, .top = 200, .right = 800, .bottom = 400}};
  gaze_Settings settings = gaze_default_settings();
  settings.min_fixation = 80'000;

  Analysis analysis(trial, regions, settings);
  if (analysis->is_usable) std::printf("%.0f ms\n", analysis.region_times()[0] / 1e3);  // 100 ms
}
```

To make one item of several regions, such as a dish's name and its price, pass each region's item
number too, counted from 0: `Analysis analysis(trial, regions, settings, items)`, with an array of
`int64_t` such as `{0, 0, 1}`. In C, that's `gaze_analyze_with_items`. With no list, or an empty one,
each region is its own item. A list is refused if it has the wrong length, has a negative number, or
skips a number below its highest.

`labels()`, `fixations()`, `region_times()`, `visits()`, `items()` and `moves()` point into the
`Analysis`, and last as long as it does. So give it a name first. Taking them from a temporary doesn't
compile, and nor does reaching the same arrays by its `->`.

| Setting | The lab's default | Meaning |
|-|-|-|
| `min_fixation` | 60 ms | The shortest rest that's a fixation |
| `max_gap` | 75 ms | The longest loss of tracking, or chain of them, that a fixation may bridge |
| `max_missing_percent` | 25 | A trial that's missing more of its time is unusable |
| `speed_window` | 20 ms | The time that each speed is measured over |
| `noise_factor` | 6 | How many spreads above the median speed the threshold is |
| `min_threshold` | 10 deg/s | The lowest threshold, for recordings with almost no noise |
| `max_radius` | 1 degree | How far a fixation's positions may be from its center before it's wide |
| `max_pause` | 500 ms | The longest pause between fixations that a visit or a move may span |
| `join_time` | 0 | The longest time between two fixations that are joined. At 0, none are |
| `join_distance` | 0.5 degrees | How far apart the centers of two fixations that are joined may be |
| `max_saccade` | 150 ms | The longest saccade that isn't suspected of hiding a look |

Start from `gaze_default_settings()`. A setting that an initializer leaves out is 0, and with a
`max_saccade` of 0 every saccade is long.

A trial is refused if more than half of the intervals between its samples' times are shorter than
half of `sample_period`, as when the period is in nanoseconds.

The library keeps no state, so threads may call it at once. An hour at 1000 Hz takes about 0.5 s,
or 0.6 s with 10,000 regions. Joining adds about 0.1 s, even if the whole hour becomes one fixation.

## How it decides

1. A sample lasts until the next one. Time is missing where a sample has no position, or where the
   times show that the tracker dropped some. Two neighboring losses are *linked* if the tracked time
   between them is shorter than each of the two, and than `min_fixation`. A loss, or a chain of
   linked ones, that's longer than `max_gap` from its start to its end is a blink.
2. A median of three removes lone far positions. Speed is the angle between the lines of sight at
   the two ends of `speed_window`, over the time that was tracked between them. Where more time is
   missing than tracked, the angle to the sample's own position is used if it's wider. Where more
   than `max_gap` is missing, that goes for a position that the median removed too.
3. The threshold is the trial's median speed plus `noise_factor` spreads, where a spread is 1.4826
   median absolute deviations. This assumes that most of the speeds are measured at rest.
4. A run of samples at or below the threshold is a fixation if it lasts `min_fixation`, except as
   "Stray positions" says. All that lies between two fixations is one saccade, or one blink if it holds
   a loss that step 1 makes a blink. Close fixations are then joined, if `join_time` is set.
5. A fixation's whole duration counts for the first region that holds its median position.
6. A fixation is *wide* if more than a quarter of its positions, as recorded, are more than
   `max_radius` from that center. Its row says so in `is_wide`, and it still counts in every total.
7. A whole run of saccade labels, after any joining, is a *long saccade* if it lasts longer than
   `max_saccade`. It may be a look where the tracker was noisier than in the rest of the trial. No item
   gets that time, and `long_saccade_time` has its total.
8. A trial is unusable for any of four reasons, and the result gives every one that applies:
   - `has_too_much_missing`: more than `max_missing_percent` of it is missing.
   - `has_too_much_wide`: wide fixations hold more than a quarter of its fixation time.
   - `has_too_much_long_saccade`: long saccades hold more than a twentieth of its length.
   - `has_no_fixation`: it has none, as when its times and period are in ms by mistake.

The window is `speed_window` rounded down to an even number of sample periods, and is at least two. A
jump takes up to half of it from the look on each side, along with any short loss that falls there. And
a jump is found only if it's over the threshold across the whole window, however quiet the tracker is.
With the defaults, the example's screen and no noise, a slow tracker loses more:

| Sample rate | A jump costs each look | The shortest look between two jumps | The smallest jump |
|-|-|-|-|
| 30 Hz | 33 ms | 133 ms | 26 px, or 0.7 degrees |
| 60 Hz | 17 ms | 100 ms | 13 px, or 0.3 degrees |
| 1000 Hz | 10 ms | 80 ms | 8 px, or 0.2 degrees |

Noise raises the threshold. A jump of ten times the noise's standard deviation is usually found if it's
also well over that smallest jump, as with 5 px of noise. It's missed with 1 px of noise at 60 Hz, or
0.5 px at 1000 Hz. Short looks at a low sample rate raise the threshold too, which has no upper limit:
at 30 Hz, twenty looks of 100 ms come out as one fixation.

### Limits of these rules

- `is_wide` warns of merged looks, and doesn't separate them. It misses looks that are within
  `max_radius` of their joint center, so two equal ones can be nearly 2 degrees apart. It also misses
  a look that has a quarter of the positions or less, however far away that is.
- One true look is wide if the tracker's noise is large beside `max_radius`.
- A usable trial may have up to a quarter of its fixation time in wide fixations, whose centers may
  never have been looked at.
- **A look can still hide in a saccade that's no longer than `max_saccade`, or beside a blink,** since
  all that lies between two fixations is then part of the blink. Neither is a long saccade.
- Flicker still counts as looking where the tracked time between two short losses is as long as
  either of them, or as `min_fixation`. Only `max_missing_percent` warns of that.
- A `sample_period` of up to twice the true one is accepted, and can hide up to two dropped samples
  at a time. One that's too short is accepted too, and looks like dropped samples.
- Times that were stamped as batches arrived are refused only if that makes most of the intervals too
  short for the period. An occasional batch is accepted. It looks like dropped samples and then a very
  fast movement, and can cut a look in two. Joining mends such cuts.

## Stray positions

A *stray* is a position that's **more than 1 degree from both of its neighbors**, which are the
positions before and after it, across any loss. A trial's first and last positions have just one. No
setting changes that distance. A fixation may hold strays, but two rules keep them from making looking
time:

- **Strays don't end a loss.** Missing time adds up until the next position that's in a fixation and is
  no stray. If that's more than `max_gap`, no fixation has any of the time from the first loss to the
  last. It's labeled a saccade, unless it holds a blink or borders one.
- **One stray is no look.** A rest with only one or two positions is no fixation if one of them is a
  stray. Its time goes to the jump or blink around it. With three or more, the median outvotes a stray.

### Limits of these two rules

- Two positions within 1 degree of each other aren't strays, however far they are from the look. They're
  left to the threshold, which nearly always finds them moving. If it takes them for rest, they do end a
  loss, and a fixation can bridge it. That can happen within about 2 degrees of the look at 8 px of
  noise, and further out with more noise or a high `min_threshold`. If they last, they can be a look.
- Flicker on the look, or in a slow drift, has no strays and is bridged. But a true position is a stray
  if it lies between two far ones. That's common once the noise nears half a degree, and heavy flicker
  can then cut a look.
- A fixation that merges two looks has its center between them, on whatever position or item is there.
  Only `is_wide` warns of that.

## Joining a look that was cut in two

Two far samples in a row or a spell of noise can cut one look into two fixations, which inflates their
count and shortens their mean. To mend that, set `settings.join_time = 100'000`, which is 100 ms.

Two neighboring fixations are *close* if the time from the first's end to the second's start is at
most `join_time`, and the angle between their centers is at most `join_distance`. Close fixations are
joined. Each pair is judged by the centers that it had before any joining, so a row of close ones
becomes one. A rest that's too short to be a fixation is no neighbor, and isn't joined for being near.

A joined fixation runs from its first part's start to its last part's end, and the samples between its
parts are labeled fixation, however fast they moved. Its center, region and width come from all of its
positions. The totals, visits, items, moves and usability follow from the joined table. The threshold
and the missing time don't change.

**A long loss of tracking is never joined over,** even if `join_time` is longer than `max_gap`. Close
fixations stay apart if there's a blink between them, or if more than `max_gap` is missing there with
no position on the look to break it up. Such a position is within `join_distance` of either center, and
is no stray.

### Limits of joining

- A true small jump is swallowed like noise. If it crossed a region's edge, all of the time goes to
  the region of the joined center, and the other may lose a visit, a move and its first look.
- A glance that's too short to be a fixation can be swallowed, however far away it went. Its time then
  counts as looking at the joined fixation's place.
- A row of small steps can reach much further than `join_distance`. The joined fixation may then be
  wide, and make a trial unusable that was usable without joining. Joining can also do the reverse.
- The time between joined parts is no pause. So if `join_time` is longer than `max_pause`, what was a
  long pause may no longer end a visit or cast doubt on a first look. Likewise, a saccade that's
  joined over is no long saccade.
- A look that was cut into pieces too short to be fixations isn't mended.

## Visits, items and moves

A fixation's *place* is its region's item, or *elsewhere* if it has no region. A *pause* is all the
time between two neighboring fixations, or before the first, or after the last, whatever its labels.
A trial with no fixation is one pause. A pause is *long* if it's longer than `max_pause`.

A *visit* is a whole run of neighboring fixations in one place, with no long pause between them.
`visits()` has them in order of time:

| Field | Meaning |
|-|-|
| `place` | Its item. `is_some` is false for elsewhere |
| `first_fixation`, `end_fixation` | Its first row of `fixations()`, and one past its last |
| `start`, `end` | Its first fixation's start and its last one's end, on the trial's own clock |
| `looking_time` | The sum of its fixations' durations, without the pauses |
| `is_wide` | Whether it holds a wide fixation |

`items()` has a row for each item, in order of number:

| Field | Meaning |
|-|-|
| `looking_time`, `fixation_count`, `visit_count` | The totals of its visits |
| `return_count` | Its visits, other than the first, that directly follow a visit to another place, after any pause |
| `first_look` | The time from the trial's first sample to the start of its first visit |
| `first_visit_time` | The looking time of that visit |
| `is_first_look_doubtful` | Whether it may have been looked at unseen |

An item with no visit has no `first_look` and no `first_visit_time`. **Test `is_some` before you read
`value`,** or it will spoil an average. A first look is doubtful if a long pause, a long saccade or a
wide fixation comes anywhere before the item's first fixation, or if that fixation is wide. With no
visit, it's doubtful if the trial has any of those. This only warns, and changes no number. A long
saccade doesn't end a visit or prevent a move, unless it's a long pause too.

A *move* is two neighboring visits with no long pause between them. `moves()` has each pair of places
that has one, as `from`, `to` and `count`, sorted by `from` and then by `to`, with elsewhere last.

### Limits of these measures

- A look can hide in a pause that's neither long nor a long saccade, and nothing warns of it. That
  item's first look may then be late or missing, a move from A to B may have gone by way of C, and one
  visit may have been two. A lower `max_pause` hides less, but then more blinks split visits and cast
  doubt. One that's shorter than a jump leaves no moves at all.
- A look can also hide in a loss that a fixation bridges, which is no pause, or in merged looks that
  `is_wide` misses. A rest that's shorter than `min_fixation` is no look.
- Only the first look has a warning. A long pause or a long saccade may hide visits, returns and moves
  too. A long pause may also cut a first visit short. If the eye is on the same item after it, that's a
  new visit but no return.
- A wide fixation counts for the place of its center, in the visits, returns and moves alike.
- Elsewhere is a place. One fixation in a gap between a dish's name and its price makes two moves and
  a return, so let a dish's regions touch.
- An eye that's already on an item when the trial begins gives it a first look of 0.

## What's proved

These rules hold for every input to `gaze_analyze_with_items`, and to `gaze_analyze`, which is the same
call with an empty list of items. `gaze_default_settings` is proved to return the defaults above.

The proofs take the angles and speeds as the library measures them. **That it measures them rightly is
only tested.** So is the rule that the median of an even number of values is the mean of the middle
two. The proofs allow any value between those two.

### Labels and fixations

- Every sample gets exactly one label. Each label's total is the time of its samples, and the three
  totals add up to the trial's length.
- The fixation table has each run of fixation labels once, in order, with that run's times.
- No fixation is shorter than `min_fixation`, and each begins and ends with a position. A sample has a
  position exactly when both of its coordinates are numbers, at most a whole screen past an edge.
- Without joining, every fixation is a rest. That's a run of samples that begins and ends with a
  position, and has no speed over the returned threshold, either in it or just after a loss in it.
- Every rest that lasts `min_fixation` is in a fixation, unless strays could spoil it. They could if
  one is at either end of it or follows samples dropped at its end, if a long loss that they break up
  begins in it, or if it has just one position and that's next to a stray. What becomes of those rests
  is only tested, beyond the other rules here.
- That threshold is the median speed plus `noise_factor` spreads, or `min_threshold` if that's higher.
  The median and the spread are those of the speeds measured at positions. This assumes that the speeds
  and their differences are finite, which is only tested.
- A trial of two samples or more is all one fixation if the eye holds exactly one point, the trial
  lasts `min_fixation`, and no loss makes a blink. This assumes that the angle from a point to itself
  is 0.
- A fixation's center is the median of its positions on each axis. Samples with no position don't count.
- One stray never places a fixation: on each axis, the center is within the range of its other
  positions.
- A fixation is wide exactly when more than a quarter of its positions are more than `max_radius`
  from its center.
- `long_saccade_time` is the time of the whole runs of saccade labels that last over `max_saccade`.
- A trial is unusable exactly when one of the four reasons in "How it decides" applies, and the result
  says which do. A usable trial has some fixation time.

### Losses of tracking

A loss runs from one position to the next. Dropped samples are judged by the `sample_period` that you
pass, and step 1 of "How it decides" says which losses form a chain.

- No fixation includes any part of a loss, or a chain of losses, that's longer than `max_gap`.
- Every such loss or chain is labeled a blink, and so is a loss at either end of the trial. Every blink
  has one of those in it, and reaches to a fixation or the trial's end on each side.
- No fixation includes any part of a run of losses that add up to more than `max_gap` with only strays
  between them, whatever the settings, and with joining or without.

Far positions that agree with a neighbor aren't strays. **That they don't hide a long loss is only
tested,** and has the limit that "Stray positions" gives.

### Joining

- Two neighboring fixations are joined exactly when they're close and no long loss lies between them,
  as "Joining a look that was cut in two" defines those. Only the time missing *between* the two is
  counted, and not a loss just inside either one.
- Joining labels the samples between them as fixation, and changes no other label. So a sample that's in
  a fixation without joining is still in one.
- Joining never changes a blink, the noise, the threshold or the missing time.

### Regions, visits, items and moves

- A fixation's time goes to the first region that holds its center, or else to elsewhere. Those times
  add up to the fixation time.
- Every fixation is in exactly one visit. The visits are the whole runs of fixations in one place with
  no long pause inside, in order. Each has its run's times, and is wide if one of its fixations is.
- The visits' looking times add up to the fixation time. An item's looking time is that of its visits,
  and also that of its regions. The visits to elsewhere have the time that's in no region.
- There's a row for each item, whose counts, returns, first look, first visit's time and doubt are as
  defined above. It has a first look and a first visit's time exactly when it has a visit.
- The moves are just the neighboring visits with no long pause between them. Each pair of places that
  has one is listed once, with its count, in the order above.

### Settings and bad input

The first four rules compare calls that are both accepted.

- `max_radius` changes no label, center or time. In the visits and the items, it changes only `is_wide`
  and `is_first_look_doubtful`.
- The list of items and `max_pause` change nothing but the visits, items and moves.
- With `join_time` at 0, `join_distance` changes nothing.
- `max_saccade` changes only `long_saccade_time`, `has_too_much_long_saccade`, `is_usable` and
  `is_first_look_doubtful`.
- A call is refused exactly when it has one of these faults. Which reason is given is only tested.
  - There are no samples, or the three arrays differ in size.
  - The times don't increase, `end` isn't after the last one, or the length doesn't fit in 64 bits.
  - `sample_period` isn't positive, or doesn't fit the times.
  - The screen has a pixel count under 1, or a length that isn't from 1 mm to 1 km.
  - A setting is negative, infinite or NaN, or `max_missing_percent` is over 100.
  - A region is empty, or the list of items is bad, as "Call it" describes.
- A call always ends, and never panics, so long as the arrays' sizes are true. Running out of memory
  still aborts the process, unless the call is inside `gaze_TRY`.

## What's only tested

That the real fixations are found is only tested, because the proofs stop at the angles and speeds.
The tests compare the library with a slow model on generated trials, which vary the screen, the
sample rate, the regions, every setting and the tracker's code for no data. They also use made-up
recordings from 60 to 1000 Hz whose fixations are known, scatter far positions in and beside losses, and
compare dropped samples with empty ones. Others draw merged looks, flicker and wrong periods, and
judge the result by the raw samples. The slow model joins fixations too, and another test cuts known
looks with far samples and expects each back whole. The visits, items and moves have a slow model of
their own. Two more tests hide whole looks, in a long loss or in noise, and judge the result by where
the eye really was. No real recording has been tried.

The C++ side is tested by test/hosts.sh. That covers the defaults as C++ sees them, calls from
several threads, an hour with 10,000 regions, an hour that joins into one fixation, that the class
frees all that the library allocated, that a temporary won't lend its arrays, and both programs on
this page.
