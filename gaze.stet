// Finds fixations in an eye tracker's samples.

// A panic would abort the experiment program.
must not panic

import ./src/attention {
  Item, agree_on_time, are_same_but_doubt, are_totals_of, doubt_keeps_items, times_agree,
  total_by_item,
}
import ./src/fixations {
  Fixation, are_in_order, are_placed_without_strays, differ_only_in_width, is_center_of, is_row_for,
  is_width_marked, list_fixations, mark_wide, strays_are_outvoted,
}
import ./src/items { are_items_for, count_items, is_item_count }
import ./src/joins { is_joined }
import ./src/label_rules {
  are_blinks_clear_of_saccades, are_broken_losses_kept_out, are_safe_rests_fixations,
  are_unbridged_losses_blinks, do_blinks_hold_unbridged_losses, is_one_still_look,
  plain_losses_are_kept_out, speeds_of,
}
import ./src/labeling { label_trial, later_settings_keep_labels }
import ./src/labels { Label, LabelTimes, time_labeled, total_by_label }
import ./src/looking { LookingTimes, time_in, total_by_region }
import ./src/losses { Loss, are_losses_of, is_in_long_chain, list_losses }
import ./src/motion { is_rest }
import ./src/moves { Move, are_moves_of, count_moves }
import ./src/noise { Noise, is_noise_of }
import ./src/problem { Problem }
import ./src/recording { Recording }
import ./src/regions { Region, check_regions, is_region_of }
import ./src/saccades { find_long_saccades, first_long_saccade, long_saccade_time }
import ./src/scanpath { Scanpath }
import ./src/settings { Settings }
import ./src/speeds { own_speeds }
import ./src/trial { Trial }
import ./src/usability { judge_usability }
import ./src/visits { Visit, are_same_but_width, are_visits_of, list_visits, width_keeps_visits }

// What was found in one trial. Times are in microseconds.
pub data Analysis {
  // False for any of the next four reasons. The rest is still filled in, for inspection.
  is_usable: Bool,
  // More than `max_missing_percent` of the trial's time is missing.
  has_too_much_missing: Bool,
  // Wide fixations hold more than a quarter of the fixation time.
  has_too_much_wide: Bool,
  // Long saccades hold more than a twentieth of the trial's length.
  has_too_much_long_saccade: Bool,
  // No fixation was found, as when the times aren't in microseconds.
  has_no_fixation: Bool,
  length: Int,
  // The time that has no position, whether the tracker sent empty samples or none.
  missing_time: Int,
  // The time in saccades that last longer than `max_saccade`.
  long_saccade_time: Int,
  noise: Noise,
  // One for each sample.
  labels: List<Label>,
  label_times: LabelTimes,
  // In order of time.
  fixations: List<Fixation>,
  looking_times: LookingTimes,
  // In order of time.
  visits: List<Visit>,
  // One for each item, in order of number.
  items: List<Item>,
  // One for each ordered pair of places that has a move. They're sorted by `from` and then by `to`,
  // with elsewhere last.
  moves: List<Move>,
}

export fn default_settings() -> Settings {
  // These are README.md's. A change to one would silently change the results of a study.
  claim result == Settings {
    min_fixation: 60_000,
    max_gap: 75_000,
    max_missing_percent: 25,
    speed_window: 20_000,
    noise_factor: 6.0,
    min_threshold: 10.0,
    max_radius: 1.0,
    max_pause: 500_000,
    join_time: 0,
    join_distance: 0.5,
    max_saccade: 150_000,
  }

  Settings {}
}

// Analyzes one trial, with each region as an item of its own.
export fn analyze(trial: Trial, regions: [Region], settings: Settings) -> Analysis fails Problem {
  // So the claims below hold of this call too.
  claim terminates
  claim if analyze_with_items(trial, regions, settings, []) returns analysis {
    succeeds and identical(result, analysis)
  } else {
    fails
  }

  analyze_with_items(trial, regions, settings, [])
}

// Analyzes one trial. `items` has the item of each region, counted from 0. If it's empty, each
// region is its own item. The arrays are only read, and aren't kept after the call.
export fn analyze_with_items(
  trial: Trial,
  regions: [Region],
  settings: Settings,
  items: [Int],
) -> Analysis fails Problem {
  // --- Which calls succeed ---

  // A call that hung would stop the experiment, as a panic would.
  claim terminates

  // Only bad input is refused.
  claim succeeds
    == (trial.is_well_formed()
      and settings.are_in_range()
      and are_items_for(items, regions.size)
      and every region in regions { region.left < region.right and region.top < region.bottom })

  // --- The labels and the fixation table ---

  // Every sample gets one label, and the labeled durations add up to the trial's length.
  claim if succeeds { result.labels.size == trial.times.size }
  claim if succeeds {
    (times, count) = (result.label_times, trial.times.size)
    times.fixation == time_labeled(trial, result.labels, :fixation, count)
      and times.saccade == time_labeled(trial, result.labels, :saccade, count)
      and times.blink == time_labeled(trial, result.labels, :blink, count)
      and times.fixation + times.saccade + times.blink == trial.end - trial.times[0]
  }

  // The table has each run of fixation labels once.
  claim if succeeds {
    (every row in result.fixations { is_row_for(trial, result.labels, row) })
      and are_in_order(result.fixations)
      and result.fixations.sum(row => row.duration) == result.label_times.fixation
  }

  // A fixation begins and ends with a position.
  claim if succeeds {
    every row in result.fixations {
      trial.has_position(row.first_sample) and trial.has_position(row.end_sample - 1)
    }
  }

  // No fixation is shorter than the minimum.
  claim if succeeds {
    every row in result.fixations { row.duration >= settings.min_fixation }
  }

  // --- Which samples are in a fixation ---

  // The threshold is learned from this trial's speeds, by the caller's settings.
  claim if succeeds {
    speeds = own_speeds(trial, speeds_in(trial, settings), trial.times.size)
    is_noise_of(speeds, settings.noise_factor, settings.min_threshold, result.noise)
  }

  // Without joining, every fixation is a rest, with no speed above the threshold that's returned.
  claim if succeeds and settings.join_time == 0 {
    speeds = speeds_in(trial, settings)
    every row in result.fixations {
      is_rest(trial, speeds, result.noise.threshold, row.first_sample, row.end_sample)
    }
  }

  // Every such rest that lasts the minimum is labeled a fixation, unless strays could spoil it.
  claim if succeeds {
    speeds = speeds_in(trial, settings)
    are_safe_rests_fixations(trial, speeds, result.noise.threshold, settings, result.labels)
  }

  // The same without the library's speeds: a still eye is in one fixation for the whole trial.
  claim if succeeds and is_one_still_look(trial, losses_in(trial), settings) {
    every label in result.labels { label == :fixation }
  }

  // --- No fixation has a long loss ---

  // No fixation has any part of a long loss, even if strays break it up. That covers a plain long
  // loss, as `plain_losses_are_kept_out` proves.
  claim if succeeds {
    are_broken_losses_kept_out(trial, settings.max_gap, result.labels)
  }

  // Nor has it any part of a long chain. This adds flicker, whose positions are on the look and so
  // aren't strays.
  claim if succeeds {
    losses = losses_in(trial)
    are_losses_of(trial, losses) and every row in result.fixations {
      every i in row.first_sample..row.end_sample {
        not is_in_long_chain(losses, i, settings.max_gap, settings.min_fixation)
      }
    }
  }

  // A fixation never waits much longer than `max_gap` for its next position. This is from the raw
  // times alone, so it would catch a mistake in what the other two count as missing.
  claim if succeeds {
    every row in result.fixations {
      every from in row.first_sample..row.end_sample {
        every to in from + 1..=row.end_sample {
          if every i in from + 1..to { not trial.has_position(i) } {
            trial.time_at(to) - trial.time_at(from)
              <= settings.max_gap + 3 * trial.sample_period / 2
          }
        }
      }
    }
  }

  // --- Blinks ---

  // A loss that's long, or at either end of the trial, is a blink. So is all of a long chain.
  claim if succeeds {
    are_unbridged_losses_blinks(trial, losses_in(trial), settings, result.labels)
  }

  // Every blink has such a loss in it.
  claim if succeeds {
    do_blinks_hold_unbridged_losses(trial, losses_in(trial), settings, result.labels)
  }

  // No saccade borders a blink, so none of the eyelid's movement is taken for the eye's.
  claim if succeeds { are_blinks_clear_of_saccades(result.labels) }

  // --- Where a fixation is, and where its time goes ---

  // A fixation's center is the median of its positions, and nothing else counts toward it.
  claim if succeeds {
    every row in result.fixations {
      is_center_of(trial, row.first_sample, row.end_sample, row.center)
    }
  }

  // One stray position never takes a fixation to where its other positions aren't.
  claim if succeeds { are_placed_without_strays(trial, result.fixations) }

  // A fixation is wide exactly when over a quarter of its positions are far from that center.
  claim if succeeds {
    every row in result.fixations { is_width_marked(trial, row, settings.max_radius) }
  }

  // Each fixation's time goes to the region that it's in, so none is lost or counted twice.
  claim if succeeds {
    (rows, looking) = (result.fixations, result.looking_times)
    looking.by_region.size == regions.size
      and (every row in rows { is_region_of(regions, row.center, row.region) })
      and (every i, time in looking.by_region { time == time_in(rows, i) })
      and looking.elsewhere == time_in(rows, none)
      and looking.by_region.sum() + looking.elsewhere == result.label_times.fixation
  }

  // --- Whether the trial is usable ---

  // A trial is unusable exactly when one of the reasons applies, and the result says which do.
  claim if succeeds {
    wide_time = result.fixations.sum(row => if row.is_wide { row.duration } else { 0 })
    result.length == trial.end - trial.times[0]
      and result.missing_time == trial.missing_before(trial.times.size)
      and result.long_saccade_time
        == long_saccade_time(trial, result.labels, settings.max_saccade, trial.times.size)
      and result.has_too_much_missing
        == (100 * result.missing_time > settings.max_missing_percent * result.length)
      and result.has_too_much_wide == (4 * wide_time > result.label_times.fixation)
      and result.has_too_much_long_saccade == (20 * result.long_saccade_time > result.length)
      and result.has_no_fixation == result.fixations.is_empty()
      and result.is_usable
        == not (result.has_too_much_missing
          or result.has_too_much_wide
          or result.has_too_much_long_saccade
          or result.has_no_fixation)
  }

  // A usable trial never adds only looking times of 0 to an average.
  claim if succeeds and result.is_usable { result.label_times.fixation > 0 }

  // --- Visits, items and moves ---

  // The visits are the whole runs of fixations in one place, with no long pause inside.
  claim if succeeds {
    are_visits_of(path_in(trial, settings, items, result), result.visits)
  }

  // Every fixation is in exactly one visit.
  claim if succeeds {
    every k in 0..result.fixations.size {
      result.visits.count(visit => visit.first_fixation <= k < visit.end_fixation) == 1
    }
  }

  // The visits, items and regions agree on looking time.
  claim if succeeds {
    agree_on_time(result.looking_times, items, result.visits, result.items)
      and result.visits.sum(visit => visit.looking_time) == result.label_times.fixation
  }

  // Each item has the totals and the returns of its visits, and a first look only if it has one.
  claim if succeeds {
    path = path_in(trial, settings, items, result)
    is_item_count(items, regions.size, result.items.size)
      and are_totals_of(path, result.visits, result.items)
  }

  // The moves are the neighboring visits with no long pause between them.
  claim if succeeds {
    are_moves_of(path_in(trial, settings, items, result), result.visits, result.moves)
  }

  // --- The steps ---

  // The order of these checks decides which fault is named.
  settings.check_all_but_max_pause()
  check_regions(regions)
  recording = Recording.new(trial)
  settings.check_max_pause()
  item_count = count_items(items, regions.size)

  (labels, noise) = label_trial(recording, settings)
  label_times = total_by_label(recording, labels)
  long_saccades = find_long_saccades(recording, labels, settings.max_saccade)
  unmarked = list_fixations(recording, labels, regions)
  looking_times = total_by_region(unmarked, regions.size)
  fixations = mark_wide(recording, unmarked, settings.max_radius)
  usability = judge_usability(recording, fixations, long_saccades.time, settings)

  path = Scanpath {
    rows: fixations,
    items,
    start: trial.times[0],
    end: trial.end,
    max_pause: settings.max_pause,
    first_long_saccade_sample: long_saccades.first_sample,
  }

  visits = list_visits(path)
  totals = total_by_item(path, visits, item_count)
  moves = count_moves(path, visits)

  proof plain_losses_are_kept_out(recording, settings.max_gap, labels)
  proof strays_are_outvoted(trial, labels, settings.min_fixation, fixations)
  proof times_agree(path, looking_times, visits, totals)
  Analysis {
    is_usable: usability.is_usable(),
    has_too_much_missing: usability.has_too_much_missing,
    has_too_much_wide: usability.has_too_much_wide,
    has_too_much_long_saccade: usability.has_too_much_long_saccade,
    has_no_fixation: usability.has_no_fixation,
    length: usability.length,
    missing_time: usability.missing_time,
    long_saccade_time: long_saccades.time,
    noise,
    labels,
    label_times,
    fixations,
    looking_times,
    visits,
    items: totals,
    moves,
  }
}

// The speeds that the analysis measures, which it doesn't return, for its claims to refer to.
fn speeds_in(trial: Trial, settings: Settings) -> List<F64?> {
  require settings.max_gap >= 0, settings.speed_window >= 0

  speeds_of(Recording.new(trial), settings)
}

// The losses that it finds, likewise.
fn losses_in(trial: Trial) -> List<Loss> { list_losses(Recording.new(trial)) }

// The fixations with their places, pauses and first long saccade, likewise.
spec fn path_in(trial: Trial, settings: Settings, items: [Int], analysis: Analysis) -> Scanpath {
  (labels, count) = (analysis.labels, trial.times.size)
  Scanpath {
    rows: analysis.fixations,
    items,
    start: trial.times.first() else trial.end,
    end: trial.end,
    max_pause: settings.max_pause,
    first_long_saccade_sample: first_long_saccade(trial, labels, settings.max_saccade, count),
  }
}

// Says what was wrong, in English.
export fn explain(problem: Problem) -> Text { "{problem}" }

// `max_radius` never changes a label, a center or a time.
pub proof fn max_radius_only_warns(
  trial: Trial,
  regions: [Region],
  settings: Settings,
  items: [Int],
  radius: F64,
) {
  spec other = Settings { ..settings, max_radius: radius }

  claim if analyze_with_items(trial, regions, settings, items) returns a
      and analyze_with_items(trial, regions, other, items) returns b {
    a.labels == b.labels
      and a.label_times == b.label_times
      and (a.length, a.missing_time) == (b.length, b.missing_time)
      and differ_only_in_width(a.fixations, b.fixations)
      and a.looking_times == b.looking_times
  }

  // Without this, the prover takes a long search to find that the labels are the same.
  if trial.is_well_formed() and settings.are_in_range() and other.are_in_range() {
    later_settings_keep_labels(Recording.new(trial), settings, other)
  }
}

// Nor does it change a number in the visits or the items.
pub proof fn max_radius_only_casts_doubt(
  trial: Trial,
  regions: [Region],
  settings: Settings,
  items: [Int],
  radius: F64,
) {
  spec other = Settings { ..settings, max_radius: radius }

  claim if analyze_with_items(trial, regions, settings, items) returns a
      and analyze_with_items(trial, regions, other, items) returns b {
    are_same_but_width(a.visits, b.visits) and are_same_but_doubt(a.items, b.items)
  }

  max_radius_only_warns(trial, regions, settings, items, radius)
  if analyze_with_items(trial, regions, settings, items) returns a
      and analyze_with_items(trial, regions, other, items) returns b {
    path = path_in(trial, settings, items, a)
    other_path = path_in(trial, other, items, b)
    width_keeps_visits(path, other_path, a.visits, b.visits, min(a.visits.size, b.visits.size))
    prove a.items.size == b.items.size
    doubt_keeps_items(path, other_path, a.visits, b.visits, a.items, b.items)
  }
}

// Neither the items nor `max_pause` changes anything but the visits, the items and the moves.
pub proof fn items_and_pauses_only_add(
  trial: Trial,
  regions: [Region],
  settings: Settings,
  items: [Int],
  max_pause: Int,
) {
  spec other = Settings { ..settings, max_pause }

  claim if analyze_with_items(trial, regions, settings, []) returns a
      and analyze_with_items(trial, regions, other, items) returns b {
    identical(a, Analysis { ..b, visits: a.visits, items: a.items, moves: a.moves })
  }
}

// `max_saccade` changes only the time in long saccades, and the warnings that come of it.
pub proof fn max_saccade_only_warns(
  trial: Trial,
  regions: [Region],
  settings: Settings,
  items: [Int],
  max_saccade: Int,
) {
  spec other = Settings { ..settings, max_saccade }

  claim if analyze_with_items(trial, regions, settings, items) returns a
      and analyze_with_items(trial, regions, other, items) returns b {
    are_same_but_doubt(a.items, b.items) and identical(a, Analysis {
      ..b,
      is_usable: a.is_usable,
      has_too_much_long_saccade: a.has_too_much_long_saccade,
      long_saccade_time: a.long_saccade_time,
      items: a.items,
    })
  }

  if analyze_with_items(trial, regions, settings, items) returns a
      and analyze_with_items(trial, regions, other, items) returns b {
    path = path_in(trial, settings, items, a)
    other_path = path_in(trial, other, items, b)
    prove identical(a.fixations, b.fixations) and a.visits == b.visits
    prove a.items.size == b.items.size
    doubt_keeps_items(path, other_path, a.visits, b.visits, a.items, b.items)
  }
}

// Joining fills in between close fixations, as a call that joins nothing would find them.
pub proof fn only_close_fixations_join(
  trial: Trial,
  regions: [Region],
  settings: Settings,
  items: [Int],
) {
  spec no_joining = Settings { ..settings, join_time: 0 }

  claim if analyze_with_items(trial, regions, no_joining, items) returns a
      and analyze_with_items(trial, regions, settings, items) returns b {
    parts = list_fixations(Recording.new(trial), a.labels, [])
    is_joined(trial, a.labels, parts, settings, b.labels)
  }

  // It takes no sample out of a fixation, and changes no blink, threshold or missing time.
  claim if analyze_with_items(trial, regions, no_joining, items) returns a
      and analyze_with_items(trial, regions, settings, items) returns b {
    identical(a.noise, b.noise)
      and a.missing_time == b.missing_time
      and every i, label in a.labels {
        b.labels[i] == label or (label == :saccade and b.labels[i] == :fixation)
      }
  }
}

// With `join_time` at 0, `join_distance` changes no answer.
pub proof fn join_distance_alone_does_nothing(
  trial: Trial,
  regions: [Region],
  settings: Settings,
  items: [Int],
  join_distance: F64,
) {
  spec other = Settings { ..settings, join_distance }

  require settings.join_time == 0

  claim if analyze_with_items(trial, regions, settings, items) returns a
      and analyze_with_items(trial, regions, other, items) returns b {
    identical(a, b)
  }
}
