// Checks that trials, results and refusals cross between C++ and the library intact.
#include <algorithm>
#include <atomic>
#include <chrono>
#include <cmath>
#include <cstdio>
#include <cstdlib>
#include <string>
#include <thread>
#include <type_traits>
#include <utility>
#include <vector>

#include "analysis.hpp"
#include "made_up_tracker.hpp"

#define EXPECT(condition)                                                 \
  do {                                                                    \
    if (!(condition)) {                                                   \
      std::printf("%s:%d: failed: %s\n", __FILE__, __LINE__, #condition); \
      std::exit(1);                                                       \
    }                                                                     \
  } while (false)

namespace {

// How many of the library's blocks haven't been freed.
std::atomic<int64_t> live_blocks;

void* counted(void* block) {
  if (block) live_blocks++;
  return block;
}

const gaze_Allocator counting_allocator = {
    .allocate = [](size_t size) { return counted(std::malloc(size)); },
    .allocate_zeros = [](size_t size) { return counted(std::calloc(1, size)); },
    .resize = [](void* block, size_t size) { return block ? std::realloc(block, size) : counted(std::malloc(size)); },
    .release = [](void* block) {
      if (block) live_blocks--;
      std::free(block);
    },
};

const int64_t times[] = {0, 10'000, 20'000, 30'000};
const double xs[] = {100, NAN, NAN, 100};
const double ys[] = {200, NAN, NAN, 200};

const gaze_Trial half_missing = {
    .times = {times, 4},
    .xs = {xs, 4},
    .ys = {ys, 4},
    .end = 40'000,
    .sample_period = 10'000,
    .screen = {.width_px = 1920, .height_px = 1080, .width_mm = 528, .height_mm = 297, .distance_mm = 600},
};

void the_defaults_are_those_in_the_readme() {
  gaze_Settings settings = gaze_default_settings();
  EXPECT(settings.min_fixation == 60'000);
  EXPECT(settings.max_gap == 75'000);
  EXPECT(settings.max_missing_percent == 25);
  EXPECT(settings.speed_window == 20'000);
  EXPECT(settings.noise_factor == 6);
  EXPECT(settings.min_threshold == 10);
  EXPECT(settings.max_radius == 1);
  EXPECT(settings.max_pause == 500'000);
  EXPECT(settings.join_time == 0);
  EXPECT(settings.join_distance == 0.5);
  EXPECT(settings.max_saccade == 150'000);
}

void a_trial_with_too_much_missing_is_unusable() {
  gaze_Settings settings = gaze_default_settings();
  gaze_AnalysisOrProblem result = gaze_analyze(&half_missing, {}, &settings);
  EXPECT(result.kind == gaze_AnalysisOrProblem_ok);
  EXPECT(!result.ok.is_usable && result.ok.length == 40'000 && result.ok.missing_time == 20'000);
  EXPECT(result.ok.has_too_much_missing && !result.ok.has_too_much_wide);
  gaze_drop_Analysis(&result.ok);
}

void a_bad_trial_is_refused_with_its_reason() {
  gaze_Trial trial = half_missing;
  trial.xs.size = 3;
  gaze_Settings settings = gaze_default_settings();
  gaze_AnalysisOrProblem result = gaze_analyze(&trial, {}, &settings);
  EXPECT(result.kind == gaze_AnalysisOrProblem_failed);
  EXPECT(result.failed.kind == gaze_Problem_sizes_differ);

  gaze_Text reason = gaze_explain(&result.failed);
  EXPECT(std::string(reason.data, reason.size) == "times, xs and ys differ in size");
  gaze_drop_Text(&reason);
}

const gaze_Region halves[] = {
    {.left = 0, .top = 0, .right = 960, .bottom = 1080},
    {.left = 960, .top = 0, .right = 1920, .bottom = 1080},
};

std::string refusal(const gaze_Trial& trial, std::span<const gaze_Region> regions,
                    const gaze_Settings& settings = gaze_default_settings(), const std::vector<int64_t>& items = {}) {
  try {
    Analysis analysis(trial, regions, settings, items);
    return "accepted";
  } catch (const std::invalid_argument& error) {
    return error.what();
  }
}

void the_wrapper_throws_the_reason() {
  EXPECT(refusal(gaze_Trial{}, halves) == "the trial has no samples");

  const gaze_Region flat[] = {halves[0], {}};
  EXPECT(refusal(half_missing, flat) == "region 1 needs left < right and top < bottom");

  gaze_Trial in_nanoseconds = half_missing;
  in_nanoseconds.sample_period *= 1000;
  EXPECT(refusal(in_nanoseconds, halves) ==
         "the sample period doesn't fit the times: most samples are under half a period apart");

  gaze_Settings settings = gaze_default_settings();
  settings.noise_factor = NAN;
  EXPECT(refusal(half_missing, halves, settings) == "the setting noise_factor is out of range");

  settings = gaze_default_settings();
  settings.join_distance = INFINITY;
  EXPECT(refusal(half_missing, halves, settings) == "the setting join_distance is out of range");

  settings = gaze_default_settings();
  settings.max_saccade = -1;
  EXPECT(refusal(half_missing, halves, settings) == "the setting max_saccade is out of range");

  settings = gaze_default_settings();
  EXPECT(refusal(half_missing, halves, settings, {0}) ==
         "the list of items must be empty, or have one number for each region");
  EXPECT(refusal(half_missing, halves, settings, {0, INT64_MAX}) == "the list of items skips item 1");
}

void a_trial_with_too_much_wide_is_unusable() {
  MadeUpTracker tracker(60);
  tracker.look_at({500, 540}, 500);
  Analysis strict(tracker.trial(), halves);
  EXPECT(strict.fixations().size() == 1 && strict.fixations()[0].is_wide);
  EXPECT(!strict->is_usable && strict->has_too_much_wide && !strict->has_too_much_missing);

  gaze_Settings settings = gaze_default_settings();
  settings.max_radius = 20;
  Analysis lenient(tracker.trial(), halves, settings);
  EXPECT(lenient->is_usable && !lenient.fixations()[0].is_wide);
}

void a_trial_that_lost_its_looks_gives_every_reason() {
  MadeUpTracker tracker(3);
  tracker.look_at({500, 540}, 50);
  gaze_Settings settings = gaze_default_settings();
  settings.max_saccade = 49'999;
  Analysis analysis(tracker.trial(), halves, settings);
  EXPECT(!analysis->is_usable && analysis->has_no_fixation && analysis->has_too_much_long_saccade);
  EXPECT(!analysis->has_too_much_missing && !analysis->has_too_much_wide);
  EXPECT(analysis->long_saccade_time == 50'000 && analysis.items()[0].is_first_look_doubtful);
}

void every_setting_may_be_0() {
  std::vector<int64_t> times;
  std::vector<double> xs, ys(60, 540);
  for (int i = 0; i < 60; i++) {
    times.push_back(10'000 * i);
    xs.push_back(i < 30 ? 500 : 1000);
  }

  const gaze_Trial trial = {{times.data(), 60}, {xs.data(), 60}, {ys.data(), 60}, 600'000, 10'000, half_missing.screen};
  const gaze_Region columns[] = {{0, 0, 400, 1080}, {400, 0, 800, 1080}, {800, 0, 1200, 1080}, {1200, 0, 1600, 1080}};
  Analysis analysis(trial, columns, gaze_Settings{});
  EXPECT(analysis->is_usable && analysis->long_saccade_time == 20'000);

  auto rows = analysis.fixations();
  EXPECT(rows.size() == 2 && rows[0].start == 0 && rows[1].start == 310'000);
  EXPECT(rows[0].duration == 290'000 && rows[1].duration == 290'000);

  const bool doubts[] = {true, false, true, true};
  EXPECT(std::ranges::equal(analysis.items(), doubts, {}, &gaze_Item::is_first_look_doubtful));
}

void an_item_with_no_visit_has_no_first_look() {
  MadeUpTracker tracker(3);
  tracker.look_at({500, 540}, 300);
  const int64_t right_first[] = {1, 0};
  Analysis analysis(tracker.trial(), halves, gaze_default_settings(), right_first);
  EXPECT(analysis.items().size() == 2);

  const gaze_Item &unseen = analysis.items()[0], &seen = analysis.items()[1];
  EXPECT(!unseen.first_look.is_some && !unseen.first_visit_time.is_some);
  EXPECT(seen.first_look.is_some && seen.first_look.value == 0);
  EXPECT(seen.first_visit_time.is_some && seen.first_visit_time.value == 300'000);
}

void times_may_span_the_whole_range() {
  const int64_t far_apart[] = {INT64_MIN, INT64_MIN + 1, -3, -2};
  gaze_Trial trial = half_missing;
  trial.times = {far_apart, 4};
  trial.end = -1;
  trial.sample_period = 1;
  Analysis analysis(trial, halves);
  EXPECT(analysis->length == INT64_MAX && !analysis->is_usable && analysis.fixations().empty());

  trial.end = 0;
  EXPECT(refusal(trial, halves) == "the trial's length doesn't fit in 64 bits");
}

// Each second has a look at the left, a longer one at the right, and a blink.
MadeUpTracker back_and_forth(int seconds) {
  MadeUpTracker tracker(3);
  for (int i = 0; i < seconds; i++) {
    tracker.look_at({500, 540}, i == 0 ? 340 : 300);
    tracker.look_at({1400, 540}, 500);
    tracker.lose_tracking(120);
  }
  return tracker;
}

// Works the rules out again from the arrays, as C++ sees them.
void check_back_and_forth(const gaze_Trial& trial, const Analysis& analysis, int seconds) {
  EXPECT(analysis->is_usable && analysis->length == seconds * int64_t{1'000'000});
  EXPECT(analysis.labels().size() == trial.times.size);

  auto time_of = [&](gaze_Label label) { return 1000 * std::ranges::count(analysis.labels(), label); };
  const gaze_LabelTimes& totals = analysis->label_times;
  EXPECT(totals.fixation == time_of(gaze_Label_fixation));
  EXPECT(totals.saccade == time_of(gaze_Label_saccade));
  EXPECT(totals.blink == time_of(gaze_Label_blink));
  EXPECT(totals.fixation + totals.saccade + totals.blink == analysis->length);

  int64_t by_half[2] = {};
  for (const gaze_Fixation& row : analysis.fixations()) {
    EXPECT(row.duration >= 60'000 && row.start == trial.times.data[row.first_sample]);
    EXPECT(std::none_of(trial.xs.data + row.first_sample, trial.xs.data + row.end_sample,
                        [](double x) { return std::isnan(x); }));
    EXPECT(row.region.is_some && row.region.value == (row.center.x >= 960));
    by_half[row.region.value] += row.duration;
  }

  EXPECT(std::ranges::equal(analysis.region_times(), by_half) && analysis->looking_times.elsewhere == 0);

  // An edge that's beside a jump is blurred by up to 10 ms.
  EXPECT(std::abs(by_half[0] / seconds - 300'000) <= 20'000);
  EXPECT(std::abs(by_half[1] / seconds - 500'000) <= 10'000);
}

// Analyzes a trial, and prints how long that took.
Analysis timed(const char* title, const gaze_Trial& trial, std::span<const gaze_Region> regions,
               const gaze_Settings& settings = gaze_default_settings()) {
  // An Analysis can't be moved, so the time is printed as this function returns it.
  struct Stopwatch {
    const char* title;
    std::chrono::steady_clock::time_point start = std::chrono::steady_clock::now();

    ~Stopwatch() {
      std::chrono::duration<double> taken = std::chrono::steady_clock::now() - start;
      std::printf("%s took %.2f s.\n", title, taken.count());
    }
  } stopwatch{title};

  return Analysis(trial, regions, settings);
}

void an_hour_at_1000_hz_is_one_trial() {
  MadeUpTracker tracker = back_and_forth(3600);
  Analysis analysis = timed("An hour at 1000 Hz", tracker.trial(), halves);
  check_back_and_forth(tracker.trial(), analysis, 3600);
}

// Each second, the eye darts away and comes straight back.
void an_hour_may_join_into_one_fixation() {
  MadeUpTracker tracker(3);
  tracker.look_at({500, 540}, 1000);
  for (int i = 1; i < 3600; i++) {
    tracker.look_at({600, 540}, 0);
    tracker.look_at({500, 540}, 920);
  }

  gaze_Settings settings = gaze_default_settings();
  Analysis apart(tracker.trial(), halves, settings);
  EXPECT(apart.fixations().size() == 3600);

  settings.join_time = 100'000;
  Analysis joined = timed("An hour that joins into one fixation", tracker.trial(), halves, settings);

  EXPECT(joined.fixations().size() == 1 && joined.region_times()[0] == 3'600'000'000);
  EXPECT(joined->is_usable && joined->noise.threshold == apart->noise.threshold);
}

// The regions are a grid of 100 by 100.
void an_hour_may_have_10000_regions() {
  auto corner = [](int i) { return gaze_Point{19.0 * (i % 100), 10.0 * (i / 100)}; };
  std::vector<gaze_Region> grid;
  for (int i = 0; i < 10'000; i++) {
    gaze_Point at = corner(i);
    grid.push_back({.left = at.x, .top = at.y, .right = at.x + 19, .bottom = at.y + 10});
  }

  // Each look is at a new region, far from the one before it.
  const int looks = 9000;
  auto region_of = [](int64_t look) { return look * 3037 % 10'000; };
  MadeUpTracker tracker(1);
  for (int i = 0; i < looks; i++) {
    gaze_Point at = corner(region_of(i));
    tracker.look_at({at.x + 9, at.y + 5}, i == 0 ? 400 : 360);
  }

  Analysis analysis = timed("An hour with 10,000 regions", tracker.trial(), grid);

  EXPECT(analysis->length == 3'600'000'000 && analysis.visits().size() == looks);
  for (int i = 0; i < looks; i++) {
    const gaze_Visit& visit = analysis.visits()[i];
    EXPECT(visit.place.is_some && visit.place.value == region_of(i));
    EXPECT(analysis.items()[region_of(i)].first_look.value == visit.start);
  }

  EXPECT(std::ranges::equal(analysis.items(), analysis.region_times(), {}, &gaze_Item::looking_time));
  EXPECT(analysis.moves().size() == looks - 1);
  EXPECT(std::ranges::is_sorted(analysis.moves(), {}, [](const gaze_Move& move) { return move.from.value; }));
  for (const gaze_Move& move : analysis.moves()) {
    EXPECT(move.count == 1 && move.to.value == (move.from.value + region_of(1)) % 10'000);
  }
}

void several_threads_may_analyze_one_trial() {
  MadeUpTracker tracker = back_and_forth(60);
  Analysis alone(tracker.trial(), halves);
  std::vector<std::jthread> threads;
  for (int i = 0; i < 4; i++) {
    threads.emplace_back([&] {
      Analysis analysis(tracker.trial(), halves);
      check_back_and_forth(tracker.trial(), analysis, 60);
      EXPECT(std::ranges::equal(analysis.labels(), alone.labels()));
    });
  }
}

// A copy would free the same result twice.
static_assert(!std::is_copy_constructible_v<Analysis> && !std::is_copy_assignable_v<Analysis>);

// Whatever points into an object may be taken from a named one, and never from a temporary.
template <class Owner, class Use>
constexpr bool takes_only_named(Use) {
  return std::is_invocable_v<Use, Owner&> && std::is_invocable_v<Use, const Owner&> &&
         !std::is_invocable_v<Use, Owner> && !std::is_invocable_v<Use, const Owner>;
}

#define ONLY_NAMED_LENDS(Owner, access) \
  static_assert(takes_only_named<Owner>([]<class T>(T&&) -> decltype(void(std::declval<T>() access)) {}))

ONLY_NAMED_LENDS(Analysis, .labels());
ONLY_NAMED_LENDS(Analysis, .fixations());
ONLY_NAMED_LENDS(Analysis, .region_times());
ONLY_NAMED_LENDS(Analysis, .visits());
ONLY_NAMED_LENDS(Analysis, .items());
ONLY_NAMED_LENDS(Analysis, .moves());
ONLY_NAMED_LENDS(Analysis, ->labels);
ONLY_NAMED_LENDS(Analysis, ->fixations);
ONLY_NAMED_LENDS(Analysis, ->looking_times.by_region);
ONLY_NAMED_LENDS(Analysis, ->visits);
ONLY_NAMED_LENDS(Analysis, ->items);
ONLY_NAMED_LENDS(Analysis, ->moves);
ONLY_NAMED_LENDS(MadeUpTracker, .trial());

void a_temporary_gives_its_plain_values() {
  EXPECT(!Analysis(half_missing, halves)->is_usable);
  EXPECT(Analysis(half_missing, halves)->missing_time == 20'000);
}

// This is a template so that it can ask whether the loop over a temporary compiles.
template <class Owner = Analysis>
void a_loop_over_the_region_times_never_sees_garbage() {
  const int64_t times[] = {0, 20'000, 40'000, 60'000, 80'000};
  const double xs[] = {500, 501, 499, 500, 502}, ys[] = {300, 299, 301, 300, 300};
  const gaze_Trial trial = {{times, 5}, {xs, 5}, {ys, 5}, 100'000, 20'000, half_missing.screen};
  const gaze_Region regions[] = {{.left = 400, .top = 200, .right = 800, .bottom = 400}};

  Owner named(trial, regions);
  EXPECT(named.region_times().size() == 1);
  for (auto time : named.region_times()) EXPECT(time == 100'000);
  if constexpr (requires { Owner(trial, regions).region_times(); }) {
    for (auto time : Owner(trial, regions).region_times()) EXPECT(time == 100'000);
  }
}

void the_wrapper_frees_its_result() {
  MadeUpTracker tracker = back_and_forth(2);
  {
    Analysis analysis(tracker.trial(), halves);
    EXPECT(live_blocks > 0);
  }
  EXPECT(live_blocks == 0);
}

void the_wrapper_frees_the_reason_for_a_refusal() {
  const gaze_Region flat[] = {{}};
  EXPECT(refusal(half_missing, flat) != "accepted");
  EXPECT(live_blocks == 0);
}

}  // namespace

int main() {
  gaze_use_allocator(&counting_allocator);
  the_wrapper_frees_its_result();
  the_wrapper_frees_the_reason_for_a_refusal();
  a_loop_over_the_region_times_never_sees_garbage();
  a_temporary_gives_its_plain_values();
  the_defaults_are_those_in_the_readme();
  a_trial_with_too_much_missing_is_unusable();
  a_trial_with_too_much_wide_is_unusable();
  a_trial_that_lost_its_looks_gives_every_reason();
  a_bad_trial_is_refused_with_its_reason();
  the_wrapper_throws_the_reason();
  every_setting_may_be_0();
  an_item_with_no_visit_has_no_first_look();
  times_may_span_the_whole_range();
  an_hour_at_1000_hz_is_one_trial();
  an_hour_may_join_into_one_fixation();
  an_hour_may_have_10000_regions();
  several_threads_may_analyze_one_trial();
  EXPECT(live_blocks == 0);
  std::puts("The C++ tests passed.");
}
