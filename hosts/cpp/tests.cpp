// Checks that trials, results and refusals cross between C++ and the library intact.
#include <cmath>
#include <cstdio>
#include <cstdlib>
#include <string>
#include <vector>

#include "gaze.h"

#define EXPECT(condition)                                            \
  do {                                                               \
    if (!(condition)) {                                              \
      std::printf("%s:%d: failed: %s\n", __FILE__, __LINE__, #condition); \
      std::exit(1);                                                  \
    }                                                                \
  } while (false)

namespace {

const int64_t times[] = {0, 10'000, 20'000, 30'000};
const double xs[] = {100, NAN, NAN, 100};
const double ys[] = {200, NAN, NAN, 200};

const gaze_Trial half_missing = {
    .times = {times, 4},
    .xs = {xs, 4},
    .ys = {ys, 4},
    .end = 40'000,
    .sample_period = 10'000,
    .screen = {.width_px = 1920, .height_px = 1080, .width_mm = 528, .height_mm = 297, .distance_mm = 600},
};

void a_trial_with_too_much_missing_is_unusable() {
  gaze_Settings settings = gaze_default_settings();
  gaze_AnalysisOrProblem result = gaze_analyze(&half_missing, {}, &settings);
  EXPECT(result.kind == gaze_AnalysisOrProblem_ok);
  EXPECT(!result.ok.is_usable && result.ok.length == 40'000 && result.ok.missing_time == 20'000);
  gaze_drop_Analysis(&result.ok);
}

void a_bad_trial_is_refused_with_its_reason() {
  gaze_Trial trial = half_missing;
  trial.xs.size = 3;
  gaze_Settings settings = gaze_default_settings();
  gaze_AnalysisOrProblem result = gaze_analyze(&trial, {}, &settings);
  EXPECT(result.kind == gaze_AnalysisOrProblem_failed);
  EXPECT(result.failed.kind == gaze_Problem_sizes_differ);

  gaze_Text reason = gaze_explain(&result.failed);
  EXPECT(std::string(reason.data, reason.size) == "times, xs and ys differ in size");
  gaze_drop_Text(&reason);
}

}  // namespace

int main() {
  a_trial_with_too_much_missing_is_unusable();
  a_bad_trial_is_refused_with_its_reason();
  std::puts("The C++ tests passed.");
}
