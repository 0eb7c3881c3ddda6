// A small experiment program. It records some made-up readers of a menu, and reports on each.
#include <cinttypes>
#include <cstdio>

#include "analysis.hpp"
#include "made_up_tracker.hpp"

namespace {

const char* const names[] = {"soup", "fish name", "fish price", "cake", "tea"};
const gaze_Region menu[] = {
    {.left = 560, .top = 150, .right = 1360, .bottom = 400},
    {.left = 560, .top = 400, .right = 1100, .bottom = 700},
    {.left = 1100, .top = 400, .right = 1360, .bottom = 700},
    {.left = 560, .top = 700, .right = 1360, .bottom = 950},
    {.left = 560, .top = 950, .right = 1360, .bottom = 1050},
};

const char* const dishes[] = {"soup", "fish", "cake", "tea"};
const int64_t dish_of_region[] = {0, 1, 1, 2, 3};

double ms(int64_t microseconds) { return microseconds / 1000.0; }

const char* name_of(gaze_IntOrNone place) { return place.is_some ? dishes[place.value] : "elsewhere"; }

void report_dishes(const Analysis& analysis) {
  std::puts("\n  item  looking  fixations  visits  returns  first look  first visit");
  for (size_t i = 0; i < analysis.items().size(); i++) {
    const gaze_Item& item = analysis.items()[i];
    std::printf("  %-4s  %7.0f  %9" PRId64 "  %6" PRId64 "  %7" PRId64, dishes[i], ms(item.looking_time),
                item.fixation_count, item.visit_count, item.return_count);
    if (item.first_look.is_some) {
      std::printf("  %10.0f  %11.0f", ms(item.first_look.value), ms(item.first_visit_time.value));
    } else {
      std::printf("  %10s  %11s", "-", "-");
    }
    std::puts(item.is_first_look_doubtful ? "  doubtful" : "");
  }

  std::puts("\n  moves  from       to");
  for (const gaze_Move& move : analysis.moves()) {
    std::printf("  %5" PRId64 "  %-9s  %s\n", move.count, name_of(move.from), name_of(move.to));
  }
}

void report(const char* title, const gaze_Trial& trial) {
  Analysis analysis(trial, menu, gaze_default_settings(), dish_of_region);
  std::printf("%s: %.0f ms, with %.0f ms missing\n", title, ms(analysis->length), ms(analysis->missing_time));
  if (!analysis->is_usable) {
    if (analysis->has_too_much_missing) std::puts("  unusable: too much missing");
    if (analysis->has_too_much_wide) std::puts("  unusable: too much wide");
    if (analysis->has_too_much_long_saccade) {
      std::printf("  unusable: %.0f ms in long saccades\n", ms(analysis->long_saccade_time));
    }
    if (analysis->has_no_fixation) std::puts("  unusable: no fixation");
    return;
  }

  const gaze_LabelTimes& times = analysis->label_times;
  std::printf("  threshold %.1f deg/s\n", analysis->noise.threshold);
  std::printf("  fixations %.0f ms, saccades %.0f ms, blinks %.0f ms\n", ms(times.fixation),
              ms(times.saccade), ms(times.blink));

  std::puts("\n  start  duration      x      y  region");
  for (const gaze_Fixation& row : analysis.fixations()) {
    std::printf("  %5.0f  %8.0f  %5.0f  %5.0f  %s\n", ms(row.start), ms(row.duration), row.center.x,
                row.center.y, row.region.is_some ? names[row.region.value] : "-");
  }

  std::puts("");
  for (size_t i = 0; i < std::size(menu); i++) {
    std::printf("  %-10s  %4.0f ms\n", names[i], ms(analysis.region_times()[i]));
  }
  std::printf("  elsewhere   %4.0f ms\n", ms(analysis->looking_times.elsewhere));
  report_dishes(analysis);
}

}  // namespace

int main() {
  MadeUpTracker attentive(3);
  attentive.look_at({700, 250}, 300);
  attentive.look_at({750, 500}, 250);
  attentive.lose_tracking(30);  // Short enough to bridge.
  attentive.look_at({750, 500}, 150);
  attentive.look_at({1200, 520}, 350);
  attentive.lose_tracking(150);  // A blink.
  attentive.look_at({800, 820}, 280);
  attentive.look_at({1700, 100}, 200);
  attentive.look_at({1200, 520}, 240);  // Back to the price of the fish.
  report("Trial 1", attentive.trial());
  std::puts("");

  MadeUpTracker distracted(3);
  distracted.look_at({700, 250}, 400);
  distracted.lose_tracking(900);
  distracted.look_at({750, 500}, 300);
  report("Trial 2", distracted.trial());
  std::puts("");

  MadeUpTracker noisy(40);  // Enough noise to hide the jump.
  noisy.look_at({700, 350}, 400);
  noisy.look_at({700, 450}, 400);
  report("Trial 3", noisy.trial());
  std::puts("");

  MadeUpTracker restless(3);  // No look is long enough.
  restless.look_at({700, 250}, 40);
  restless.look_at({750, 500}, 40);
  report("Trial 4", restless.trial());
  std::puts("");

  MadeUpTracker uneven(3);
  uneven.look_at({700, 250}, 900);
  uneven.look_at({750, 500}, 900);
  uneven.set_noise(15);  // The tracker is worse near the bottom of the screen.
  uneven.look_at({800, 1000}, 300);
  report("Trial 5", uneven.trial());
}
