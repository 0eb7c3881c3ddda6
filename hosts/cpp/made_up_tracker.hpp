// Stands in for the lab's tracker, by recording a scripted eye at 1000 Hz.
#pragma once
#include <cmath>
#include <numbers>
#include <random>
#include <vector>

#include "gaze.h"

class MadeUpTracker {
 public:
  explicit MadeUpTracker(double noise_px) : noise_px_(noise_px) {}

  // Jumps to a point in 40 ms, unless it's the first, and then rests there.
  void look_at(gaze_Point target, int ms) {
    if (!times_.empty()) glide(target, 40);
    eye_ = target;
    glide(target, ms);
  }

  void set_noise(double noise_px) { noise_px_ = noise_px; }

  void lose_tracking(int ms) {
    for (int i = 0; i < ms; i++) record(NAN, NAN);
  }

  // The result points into this tracker, and is valid until it records again.
  gaze_Trial trial() const& {
    return {
        .times = {times_.data(), times_.size()},
        .xs = {xs_.data(), xs_.size()},
        .ys = {ys_.data(), ys_.size()},
        .end = now_,
        .sample_period = period,
        .screen = {.width_px = 1920, .height_px = 1080, .width_mm = 528, .height_mm = 297, .distance_mm = 600},
    };
  }

  void trial() const&& = delete;

 private:
  static constexpr int64_t period = 1000;

  void glide(gaze_Point to, int ms) {
    for (int i = 0; i < ms; i++) {
      double done = (1 - std::cos(std::numbers::pi * i / ms)) / 2;

      // Box and Muller's method, since std::normal_distribution differs between C++ libraries.
      double radius = noise_px_ * std::sqrt(-2 * std::log(uniform()));
      double angle = 2 * std::numbers::pi * uniform();
      record(std::lerp(eye_.x, to.x, done) + radius * std::cos(angle),
             std::lerp(eye_.y, to.y, done) + radius * std::sin(angle));
    }
  }

  double uniform() { return (random_() + 0.5) / 0x1p32; }

  void record(double x, double y) {
    times_.push_back(now_);
    xs_.push_back(x);
    ys_.push_back(y);
    now_ += period;
  }

  double noise_px_;
  std::mt19937 random_;
  gaze_Point eye_ = {};
  int64_t now_ = 0;
  std::vector<int64_t> times_;
  std::vector<double> xs_, ys_;
};
