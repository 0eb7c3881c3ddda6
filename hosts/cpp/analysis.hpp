// Owns the result of gaze_analyze, so that C++ needn't free it by hand.
#pragma once
#include <span>
#include <stdexcept>
#include <string>

#include "gaze.h"

class Analysis {
  // What -> shows of a temporary, whose arrays could be freed before they were read.
  class WithoutArrays : public gaze_Analysis {
    friend class Analysis;
    using gaze_Analysis::fixations;
    using gaze_Analysis::items;
    using gaze_Analysis::labels;
    using gaze_Analysis::looking_times;
    using gaze_Analysis::moves;
    using gaze_Analysis::visits;
  };

 public:
  // Throws std::invalid_argument, with the library's reason, if the input is refused.
  // `items` has the item of each region. If it's empty, each region is its own item.
  Analysis(const gaze_Trial& trial, std::span<const gaze_Region> regions,
           const gaze_Settings& settings = gaze_default_settings(), std::span<const int64_t> items = {}) {
    gaze_AnalysisOrProblem result =
        gaze_analyze_with_items(&trial, {regions.data(), regions.size()}, &settings, {items.data(), items.size()});
    if (result.kind == gaze_AnalysisOrProblem_failed) throw std::invalid_argument(explain(result.failed));
    value_ = {result.ok};
  }

  ~Analysis() { gaze_drop_Analysis(&value_); }
  Analysis(const Analysis&) = delete;
  Analysis& operator=(const Analysis&) = delete;

  const gaze_Analysis* operator->() const& { return &value_; }
  const WithoutArrays* operator->() const&& { return &value_; }

  // These are valid for as long as this object is.
  std::span<const gaze_Label> labels() const& { return {value_.labels.data, value_.labels.size}; }
  std::span<const gaze_Fixation> fixations() const& { return {value_.fixations.data, value_.fixations.size}; }
  std::span<const int64_t> region_times() const& {
    return {value_.looking_times.by_region.data, value_.looking_times.by_region.size};
  }
  std::span<const gaze_Visit> visits() const& { return {value_.visits.data, value_.visits.size}; }
  std::span<const gaze_Item> items() const& { return {value_.items.data, value_.items.size}; }
  std::span<const gaze_Move> moves() const& { return {value_.moves.data, value_.moves.size}; }

  // A temporary is destroyed before a loop over these begins. Give the Analysis a name first.
  void labels() const&& = delete;
  void fixations() const&& = delete;
  void region_times() const&& = delete;
  void visits() const&& = delete;
  void items() const&& = delete;
  void moves() const&& = delete;

 private:
  static std::string explain(const gaze_Problem& problem) {
    gaze_Text text = gaze_explain(&problem);
    std::string reason(text.data, text.size);
    gaze_drop_Text(&text);
    return reason;
  }

  WithoutArrays value_;
};
