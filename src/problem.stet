// Why a call was refused. A number is that of the sample, region or item at fault, counted from 0.
pub type Problem =
  | no_samples
  | sizes_differ
  | time_not_increasing(Size)
  | ends_too_early
  | too_long
  | bad_sample_period
  | bad_screen
  | bad_region(Size)
  | bad_setting(Setting)
  | period_does_not_fit
  | items_wrong_size
  | item_negative(Size)
  | item_skipped(Size)

pub type Setting =
  | min_fixation
  | max_gap
  | max_missing_percent
  | speed_window
  | noise_factor
  | min_threshold
  | max_radius
  | max_pause
  | join_time
  | join_distance
  | max_saccade

Problem is Shown {
  fn text(self) -> Text {
    match self {
      :no_samples => "the trial has no samples"
      :sizes_differ => "times, xs and ys differ in size"
      :time_not_increasing(index) => "sample {index} isn't later than the one before it"
      :ends_too_early => "the trial must end after its last sample's time"
      :too_long => "the trial's length doesn't fit in 64 bits"
      :bad_sample_period => "the sample period must be positive"
      :bad_screen => "the screen needs positive pixel counts, and lengths from 1 mm to 1 km"
      :bad_region(index) => "region {index} needs left < right and top < bottom"
      :bad_setting(setting) => "the setting {setting.name} is out of range"
      :period_does_not_fit =>
        "the sample period doesn't fit the times: most samples are under half a period apart"
      :items_wrong_size => "the list of items must be empty, or have one number for each region"
      :item_negative(region) => "the list of items has a negative number for region {region}"
      :item_skipped(item) => "the list of items skips item {item}"
    }
  }
}
