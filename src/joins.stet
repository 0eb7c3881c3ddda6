// Joins the parts of a look that stray samples or a spell of noise cut in two.
import ./fixations { Fixation, list_fixations }
import ./labels { Label }
import ./recording { Recording }
import ./settings { Settings }

// Labels the samples between each two close fixations as fixation.
pub fn join_fixations(recording: Recording, labels: [Label], settings: Settings) -> List<Label> {
  require labels.size == recording.size()

  // Nothing would be joined, and finding the centers takes time.
  if settings.join_time == 0 { return labels }

  // Each pair is judged by the centers that it had before any joining.
  parts = list_fixations(recording, labels, [])
  var joined = copy labels
  for k in 1..parts.size {
    (a, b) = (parts[k - 1], parts[k])
    (first, end) = (a.end_sample, b.first_sample)

    // No fixation may bridge a long loss, however close its two sides are.
    if are_close(recording, a, b, settings)
        and not labels[first..end].has(:blink)
        and not do_strays_hide_long_loss(recording, a, b, settings) {
      joined[first..end].fill(:fixation)
    }
  }

  joined
}

fn are_close(recording: Recording, a: Fixation, b: Fixation, settings: Settings) -> Bool {
  require a.end_sample <= b.first_sample <= recording.size()

  recording.duration(a.end_sample, b.first_sample) <= settings.join_time
    and recording.trial.screen.degrees_between(a.center, b.center) <= settings.join_distance
}

// Short losses with strays between them are a saccade, however much they add up to. Here a stray is
// a position that's further than `join_distance` from both parts.
fn do_strays_hide_long_loss(
  recording: Recording,
  a: Fixation,
  b: Fixation,
  settings: Settings,
) -> Bool {
  require a.end_sample <= b.first_sample <= recording.size()

  screen = recording.trial.screen
  var missing = 0
  for i in a.end_sample..b.first_sample {
    if recording.position(i) is some(point)
        and (screen.degrees_between(a.center, point) <= settings.join_distance
          or screen.degrees_between(b.center, point) <= settings.join_distance) {
      missing = 0
    }

    missing += recording.missing_in(i)
    if missing > settings.max_gap { return true }
  }

  false
}
