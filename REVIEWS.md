# Reviews

## 2027-01-07, of 02e4cc4

I called the built library from C++. The cases below have README.md's screen, the four columns of
TICKET.md as regions, the default settings, 100 Hz and a y of 540, unless they say otherwise. Times are
in ms, and "lost" is a NaN sample.

### Bugs

**1. Strays in different directions let a fixation bridge a long loss, and joining makes it commoner.**

- *With joining.* 30 samples at x = 500, 7 lost, one each at (800, 540), (500, 840) and (200, 540),
  3 lost, and 30 at 500, with a `join_time` of 100.
  - Right: two fixations. 100 ms is missing, over `max_gap`, with only strays of over 7 degrees to
    break it up. NOTES.md's rule 4 forbids bridging that, and so does README.md's "A long loss of
    tracking is never joined over". With all three strays at (800, 540), there are two of 290.
  - Got: one fixation of 730, not wide, in a usable trial. At a `join_time` of 0 there are two, of 380
    and 340, which already hold both losses and two of the strays.
- *With the defaults.* The same, with a fourth stray at (500, 240) and then 4 lost.
  - Right: two fixations, by rule 4, as 110 ms is missing. With all four strays at (800, 540), there
    are two of 290.
  - Got: one fixation of 750, not wide, in a usable trial.
- *It has no limit.* 300 samples at 500, twelve times 4 lost and those four strays, 4 lost, and 300 at
  500 give one fixation of 7,000, not wide and usable. For a whole second of it, 520 ms is missing and
  no position is within 7 degrees of its center.

Dropped samples give the same answers as NaN. Random strays do it too, though seldom. I drew over 75 ms
of losses at 60 Hz, broken by runs of 1 to 5 strays that scattered by 60 px and were at least 45 px from
the look. With 3 px of noise, one fixation spanned it all in 1 of 34,144 trials without joining, and in
81 with it. With 8 px, that was 178 and 1,318 of 34,173. I saw none at 1000 Hz.

**2. README.md's "Jumps of ten times the noise's standard deviation are nearly always found" is false
for a quiet or slow tracker.** This is minor, since the jumps are about half a degree or less.

- Input: half a second at x = 960 and half a second ten deviations to the right, with normal noise on
  both axes, 300 trials each.
- Right, by that sentence: two fixations nearly every time.
- Got: two in under 1% of the trials with 2 px of noise at 30 Hz, 1 px at 60 Hz, or 0.5 px at 120, 500
  or 1000 Hz. With 5 px, it was 98% or more at every rate.

### Known gaps that could hurt, for the owner to decide

README.md or NOTES.md names each of these. Every trial here came out usable, with nothing wide.

- **Flicker counts as looking.** At 1000 Hz, put 26 times (74 lost, 1 position, 1 lost, 1 position)
  between two looks of 4 s at one point. Those 2 s are 97% missing, and the whole trial is one fixation
  of 10,002. Yet 74 lost, 3 positions and 74 lost is a blink, though less of it is missing.
- **A slow move to another item is lost.** At 1000 Hz, 3 s at x = 700, a steady glide of 400 ms to 840
  and 500 ms there are one fixation of 3,900 at 700. Item 2 gets no time, and isn't doubtful.
- **A trial with no fixation is usable.** Ten looks of 50 ms give none. So does a trial whose times and
  period are both in ms by mistake. Either adds looking times of 0 to an average.
- **Joining swallows a glance.** Seven samples at x = 1000 inside a look at 500 count for item 1, as
  the ticket asks. Item 2 has no first look, and isn't doubtful.
- **A look can hide in a pause.** A loss of 450 ms casts no doubt on any first look, though a typical
  fixation fits in it.
- **A code of (0, 0) for a loss is a look.** 50 such samples give item 0 a fixation of 480.
- **A period that's twice the true one hides losses.** Two samples sent and two dropped, over and over,
  is half missing and unusable. With a period of 20 ms, nothing is missing.
- **A blink of 80 ms keeps close fixations apart** at a `join_time` of 100, though the ticket's words
  would join them. That's the open question in NOTES.md. Keeping them apart agrees with SPEC.md.

### What held

- 2,400 trials of 15 known looks, from 60 to 2000 Hz, with blinks, whole-pixel noise and two strays in
  each look. With joining, every visit was found in its place. Moving the clock to either end of 64 bits
  changed no label.
- 300,000 tiny trials with infinities, NaN, edge positions and extreme settings gave no crash.
- An hour at 1000 Hz took 0.5 to 1.2 s, whether it was all ties, sorted, half lost, or 900,000 fixations
  joined into one. With 36,000 fixations and 100,000 regions it took 4 s.
