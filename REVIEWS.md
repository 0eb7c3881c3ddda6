# Reviews

## 2027-01-07, of 02e4cc4

I called the built library from C++. The cases below have README.md's screen, the four columns of
TICKET.md as regions, the default settings, 100 Hz and a y of 540, unless they say otherwise. Times are
in ms, and "lost" is a NaN sample.

### Bugs

**1. Strays in different directions let a fixation bridge a long loss, and joining makes it commoner.**

- *With joining.* 30 samples at x = 500, 7 lost, one each at (800, 540), (500, 840) and (200, 540),
  3 lost, and 30 at 500, with a `join_time` of 100.
  - Right: two fixations. 100 ms is missing, over `max_gap`, with only strays of over 7 degrees to
    break it up. NOTES.md's rule 4 forbids bridging that, and so does README.md's "A long loss of
    tracking is never joined over". With all three strays at (800, 540), there are two of 290.
  - Got: one fixation of 730, not wide, in a usable trial. At a `join_time` of 0 there are two, of 380
    and 340, which already hold both losses and two of the strays.
- *With the defaults.* The same, with a fourth stray at (500, 240) and then 4 lost.
  - Right: two fixations, by rule 4, as 110 ms is missing. With all four strays at (800, 540), there
    are two of 290.
  - Got: one fixation of 750, not wide, in a usable trial.
- *It has no limit.* 300 samples at 500, twelve times 4 lost and those four strays, 4 lost, and 300 at
  500 give one fixation of 7,000, not wide and usable. For a whole second of it, 520 ms is missing and
  no position is within 7 degrees of its center.

Dropped samples give the same answers as NaN. Random strays do it too, though seldom. I drew over 75 ms
of losses at 60 Hz, broken by runs of 1 to 5 strays that scattered by 60 px and were at least 45 px from
the look. With 3 px of noise, one fixation spanned it all in 1 of 34,144 trials without joining, and in
81 with it. With 8 px, that was 178 and 1,318 of 34,173. I saw none at 1000 Hz.

**2. README.md's "Jumps of ten times the noise's standard deviation are nearly always found" is false
for a quiet or slow tracker.** This is minor, since the jumps are about half a degree or less.

- Input: half a second at x = 960 and half a second ten deviations to the right, with normal noise on
  both axes, 300 trials each.
- Right, by that sentence: two fixations nearly every time.
- Got: two in under 1% of the trials with 2 px of noise at 30 Hz, 1 px at 60 Hz, or 0.5 px at 120, 500
  or 1000 Hz. With 5 px, it was 98% or more at every rate.

### Known gaps that could hurt, for the owner to decide

README.md or NOTES.md names each of these. Every trial here came out usable, with nothing wide.

- **Flicker counts as looking.** At 1000 Hz, put 26 times (74 lost, 1 position, 1 lost, 1 position)
  between two looks of 4 s at one point. Those 2 s are 97% missing, and the whole trial is one fixation
  of 10,002. Yet 74 lost, 3 positions and 74 lost is a blink, though less of it is missing.
- **A slow move to another item is lost.** At 1000 Hz, 3 s at x = 700, a steady glide of 400 ms to 840
  and 500 ms there are one fixation of 3,900 at 700. Item 2 gets no time, and isn't doubtful.
- **A trial with no fixation is usable.** Ten looks of 50 ms give none. So does a trial whose times and
  period are both in ms by mistake. Either adds looking times of 0 to an average.
- **Joining swallows a glance.** Seven samples at x = 1000 inside a look at 500 count for item 1, as
  the ticket asks. Item 2 has no first look, and isn't doubtful.
- **A look can hide in a pause.** A loss of 450 ms casts no doubt on any first look, though a typical
  fixation fits in it.
- **A code of (0, 0) for a loss is a look.** 50 such samples give item 0 a fixation of 480.
- **A period that's twice the true one hides losses.** Two samples sent and two dropped, over and over,
  is half missing and unusable. With a period of 20 ms, nothing is missing.
- **A blink of 80 ms keeps close fixations apart** at a `join_time` of 100, though the ticket's words
  would join them. That's the open question in NOTES.md. Keeping them apart agrees with SPEC.md.

### What held

- 2,400 trials of 15 known looks, from 60 to 2000 Hz, with blinks, whole-pixel noise and two strays in
  each look. With joining, every visit was found in its place. Moving the clock to either end of 64 bits
  changed no label.
- 300,000 tiny trials with infinities, NaN, edge positions and extreme settings gave no crash.
- An hour at 1000 Hz took 0.5 to 1.2 s, whether it was all ties, sorted, half lost, or 900,000 fixations
  joined into one. With 36,000 fixations and 100,000 regions it took 4 s.

## 2027-01-07, of 11cf99a

A second review of the same code, looking where the first didn't, with its conventions. I called a
release build from C++. "Dropped" samples aren't sent at all, so the times skip them.

### Bugs

**1. One stray position can become a whole fixation, on an item that was never looked at.**

- Input: 30 samples at x = 500, 1 at 1000, the stray at 1400, 5 dropped, 1 at 1000, 1 dropped, 1 at
  1000 and 30 at 500. A `join_time` of 0 and of 100 give the same answer.
- Right: item 3 has no looking time, first look or move. Only one sample was ever there, and both of
  its neighbors are at 1000, 10 degrees away. README.md says that a median of three removes strays, and
  none of NOTES.md's exceptions fits, as there's no blink. With the stray at 1000 too, item 2 gets the 60.
- Got: a fixation of 60 at x = 1400, not wide, in a usable trial. Item 3 has a first look of 310 that
  isn't doubtful, and there are moves from item 1 to 3 and back. Item 2 has nothing.
- With NaN for the dropped samples, item 3 gets 70 at x = 1200, where no sample was. That one is wide.
- It happens at 1000 Hz too: 300 at 500, 10 at 1000, the stray, 59 dropped, 1 at 1000, 1 dropped, 10 at
  1000 and 300 at 500.

It's rare by chance. I drew trials of 20 looks, with about two drops of up to 70 ms a second, half of
them just after a stray. It came up 12 times in 60,000 trials at 30 Hz, once at 60 Hz, and never at 120.

**2. Times stamped in batches are accepted if only some of them are, and then cut looks in two.** This
is minor, since joining mends the cuts, and README.md also gives the exact rule for a refusal.

- Input: 31 samples at x = 500 and 29 at 501. Samples 30 and 31, counted from 0, arrive with sample 32,
  and are stamped 319.98 and 319.99 in place of 300 and 310.
- Right: a refusal, by README.md's "Times that were stamped as batches of three or more arrived don't
  fit the period, and are refused". Or else one fixation of 600, as with the true times.
- Got: fixations of 320 and 280, with a saccade of 0.01 for that one pixel, in a usable trial. It has
  20 missing, though no sample was lost.
- With 2 px of noise and one batch in each of ten looks, there were 20 fixations. That took batches of 3
  at 60 or 120 Hz, 8 at 250 Hz or 17 at 1000 Hz, as a short stall in the caller would make.

**More on the first review's bug 1.** Strays along one axis can do it too, and dropped samples can
differ from NaN. At 60 Hz with a `join_time` of 100, take 30 samples at x = 500, 2 at 200, 1 at 800,
3 dropped, 1 at 200, 1 dropped, 1 at 200, 1 dropped and 30 at 500. That's one fixation of 1,167, not
wide, over 83 ms of loss. With NaN it's three. I tried every mix of short losses and up to five strays
at 30 and 60 Hz, and four at 100 Hz. Strays on just one side of the look never did it.

### Gaps that could hurt, for the owner to decide

These follow the documented rules. Every trial here came out usable, with nothing wide.

- **An item where the tracker is noisier loses its looking time.** This is the likeliest of all these
  findings to bias a study, and README.md doesn't say that the noise has to be even. I drew 300 trials of
  20 looks of 300 ms at 1000 Hz, with a `join_time` of 100. The noise was 3 px, but 12 px (0.3 degrees)
  in the four looks at item 3.
  - Item 3 averaged 13 ms of its 1,200. In 247 trials it had no first look, and that was never doubtful.
  - With 3 px everywhere it got 1,130, and so it did with 12 px everywhere.
  - With 9 px on item 3, it got about a third of what it should at 1000 Hz, and two thirds at 500 Hz.
  - A noisy spell does the same. A last look of 2 s at 12 px was nearly all labeled saccade.
- **A slow tracker loses looks that are well over `min_fixation`.** The shortest look that's found
  between two jumps is 133 ms at 30 Hz, 100 at 60 Hz, and about 80 from 120 to 1000 Hz. At 60 Hz, five
  samples at x = 1000 inside a look at 500 leave item 2 with no first look, and no doubt. At 30 Hz every
  look loses 33 ms at each jump, where README.md suggests 10. Only gaze.h says that `speed_window` is
  at least two periods.
- **Looking away isn't missing data.** 1 s at x = 500 and 4 s off the screen at 2500 has nothing
  missing. The time does show as elsewhere.
- **Positions given as fractions of the screen are accepted.** Ten looks at x = 0.3 and 0.7 become one
  fixation in the top left corner, and item 0 gets the whole trial.

### What held

- On 50,000 random trials, a `join_time` of 0 gave the same labels, fixations, visits and threshold as
  the build from before the ticket (d13fd18).
- On those trials, no label changed when I mirrored the screen, swapped its axes, made its pixels
  oblong, or sent -32768 in x alone for a loss. Nor did the caller's rounding mode or floating-point
  traps change an answer. Angles on 20,000 random screens agreed with a separate formula to 14 digits.
- From 30 to 1000 Hz, noise that was white, correlated or on one axis added at most 2 fixations to
  1,000 looks. Heavy-tailed noise added up to 45.
- Under 5,837 memory limits, `gaze_TRY` gave the right answer or `gaze_OUT_OF_MEMORY`, and leaked nothing.
- The library worked in a plugin that was loaded and unloaded, on threads with 96 KB of stack, and
  valgrind found nothing. Each bad setting is refused by its own name.
