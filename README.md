# gaze

A library for C++ that labels eye tracker samples as fixations, jumps or blinks, and totals looking
time by screen region. SPEC.md has the brief, and NOTES.md the rules.

## Try it

    stet release gaze.stet --lib c -o dist/c
    c++ -std=c++20 -O2 -fvisibility=hidden -Idist/c \
      hosts/cpp/menu_study.cpp dist/c/libgaze.a -pthread -o dist/menu_study
    dist/menu_study

```text
Trial 1: 1910 ms, with 180 ms missing
  threshold 22.7 deg/s
  fixations 1563 ms, saccades 151 ms, blinks 196 ms

  start  duration      x      y  region
      0       297    700    250  starters
    343       462    750    500  mains
    856       344   1200    520  mains
   1396       267    800    820  desserts
   1717       193   1700    100  -

  starters    297 ms
  mains       806 ms
  desserts    267 ms
  elsewhere   193 ms

Trial 2: 1640 ms, with 900 ms missing
  unusable
```
