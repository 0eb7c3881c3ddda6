# gaze

A library for C++ that labels eye tracker samples as fixations, jumps or blinks, and totals looking
time by screen region. SPEC.md has the brief, and NOTES.md the rules.
