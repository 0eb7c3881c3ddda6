// Finds fixations in an eye tracker's samples.
