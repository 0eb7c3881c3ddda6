test "the threshold is the median plus some spreads" {
  noise = learn_noise([14.0, 10.0, 6.0, 12.0, 8.0], 5.0, 1.0)
  expect noise.speed_count == 5 and noise.median_speed == 10.0
  expect noise.spread.is_near(2.9652, 1e-9) and noise.threshold.is_near(24.826, 1e-9)
}

test "the size of the jumps doesn't move the threshold" {
  gentle = learn_noise([6.0, 8.0, 10.0, 12.0, 14.0, 50.0, 60.0], 6.0, 1.0)
  violent = learn_noise([6.0, 8.0, 10.0, 12.0, 14.0, 700.0, 900.0], 6.0, 1.0)
  expect gentle == violent and gentle.threshold < 50.0
}

test "with no noise or no speeds, the threshold is the floor" {
  expect learn_noise([0.0, 0.0, 0.0, 300.0], 6.0, 10.0).threshold == 10.0
  expect learn_noise([], 6.0, 10.0).threshold == 10.0
}
