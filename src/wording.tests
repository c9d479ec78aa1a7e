test "only a chance of exactly 0 or 1 is called safe or certain" {
  (numerator, denominator, words) = each(
    (0, 1, "0 (safe)"),
    (1, 7776, "1/7776 (under 1%)"),
    (7, 72, "7/72 (about 10%)"),
    (215, 216, "215/216 (over 99%)"),
    (1, 1, "1 (certain)"),
  )
  expect chance(Chance { numerator, denominator }) == words
}

test "a change in the chance of winning is rounded to the nearest tenth of a point" {
  half_a_tenth = certain / 2000
  expect percentage_points(1) == "under 0.1 percentage points"
  expect percentage_points(1 - half_a_tenth) == "under 0.1 percentage points"
  expect percentage_points(half_a_tenth + 1) == "0.1 percentage points"
  expect percentage_points(-certain / 16) == "6.3 percentage points"
  expect percentage_points(certain - 1) == "100.0 percentage points"
}
