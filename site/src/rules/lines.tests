import ./examples { largest, plain, smallest }

test "a line fills the screen inside its margins, until the column stops it" {
  // These are 360 / 8, 720 / 9 and 720 / 10.
  expect [400, 800, 1200].map(width => length_at(plain, 0.5, width)) == [45, 80, 72]
}

test "a character that only partly fits isn't counted" {
  expect length_at(plain, 0.5, 600) == 65  // 560 / 8.5 is 65.9.
}

test "a line can be measured with the widest characters and with the narrowest" {
  expect length_at(largest, 1000, 3840) == 0 and limit_at(largest, 1000, 3840) == 1_638_400_000
  expect length_at(smallest, 0.001, 200) == 33_333 and limit_at(smallest, 0.001, 200) == 0.06
}
