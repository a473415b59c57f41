import ./samples

test "a slope may be as steep as the limit, and no steeper" {
  terms = samples.terms()  // 50% over cells of 10 m
  expect not terms.is_too_steep(5, false) and terms.is_too_steep(5.001, false)
  expect not terms.is_too_steep(7.071, true) and terms.is_too_steep(7.072, true)
  expect not terms.is_too_steep(-100, false)
}

expect samples.terms().volume(0.3) == 30
