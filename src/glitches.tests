test "a sample that's exactly at an end is valid, and one that's just past it isn't" {
  range = ValidRange { min: 0.1, max: 0.8 }
  expect is_valid(0.1, range) and is_valid(0.5, range) and is_valid(0.8, range)
  expect not is_valid(0.099999999999999, range) and not is_valid(0.800000000000001, range)
}

test "an end or a range that's left out rules nothing out" {
  expect is_valid(1e18, ValidRange { min: 1e18 }) and is_valid(-1e18, ValidRange { max: -1e18 })
  expect is_valid(1e18, ValidRange { min: -1e18 }) and is_valid(-1e18, ValidRange { max: 1e18 })
  expect is_valid(1e18, none) and is_valid(-1e18, none)
}

test "samples and ends are compared to 18 places" {
  zero = ValidRange { min: 0.0, max: 0.0 }
  expect is_valid(-0.0, zero) and is_valid(-9e-19, zero) and is_valid(9e-19, zero)
  expect not is_valid(-1e-18, zero) and not is_valid(1e-18, zero)
  expect is_valid(0.0, ValidRange { min: 9e-19 })
}

test "glitches are left out of both sides, and each side needs a valid sample" {
  samples = Samples { baseline: [3.0, -1.0, 1.0], canary: [9.0, 4.0, -1.0, 4.0] }
  expect leave_out(samples, ValidRange { min: 0.0, max: 5.0 })
    == Samples { baseline: [3.0, 1.0], canary: [4.0, 4.0] }
  expect leave_out(samples, none) == samples
  expect leave_out(samples, ValidRange { min: 4.0 }) is none
  expect leave_out(samples, ValidRange { min: 0.0, max: 3.0 }) is none
}
