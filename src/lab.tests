import ./samples { lab_of }

test "a full set has a different phone of a listed model for each need" {
  lab = lab_of("fold pixel pixel", ["fold|pixel pixel"])
  expect lab.is_full_set(0, [0, 1]) and lab.is_full_set(0, [2, 1])
  expect not lab.is_full_set(0, [1]) and not lab.is_full_set(0, [0, 1, 2])
  expect not lab.is_full_set(0, [1, 1])
  expect not lab.is_full_set(0, [1, 0])
  expect not lab.is_full_set(0, [0, 3]) and not lab.is_full_set(1, [0, 1])
}
