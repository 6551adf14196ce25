import ./samples { bad, fails_on, good, passes }

test "a phone's strikes leave out the jobs that have also failed without it" {
  expect strikes_against([passes([0]), :lost(0, [0]), fails_on([1])], 0) == 0
  struck: List<Fact> = [
    fails_on([0, 1]),
    good(0),
    bad(1),
    fails_on([2, 0]),
    good(0),
    :ran(1, [0], :failed),
  ]
  expect strikes_against(struck, 0) == 3 and strikes_against(struck, 2) == 0
  expect strikes_against(struck + [passes([3, 4]), :lost(1, [3]), :ran(2, [3], :failed)], 0) == 3
  expect strikes_against(struck + [fails_on([3, 4])], 0) == 1
}
