fn live_through(changes: [Change]) -> State {
  var state = State.ready
  for change in changes { state = state.after(change) }
  state
}

test "a phone is reused at once after a pass, and after a reset if it was interrupted" {
  expect live_through([:leased(1), :finished(:passed), :leased(2)]) == :in_use(2)
  expect live_through([:leased(1), :interrupted, :leased(2)]) == :resetting(:trusted)
  expect live_through([:leased(1), :interrupted, :reset_done, :leased(2)]) == :in_use(2)
  expect live_through([:unplugged(0), :plugged_in]) == :resetting(:trusted)
}

test "a failure leads to a reset and then the known good test, which decides" {
  suspect = live_through([:leased(1), :finished(:failed), :reset_done])
  expect suspect == :checking(none)
  expect suspect.after(:checked(:passed)) == :ready
  expect suspect.after(:checked(:failed)) == :withdrawn
}

test "unplugging a phone neither clears its name nor brings it back from withdrawal" {
  state = each(State.checking(none), State.resetting(:suspect))
  back = each(Change.plugged_in, :plugged_in_after_blip)
  expect state.after(:unplugged(0)).after(back).after(:reset_done) == :checking(none)
  expect State.withdrawn.after(:unplugged(0)).after(back).after(:reset_done) == :withdrawn
}

test "a blip spares the reset of an idle phone, and of no other" {
  expect live_through([:unplugged(0), :plugged_in_after_blip]) == :ready
  busy = each(State.in_use(1), :resetting(:trusted), :checking(none), :checking(2))
  expect busy.after(:unplugged(0)).after(:plugged_in_after_blip) is :resetting(_)
}
