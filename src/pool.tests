import ./samples { lab_of }

const pair = Lease { job: 0, host: 0, phones: [0, 1], granted_at: 0 }
const single = Lease { job: 1, host: 1, phones: [1], granted_at: 0 }

fn pool_with(lease: Lease) -> Pool {
  var pool = Pool(lab_of("fold pixel", ["fold pixel", "pixel"])), orders = List<Order>()
  expect pool.grant(lease, edit orders) and orders == [:connect(lease)]
  pool
}

test "a pair gets neither phone while one is busy" {
  var pool = pool_with(single), orders = List<Order>()
  expect not pool.grant(pair, edit orders)
  expect pool.states == [:ready, :in_use(1)] and orders.is_empty()
  expect pool.end(single, :finished(:passed), edit orders) and pool.grant(pair, edit orders)
  expect pool.states == [:in_use(0), :in_use(0)]
}

test "when one of a pair vanishes, the other is reset and a late result is ignored" {
  var pool = pool_with(pair), orders = List<Order>()
  pool.sense(0, :unplugged, edit orders)
  expect pool.states == [:away(is_suspect: false), :resetting(is_suspect: false)]
  expect orders.first() == :disconnect(pair, :interrupted) and orders.has(:reset(1))
  expect not pool.end(pair, :finished(:passed), edit orders)
  expect pool.journal == [:lost(0, [0, 1])]
}

test "a phone that vanishes in the middle of a run isn't reset until it's back" {
  var pool = pool_with(pair), orders = List<Order>()
  pool.sense(0, :unplugged, edit orders)
  expect orders == [:disconnect(pair, :interrupted), :reset(1)]
  pool.sense(0, :plugged_in, edit orders)
  expect orders[2..] == [:reset(0)]
}

test "a result from an earlier lease doesn't end a later one" {
  var pool = pool_with(Lease { ..single, granted_at: 9 }), orders = List<Order>()
  expect not pool.end(single, :finished(:passed), edit orders)
}

test "both phones of a failed pair get the known good test, and the bad one is withdrawn" {
  var pool = pool_with(pair), orders = List<Order>()
  expect pool.end(pair, :finished(:failed), edit orders)
  for phone in 0..2 { pool.sense(phone, :reset_done, edit orders) }
  pool.sense(0, :checked(:passed), edit orders)
  pool.sense(1, :checked(:failed), edit orders)
  expect orders[1..] == [:reset(0), :reset(1), :check(0), :check(1), :withdraw(1)]
  expect pool.states == [:ready, :withdrawn]
  expect pool.journal == [:ran(0, [0, 1], :failed), :checked(0, :passed), :checked(1, :failed)]
}
