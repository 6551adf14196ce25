import ./lab { Probation }
import ./samples { lab_of }

const pair = Lease { job: 0, host: 0, phones: [0, 1], granted_at: 0 }
const single = Lease { job: 1, host: 1, phones: [1], granted_at: 0 }

fn pool_with(lease: Lease) -> Pool {
  var pool = Pool(lab_of("fold pixel", ["fold pixel", "pixel"])), orders = List<Order>()
  expect pool.grant(lease, edit orders) and orders == [:connect(lease)]
  pool
}

test "a pair gets neither phone while one is busy" {
  var pool = pool_with(single), orders = List<Order>()
  expect not pool.grant(pair, edit orders)
  expect pool.states == [:ready, :in_use(1)] and orders.is_empty()
  expect pool.end(single, :finished(:passed), edit orders) and pool.grant(pair, edit orders)
  expect pool.states == [:in_use(0), :in_use(0)]
}

test "when one of a pair vanishes, the other is reset and a late result is ignored" {
  var pool = pool_with(pair), orders = List<Order>()
  pool.sense(0, :unplugged, 0, edit orders)
  expect pool.states == [:away(:interrupted(:trusted)), :resetting(:trusted)]
  expect orders.first() == :disconnect(pair, :interrupted) and orders.has(:reset(1))
  expect not pool.end(pair, :finished(:passed), edit orders)
  expect pool.journal == [:lost(0, [0, 1])]
}

test "a phone that vanishes in the middle of a run isn't reset until it's back" {
  var pool = pool_with(pair), orders = List<Order>()
  pool.sense(0, :unplugged, 0, edit orders)
  expect orders == [:disconnect(pair, :interrupted), :reset(1)]
  pool.sense(0, :plugged_in, 0, edit orders)
  expect orders[2..] == [:reset(0)]
}

test "a result from an earlier lease doesn't end a later one" {
  var pool = pool_with(Lease { ..single, granted_at: 9 }), orders = List<Order>()
  expect not pool.end(single, :finished(:passed), edit orders)
}

test "both phones of a failed pair get the known good test, and the bad one is withdrawn" {
  var pool = pool_with(pair), orders = List<Order>()
  expect pool.end(pair, :finished(:failed), edit orders)
  for phone in 0..2 { pool.sense(phone, :reset_done, 0, edit orders) }
  pool.sense(0, :checked(:passed), 0, edit orders)
  pool.sense(1, :checked(:failed), 0, edit orders)
  expect orders[1..] == [:reset(0), :reset(1), :check(0, none), :check(1, none), :withdraw(1)]
  expect pool.states == [:ready, :withdrawn]
  expect pool.journal == [
    :ran(0, [0, 1], :failed),
    :checked(0, Check { outcome: :passed }),
    :checked(1, Check { outcome: :failed }),
  ]
}

// Phone 0 has one strike, which is enough, and has just been given the first of three rounds.
fn pool_on_probation() -> Pool {
  lab = Lab { ..lab_of("a a", ["a"]), probation: Probation { strikes: 1, rounds: 3 } }
  var pool = Pool(lab)
  pool.fail_on(0)
  expect orders_after(edit pool, [:reset_done]) == [:check(0, 1)]
  pool
}

fn Pool.fail_on(edit self, phone: PhoneId) {
  lease = Lease { ..pair, phones: [phone] }
  var orders = List<Order>()
  expect @grant(lease, edit orders) and @end(lease, :finished(:failed), edit orders)
}

fn orders_after(edit pool: Pool, signals: [Signal]) -> List<Order> {
  var orders = List<Order>()
  for signal in signals { pool.sense(0, signal, 0, edit orders) }
  orders
}

test "rounds come back to back, and go in the journal as one known good test" {
  var pool = pool_on_probation()
  expect orders_after(edit pool, [:checked(:passed), :checked(:passed)])
    == [:check(0, 2), :check(0, 3)]
  expect pool.journal.size == 1 and pool.states[0].is_in_service()
  expect orders_after(edit pool, [:checked(:passed)]).is_empty() and pool.states[0] == :ready
  expect pool.journal[1..] == [:checked(0, Check { outcome: :passed, round: 3 })]
}

test "a phone that's unplugged on probation begins again, even if its strikes have dropped" {
  var pool = pool_on_probation()
  expect orders_after(edit pool, [:checked(:passed), :unplugged]) == [:check(0, 2)]
  pool.fail_on(1)
  expect strikes_against(pool.journal, 0) == 0
  expect orders_after(edit pool, [
    :plugged_in,
    :unplugged,
    :plugged_in,
    :reset_done,
    :checked(:failed),
  ]) == [:reset(0), :reset(0), :check(0, 1), :withdraw(0)]
}
