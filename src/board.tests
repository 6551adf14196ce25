import ./samples { lab_of }

const rack = lab_of("fold pixel pixel", ["fold|pixel", "fold", "pixel pixel"])
const all_ready = [State.ready, :ready, :ready]

fn booking_of(job: JobId, phones: [PhoneId]) -> Booking {
  Booking { job, host: 0, slots: rack.jobs[job].needs.map(models => Slot { models }), phones }
}

// A board on which the job that could use any phone has the fold.
fn board_with_fold_taken() -> Board {
  var board = Board.new()
  expect board.apply(rack, all_ready, Plan { newcomer: booking_of(0, [0]) })
  board
}

test "a shift and the booking that it makes room for happen together" {
  var board = board_with_fold_taken()
  plan = Plan { newcomer: booking_of(1, [0]), shifts: [Shift { job: 0, from: [0], to: [2] }] }
  expect board.apply(rack, all_ready, plan)
  expect board.bookings[0].phones == [2] and board.bookings[1].phones == [0]

  // The same plan again, as a network might deliver it.
  expect not board.apply(rack, all_ready, plan)
}

test "a job moves to a busy phone only to make room" {
  states = [State.in_use(3), :in_use(4), :ready]
  var board = board_with_fold_taken()
  shifts = [Shift { job: 0, from: [0], to: [1] }]
  expect not board.apply(rack, states, Plan { shifts })
  expect board.apply(rack, states, Plan { newcomer: booking_of(1, [0]), shifts })
  expect board.apply(rack, states, Plan { shifts: [Shift { job: 0, from: [1], to: [2] }] })
}

test "a bad plan changes nothing" {
  var board = board_with_fold_taken()
  plan = each(
    Plan { newcomer: booking_of(1, [0]) },     // The phone is taken.
    Plan { newcomer: booking_of(1, [1]) },     // It's the wrong model.
    Plan { newcomer: booking_of(0, [1]) },     // The job is booked already.
    Plan { newcomer: booking_of(2, [1]) },     // It's half of a pair.
    Plan { newcomer: booking_of(2, [1, 1]) },  // It's one phone twice.
    Plan { shifts: [Shift { job: 0, from: [1], to: [2] }] },
    Plan { shifts: [Shift { job: 1, from: [0], to: [0] }] },
    Plan { shifts: [Shift { job: 0, from: [0], to: [] }] },
    Plan { newcomer: booking_of(2, [1, 2]), shifts: [Shift { job: 0, from: [0], to: [2] }] },
  )
  expect not board.apply(rack, all_ready, plan)
  expect board == board_with_fold_taken()
}

test "a busy phone can be booked, but not one that's gone or that the slot avoids" {
  var board = Board.new()
  plan = Plan { newcomer: booking_of(1, [0]) }
  expect not board.apply(rack, [:withdrawn, :ready, :ready], plan)
  expect not board.apply(rack, [:away(:interrupted(:trusted)), :ready, :ready], plan)

  avoiding = Booking { ..booking_of(1, [0]), slots: [Slot { models: ["fold"], avoid: [0] }] }
  expect not board.apply(rack, all_ready, Plan { newcomer: avoiding })
  expect board.apply(rack, [:in_use(0), :ready, :ready], plan)
}
