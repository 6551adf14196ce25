// Words a simulation's timeline, with a line for each event.
import ./hardware { Happening }
import ./lab { Lab, PhoneId, Tick }
import ./pool { Lease, Order }
import ./rack { Note }
import ./report
import ./simulation { Event }

pub fn write(lab: Lab, timeline: [(Tick, Event)]) -> Text {
  var lines = ""
  for (at, event) in timeline { lines.add("{"{at}".pad_start(5)}  {describe(lab, event)}\n") }
  lines
}

fn describe(lab: Lab, event: Event) -> Text {
  match event {
    :happening(happening) => describe_happening(lab, happening)
    :order(order) => "rack {describe_order(lab, order)}"
    :note(note) => describe_note(lab, note)
    :booted(host) => "{lab.hosts[host]} boots"
    :crashed(host) => "{lab.hosts[host]} crashes"
  }
}

fn describe_happening(lab: Lab, happening: Happening) -> Text {
  match happening {
    :signal(phone, signal) => {
      what = match signal {
        :unplugged => "is unplugged"
        :plugged_in => "is plugged in"
        :reset_done => "has been reset"
        :checked(:passed) => "passes the known good test"
        :checked(:failed) => "fails the known good test"
      }

      "{lab.phones[phone].name} {what}"
    }
    :started(lease) => "{lab.hosts[lease.host]} starts {describe_run(lab, lease)}"
    :finished(lease, outcome) => "{describe_run(lab, lease)} has {outcome.name}"
    :aborted(lease) => "{describe_run(lab, lease)} is interrupted"
  }
}

fn describe_order(lab: Lab, order: Order) -> Text {
  match order {
    :connect(lease) => "lends {names(lab, lease.phones)} to {lab.hosts[lease.host]}"
    :disconnect(lease, :finished(_)) => "records {describe_run(lab, lease)}"
    :disconnect(lease, :interrupted) =>
      "takes {names(lab, lease.phones)} back from {lab.hosts[lease.host]}"
    :reset(phone) => "resets {lab.phones[phone].name}"
    :check(phone, _) => "gives {lab.phones[phone].name} the known good test"
    :withdraw(phone) => "withdraws {lab.phones[phone].name}"
  }
}

fn describe_note(lab: Lab, note: Note) -> Text {
  match note {
    :booked(booking) => {
      "{lab.hosts[booking.host]} books {names(lab, booking.phones)} for {report.combination(lab, booking.job)}"
    }
    :shifted(shift) => {
      "{report.combination(lab, shift.job)} shifts from {names(lab, shift.from)} to {names(lab, shift.to)}"
    }
    :unbooked(job) => "{report.combination(lab, job)} loses its place"
    :lost_host(host) => "rack gives up on {lab.hosts[host]}"
  }
}

fn describe_run(lab: Lab, lease: Lease) -> Text {
  "{lab.jobs[lease.job].name} on {names(lab, lease.phones)}"
}

fn names(lab: Lab, phones: [PhoneId]) -> Text {
  phones.map(phone => lab.phones[phone].name).join(" + ")
}
