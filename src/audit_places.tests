// The part of the audit that follows who is next in line for each phone. It keeps its own list from
// the timeline, so a place that the rack drops without a word is still held here, and shows up when
// the job or the phone is booked again, or at the end.
import ./gone_phones { GonePhones }
import ./lab { HostId, JobId, PhoneId, Tick }
import ./simulation { Event, History }

data Place { host: HostId, phones: List<PhoneId> }

data Queue {
  now: Tick = 0,
  places: Map<JobId, Place> = Map(),
  gone: GonePhones = GonePhones {},
  stranded: Set<JobId> = Set(),  // Waiting jobs that have just lost their host or a phone.
}

fn Queue.strand(edit self, is_hit: fn(Place) -> Bool) {
  for job, place in @places {
    if is_hit(place) { @stranded.add(job) }
  }
}

fn Queue.seat(edit self, job: JobId, take place: Place) {
  expect not place.phones.any(phone => @gone.phones().has(phone))
  @places[job] = place
}

fn Queue.expect_one_job_per_phone(self) {
  booked = @places.values().flat_map(place => place.phones)
  expect Set.of(booked).size == booked.size
}

fn Queue.follow(edit self, at: Tick, event: Event) {
  if at != @now { expect @stranded.is_empty() }
  @now = at
  @gone.follow(event)

  // The shifts of one plan happen together, so they may overlap until the last is noted.
  if event is not :note(:shifted(_)) { @expect_one_job_per_phone() }

  match event {
    :note(:booked(booking)) => {
      expect not @places.has(booking.job)
      @seat(booking.job, Place { host: booking.host, phones: booking.phones })
    }
    :note(:shifted(shift)) => {
      expect @places.get(shift.job)?.phones == shift.from
      @seat(shift.job, Place { host: @places[shift.job].host, phones: shift.to })
    }
    :order(:connect(lease)) => {
      place = @places.swap_remove(lease.job)
      expect place == Place { host: lease.host, phones: lease.phones }
    }
    :note(:unbooked(job)) => {
      expect @stranded.has(job)
      _ = @stranded.swap_remove(job)
      _ = @places.swap_remove(job)
    }
    :note(:lost_host(host)) => @strand(place => place.host == host)
    :happening(:signal(phone, :unplugged | :checked(:failed))) => {
      @strand(place => place.phones.has(phone))
    }
    else => {}
  }
}

// A job keeps its place until it starts, or loses its host or one of its phones.
pub fn audit_places(history: History) {
  var queue = Queue {}
  for (at, event) in history.timeline { queue.follow(at, event) }
  queue.expect_one_job_per_phone()
  expect queue.stranded.is_empty()
  if not history.is_out_of_time { expect queue.places.is_empty() }
}
