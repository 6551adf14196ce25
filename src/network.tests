// Sends the numbers below 200, each at the tick of that number, and lists them as they arrive.
fn carry(weather: Weather) -> List<Int> {
  var network = Network<Int>.new(weather, random.new(1)), arrived = List<Int>()
  for now in 0..200 + weather.max_delay {
    for sent_at in network.arrivals(now) {
      expect 1 <= now - sent_at <= weather.max_delay
      arrived.push(sent_at)
    }

    if now < 200 { network.send(now, now) }
  }

  expect network.sent == 200 and network.lost == 200 - Set.of(arrived).size
  arrived
}

test "in fair weather, each message arrives once and in order" {
  expect carry(Weather {}) == List.filled_by(200, number => number)
}

test "messages are lost, repeated and reordered as the weather says" {
  expect carry(Weather { loss: 100 }).is_empty()
  expect 120 <= carry(Weather { loss: 30 }).size <= 160
  expect carry(Weather { repeats: 100 }).size == 400

  delayed = carry(Weather { max_delay: 5 })
  expect delayed.size == 200 and not delayed.is_sorted()
}
