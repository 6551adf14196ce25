// A simulated network, which loses, repeats, delays and reorders messages.
import random
import ./lab { Tick, Ticks }

pub type Percent = Int where 0 <= it <= 100

pub data Weather { loss: Percent = 0, repeats: Percent = 0, max_delay: Ticks = 1 }

pub type Network<T> {
  weather: Weather,
  rng: random.Rng,
  in_flight: Map<Int, List<T>> = Map(),  // By the tick at which they arrive.
  pub readonly sent: Int = 0,
  pub readonly lost: Int = 0,
}

pub fn happens(edit rng: random.Rng, chance: Percent) -> Bool { rng.below(100) < chance }

pub fn Network.new(weather: Weather, take rng: random.Rng) -> Network<T> {
  Network { weather, rng }
}

pub fn Network.send<T: Copy>(edit self, take message: T, now: Tick, is_cut_off: Bool = false) {
  @sent += 1
  if is_cut_off or happens(edit @rng, @weather.loss) {
    @lost += 1
    return
  }

  copies = if happens(edit @rng, @weather.repeats) { 2 } else { 1 }
  for _ in 0..copies {
    arrival = now + @rng.between(1, @weather.max_delay)
    @in_flight.get_or_insert(arrival, []).push(message)
  }
}

// The messages that arrive at this tick, in any order. It has to be called at every tick.
pub fn Network.arrivals(edit self, now: Tick) -> List<T> {
  var messages = @in_flight.swap_remove(now) else return []
  @rng.shuffle(edit messages)
  messages
}
