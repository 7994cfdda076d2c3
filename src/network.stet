// A simulated network, which loses, delays and repeats messages. Time is counted in rounds.
import random
import ./fleet { MessageId }

pub type Percent = Int where 0 <= it <= 100

// The upper limit only keeps sums of rounds from overflowing.
pub type Rounds = Int where 1 <= it <= 1_000_000_000

// A repeat may take this many times as long, so that it often finds that its slice has moved on.
const repeat_slowness = 20

pub data Faults { loss: Percent, repeat: Percent, max_delay: Rounds }

pub data Traffic { sent: Int = 0, lost: Int = 0, repeated: Int = 0 }

pub data Arrival { id: MessageId, comes_again: Bool }

pub type Network {
  faults: Faults,
  rng: random.Rng,
  due: Map<Int, List<Arrival>>,
  pub readonly traffic: Traffic,
}

pub fn Network.new(faults: Faults, take rng: random.Rng) -> Network {
  Network { faults, rng, due: Map(), traffic: Traffic {} }
}

pub fn Network.is_empty(self) -> Bool { @due.is_empty() }

// Returns false if the message was lost.
pub fn Network.send(edit self, id: MessageId, now: Int) -> Bool {
  @traffic.sent += 1
  if @rng.below(100) < @faults.loss {
    @traffic.lost += 1
    return false
  }

  round = now + @rng.between(1, @faults.max_delay)
  comes_again = @rng.below(100) < @faults.repeat
  @due.get_or_insert(round, []).push(Arrival { id, comes_again })
  if comes_again {
    @traffic.repeated += 1
    later = round + @rng.between(1, repeat_slowness * @faults.max_delay)
    @due.get_or_insert(later, []).push(Arrival { id, comes_again: false })
  }

  true
}

// Removes the messages that arrive in this round, and returns them in a random order.
pub fn Network.take_arrivals(edit self, now: Int) -> List<Arrival> {
  var arrivals = @due.swap_remove(now) else []
  @rng.shuffle(edit arrivals)
  arrivals
}
