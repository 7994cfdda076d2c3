test "each message arrives as often as the counts say, and in time" (
  loss: Percent,
  repeat: Percent,
  seed: Int,
) {
  var network = Network.new(Faults { loss, repeat, max_delay: 3 }, random.new(seed))
  var expected = Set<MessageId>(), arrived = 0
  for id in 0..50 {
    if network.send(id, 0) { expected.add(id) }
  }

  expect network.take_arrivals(0).is_empty()
  for round in 1..=63 {
    for arrival in network.take_arrivals(round) {
      expect expected.has(arrival.id)
      if arrival.comes_again { expect round <= 3 } else { _ = expected.swap_remove(arrival.id) }
      arrived += 1
    }
  }

  expect network.is_empty() and expected.is_empty()
  expect arrived == 50 - network.traffic.lost + network.traffic.repeated
}

fn traffic_with(loss: Percent, repeat: Percent) -> Traffic {
  var network = Network.new(Faults { loss, repeat, max_delay: 1 }, random.new(1))
  for id in 0..500 { _ = network.send(id, 0) }
  network.traffic
}

test traffic_with {
  0, 0     => Traffic { sent: 500, lost: 0, repeated: 0 }
  100, 100 => Traffic { sent: 500, lost: 500, repeated: 0 }
  0, 100   => Traffic { sent: 500, lost: 0, repeated: 500 }
}
