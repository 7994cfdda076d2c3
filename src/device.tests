const patience = 3

// Most of these tests deliver a message at once, so an heir has nothing to wait for.
const timing = Timing { patience, round_trip: 0 }

fn Device.child(edit self, name: Name) -> Device {
  (@clone(name) else panic("only an active device can be cloned")).child
}

// Lets a round pass, and returns the first message, which is gossip if there's nothing else to say.
fn Device.next_message(edit self) -> Message { @tick()[0] }

fn Device.reply_to(edit self, message: Message) -> Message {
  @receive(message).reply else panic("expected a reply")
}

fn Device.running_child(edit self, name: Name) -> Device {
  var child = @child(name)
  _ = @receive(child.reply_to(@next_message()))
  child
}

test "a clone gets half of its parent's slice, and its settings" {
  var parent = Device.first(0, timing)
  _ = parent.set("locale", "fr")
  var child = parent.child(1)
  expect parent.slice.intervals() == ["0.0*"]
  expect child.set("locale", "de") is none and child.clone(2) is none

  acknowledgment = child.reply_to(parent.next_message())
  expect child.slice.intervals() == ["0.1*"]
  expect child.replica.values().get("locale") == ["fr"]

  _ = parent.receive(acknowledgment)
  expect parent.outbox.is_empty()
}

test "only the clone that it's meant for accepts a handover" {
  var parent = Device.first(0, timing)
  _ = parent.child(1)
  var other = parent.child(2)
  grant = parent.next_message()
  expect other.receive(grant) == Reaction {} and other.slice == :empty
  expect parent.receive(grant) == Reaction {} and parent.slice.intervals() == ["0.00*"]
}

test "a repeated handover doesn't restore a part that has been given on" {
  var parent = Device.first(0, timing)
  var child = parent.child(1)
  grant = parent.next_message()
  expect child.receive(grant).outcome is :accepted(_)
  grandchild = child.running_child(2)

  expect child.receive(grant).outcome is :repeated(_)
  expect child.slice.intervals() == ["0.10*"] and grandchild.slice.intervals() == ["0.11*"]
}

test "gossip does for an acknowledgment that was lost" {
  var parent = Device.first(0, timing)
  var child = parent.child(1)
  _ = child.receive(parent.next_message())
  _ = parent.receive(child.next_message())
  expect parent.outbox.is_empty()
}

test "a parent that gives up doesn't take the slice back, and a late handover still works" {
  var parent = Device.first(0, timing)
  var child = parent.child(1)
  grant = parent.next_message()
  for _ in 1..patience { expect parent.next_message() == grant }
  for _ in 0..100 { expect parent.next_message().body is :gossip }
  expect parent.slice.intervals() == ["0.0*"]
  expect child.receive(grant).outcome is :accepted(_)
}

// Retires, with an heir that answers at once, and returns the message that has the slice.
fn Device.leave_to(edit self, edit heir: Device) -> Message {
  expect @retire()
  expect @receive(heir.reply_to(@next_message())).outcome is :returned(_)
  @next_message()
}

test "a clone returns its slice and its edits, and the clock shrinks back" {
  var parent = Device.first(0, timing)
  var child = parent.running_child(1)
  _ = child.set("locale", "de")
  returning = child.leave_to(edit parent)
  expect child.set("locale", "it") is none and not child.is_finished()

  _ = child.receive(parent.reply_to(returning))
  expect child.is_finished()
  expect parent.slice == :whole and parent.replica.clock.counters() == 1
  expect parent.replica.values().get("locale") == ["de"]
}

test "only an active clone retires" {
  var parent = Device.first(0, timing)
  var child = parent.child(1)
  expect not parent.retire() and not child.retire()
}

test "a return that's repeated after the slice has gone to a new clone is ignored" {
  var parent = Device.first(0, timing)
  var child = parent.running_child(1)
  returning = child.leave_to(edit parent)
  expect parent.receive(returning).outcome is :accepted(_)

  next = parent.running_child(2)
  expect parent.receive(returning).outcome is :repeated(_)
  expect parent.slice.intervals() == ["0.0*"] and next.slice.intervals() == ["0.1*"]
}

test "a grant that's repeated after the clone has retired is ignored" {
  var parent = Device.first(0, timing)
  var child = parent.child(1)
  grant = parent.next_message()
  _ = child.receive(grant)
  _ = child.leave_to(edit parent)
  expect child.receive(grant) == Reaction {} and child.slice == :empty
}

test "if the parent retires too, a return is accepted once, by one of them" {
  var first = Device.first(0, timing)
  var parent = first.running_child(1)
  var child = parent.running_child(2)
  returning = child.leave_to(edit parent)

  does_parent_get_it = each(false, true)
  if does_parent_get_it { _ = child.receive(parent.reply_to(returning)) }
  _ = first.receive(parent.leave_to(edit first))

  expect (first.receive(returning).outcome is :repeated(_)) == does_parent_get_it
  expect first.slice == :whole
}

test "a silent parent keeps its slice, and its clone's goes to an ancestor" {
  var first = Device.first(0, timing)
  var parent = first.running_child(1)
  var child = parent.running_child(2)
  expect child.retire()
  for _ in 0..patience { expect first.receive(child.next_message()).reply is none }

  _ = child.receive(first.reply_to(child.next_message()))
  _ = first.receive(child.next_message())
  expect first.slice.intervals() == ["0.0*", "0.11*"] and parent.slice.intervals() == ["0.10*"]
}

test "if the parent is silent, a slice may go to a device that isn't an ancestor" {
  var first = Device.first(0, timing)
  var grandparent = first.running_child(1)
  var parent = grandparent.running_child(2)
  var child = parent.running_child(3)
  _ = first.receive(grandparent.leave_to(edit first))
  var cousin = first.running_child(4)
  expect child.retire()
  for _ in 0..patience { _ = child.tick() }

  _ = child.receive(cousin.reply_to(child.next_message()))
  _ = cousin.receive(child.next_message())
  expect cousin.slice.intervals() == ["0.10*", "0.111*"]
}

test "an heir stays for a round trip after its offer, and can then leave" {
  var first = Device.first(0, Timing { patience: 1, round_trip: 4 })
  var parent = first.running_child(1)
  var child = parent.running_child(2)
  returning = child.leave_to(edit parent)

  for _ in 0..4 {
    expect not parent.retire()
    _ = parent.tick()
  }

  expect parent.receive(returning).outcome is :accepted(_)
  expect parent.retire()
}

test "a return finds its heir, though the point that was sought has gone to a new clone" {
  var first = Device.first(0, timing)
  var parent = first.running_child(1)
  var child = parent.running_child(2)
  _ = first.receive(parent.leave_to(edit first))
  returning = child.leave_to(edit first)

  expect first.running_child(3).slice.intervals() == ["0.10*"]
  expect first.receive(returning).outcome is :accepted(_)
}

test "a retiring device asks each candidate for its patience, and the last one for good" {
  var first = Device.first(0, timing)
  var parent = first.running_child(1)
  var child = parent.running_child(2)
  var grandchild = child.running_child(3)
  expect grandchild.retire()
  heirs: List<Digits> = [[1, 1], [1], [], [], []]
  for heir in heirs {
    for _ in 0..patience { expect grandchild.next_message().body == :seek_heir(heir) }
  }

  expect grandchild.slice.intervals() == ["0.111*"]
}

test "a reclaimed slice makes the line whole, and the clock one counter" {
  var first = Device.first(0, timing)
  var child = first.running_child(1)
  _ = first.set("locale", "fr")
  _ = first.set("theme", "dark")
  edits = first.replica.edits
  first.reclaim(child.remains())
  expect first.slice == :whole and first.replica.clock.counters() == 1
  expect first.replica.edits == edits
}

test "a device that reclaims a slice can still be told of the edits that it had missed" {
  var first = Device.first(0, timing)
  var parent = first.running_child(1)
  _ = parent.set("locale", "de")
  first.reclaim(parent.running_child(2).remains())
  expect first.replica.values().is_empty()

  _ = first.set("locale", "fr")
  _ = first.receive(parent.next_message())
  expect first.replica.values().get("locale") == ["de", "fr"]
}

test "a device that reclaims a slice counts on from events that it never heard of" {
  var first = Device.first(0, timing)
  var child = first.child(1)
  _ = child.receive(first.next_message())
  first.reclaim(child.remains())
  made = first.set("locale", "fr") else panic("the first device has a slice")
  expect not child.replica.has_seen(made)
}

test "a return that a destroyed device had accepted is a repeat to each later holder" {
  var first = Device.first(0, timing)
  var parent = first.running_child(1)
  var child = parent.running_child(2)
  returning = child.leave_to(edit parent)
  expect parent.receive(returning).outcome is :accepted(_)
  var owner = parent.running_child(3)
  first.reclaim(parent.remains())
  expect first.receive(returning).outcome is :repeated(_)

  var next = first.running_child(4)
  expect next.slice.intervals() == ["0.10*"] and owner.slice.intervals() == ["0.11*"]
  expect next.receive(returning).outcome is :repeated(_)

  // Once every slice is back, the device's own clock is enough.
  _ = first.receive(next.leave_to(edit first))
  _ = first.receive(owner.leave_to(edit first))
  expect first.slice == :whole and first.salvaged == nothing_salvaged
  expect first.receive(returning).outcome is :repeated(_)
}
