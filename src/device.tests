const patience = 3

fn Device.child(edit self, name: Name) -> Device {
  (@clone(name) else panic("only an active device can be cloned")).child
}

// Lets a round pass, and returns the first message, which is gossip if there's nothing else to say.
fn Device.next_message(edit self) -> Message { @tick()[0] }

fn Device.reply_to(edit self, message: Message) -> Message {
  @receive(message).reply else panic("expected a reply")
}

fn Device.running_child(edit self, name: Name) -> Device {
  var child = @child(name)
  _ = @receive(child.reply_to(@next_message()))
  child
}

test "a clone gets half of its parent's slice, and its settings" {
  var parent = Device.first(0, patience)
  _ = parent.set("locale", "fr")
  var child = parent.child(1)
  expect parent.slice.intervals() == ["0.0*"]
  expect child.set("locale", "de") is none and child.clone(2) is none

  receipt = child.reply_to(parent.next_message())
  expect child.slice.intervals() == ["0.1*"]
  expect child.replica.values().get("locale") == ["fr"]

  _ = parent.receive(receipt)
  expect parent.outbox.is_empty()
}

test "only the clone that it's meant for accepts a handover" {
  var parent = Device.first(0, patience)
  _ = parent.child(1)
  var other = parent.child(2)
  grant = parent.next_message()
  expect other.receive(grant) == Reaction {} and other.slice == :empty
  expect parent.receive(grant) == Reaction {} and parent.slice.intervals() == ["0.00*"]
}

test "a repeated handover doesn't restore a part that has been given on" {
  var parent = Device.first(0, patience)
  var child = parent.child(1)
  grant = parent.next_message()
  expect child.receive(grant).outcome is :accepted(_)
  grandchild = child.running_child(2)

  expect child.receive(grant).outcome is :repeated(_)
  expect child.slice.intervals() == ["0.10*"] and grandchild.slice.intervals() == ["0.11*"]
}

test "gossip does for a receipt that was lost" {
  var parent = Device.first(0, patience)
  var child = parent.child(1)
  _ = child.receive(parent.next_message())
  _ = parent.receive(child.next_message())
  expect parent.outbox.is_empty()
}

test "a parent that gives up doesn't take the slice back, and a late handover still works" {
  var parent = Device.first(0, patience)
  var child = parent.child(1)
  grant = parent.next_message()
  for _ in 1..patience { expect parent.next_message() == grant }
  for _ in 0..100 { expect parent.next_message().body is :gossip }
  expect parent.slice.intervals() == ["0.0*"]
  expect child.receive(grant).outcome is :accepted(_)
}
