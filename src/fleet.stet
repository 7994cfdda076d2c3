// All the devices, and the messages that they've sent. The caller chooses what happens next, so it
// can lose, delay, repeat or misdeliver any message, and leave any device silent for any time.
import ./device { Device, Handover, Message, Name, Outcome, Patience }
import ./replica { Edit }

pub type MessageId = Int

pub const first_name: Name = 0

pub type Fleet {
  pub readonly devices: Map<Name, Device>,
  pub readonly mail: Map<MessageId, Message>,
  pub readonly next_name: Name,
  next_message: MessageId,
}

pub fn Fleet.new(patience: Patience) -> Fleet {
  var devices = Map<Name, Device>()
  devices[first_name] = Device.first(first_name, patience)
  Fleet { devices, mail: Map(), next_name: first_name + 1, next_message: 0 }
}

pub data NewClone { name: Name, handover: Handover }

// Returns none unless the parent is active.
pub fn Fleet.clone(edit self, parent: Name) -> NewClone? {
  require @devices.has(parent)

  name = @next_name
  cloning = try @devices[parent].clone(name)
  @devices[name] = cloning.child
  @next_name += 1
  NewClone { name, handover: cloning.handover }
}

// Returns none if the device has no slice.
pub fn Fleet.set(edit self, name: Name, setting: Str, value: Str) -> Edit? {
  require @devices.has(name)

  @devices[name].set(setting, value)
}

// Returns false unless the device is an active clone.
pub fn Fleet.retire(edit self, name: Name) -> Bool {
  require @devices.has(name)

  @devices[name].retire()
}

// Lets a round pass for one device, and returns what it sent.
pub fn Fleet.tick(edit self, name: Name) -> List<MessageId> {
  require @devices.has(name)

  var sent = List<MessageId>()
  for message in @devices[name].tick() { sent.push(@post(message)) }
  sent
}

pub data Delivery { outcome: Outcome, reply: MessageId? }

// The message stays in the mail, so it can be delivered again.
pub fn Fleet.deliver(edit self, id: MessageId, name: Name) -> Delivery {
  require @mail.has(id) and @devices.has(name)

  reaction = @devices[name].receive(@mail[id])
  reply = reaction.reply else return Delivery { outcome: reaction.outcome, reply: none }
  Delivery { outcome: reaction.outcome, reply: @post(reply) }
}

// Destroys a device, along with any slice that it still has.
pub fn Fleet.discard(edit self, name: Name) { _ = @devices.swap_remove(name) }

// Frees a message that won't be delivered again.
pub fn Fleet.forget(edit self, id: MessageId) { _ = @mail.swap_remove(id) }

fn Fleet.post(edit self, take message: Message) -> MessageId {
  id = @next_message
  @mail[id] = message
  @next_message += 1
  id
}
