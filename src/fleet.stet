// All the devices, and the messages that they've sent. The caller chooses what happens next, so it
// can lose, delay, repeat or misdeliver any message, and leave any device silent for any time.
import ./clock { is_at_most, maximum }
import ./device {
  Device, Handover, Message, Name, Outcome, Remains, Timing, merged_clock, nothing_salvaged,
}
import ./edits { Edit, reaches }
import ./history {
  History, accounts_for, are_in_order, are_sound, has_seen_all_in, is_exact, is_true_order,
  supersedes,
}
import ./ledger { Ledger }
import ./point { Point, point_at }
import ./slice { Slice, are_apart, has_point, is_tidy, is_union }

pub type MessageId = Int

pub const first_name: Name = 0

pub type Fleet {
  pub readonly devices: Map<Name, Device>,
  pub readonly mail: Map<MessageId, Message>,
  // of the destroyed devices whose slices can be reclaimed
  pub readonly remains: Map<Name, Remains>,
  pub readonly next_name: Name,
  next_message: MessageId,
  ledger: ProofOnly<Ledger>,
  pub readonly history: ProofOnly<History>,
}
  // No two devices own overlapping slices.
  claim every a, one in @devices {
    every b, other in @devices { a == b or are_apart(one.slice, other.slice) }
  }
  // A device that's been destroyed keeps its last slice in the ledger, and nobody gets it unless
  // it's reclaimed.
  claim every name, device in @devices {
    every other, member in @ledger.members {
      other == name or are_apart(device.slice, member.slice)
    }
  }
  claim every method except [reclaim] {
    every name, member in (old @ledger).members {
      @devices.has(name) or @ledger.members.get(name) == member
    }
  }
  // Only a device that's gone can have its slice reclaimed.
  claim every name, left in @remains {
    not @devices.has(name) and @ledger.lists_remains(name, left) and is_tidy(left.slice)
  }
  // A device's slice only changes when it makes a clone, gets a message or reclaims a slice, and
  // never with time.
  claim every method except [clone, deliver, reclaim] { keeps_slices(old @devices, @devices, none) }
  // One edit's clock is covered by another's exactly when the second had seen the first.
  claim every number, first in @history.edits {
    every second in @history.edits {
      is_at_most(first.made.clock, second.made.clock) == second.seen.has(number)
    }
  }
  // The true history of edits only changes when one is made.
  claim every method except [set] { @history.edits == (old @history).edits }
  // Whoever has the whole line has a clock of one counter, and keeps no other.
  claim every _, device in @devices {
    if device.slice is :whole {
      device.replica.clock is :flat(_) and device.salvaged == nothing_salvaged
    }
  }
  // The ledger is sound, and it's about these devices and messages.
  claim @ledger.is_sound() and @ledger.members.size == @next_name
  claim every name, device in @devices { device.name == name and @ledger.lists_device(device) }
  claim every _, message in @mail { @ledger.lists_message(message) }
  // So is the history.
  claim are_sound(@history.edits, @ledger.peak) and are_in_order(@history.edits)
  claim @history.seen_by_device.size == @next_name
    and @history.seen_by_message.size == @next_message
  claim every name, device in @devices {
    0 <= name < @history.seen_by_device.size
      and is_exact(device.replica.clock, @history.seen_by_device[name], @history.edits)
  }
  claim every id, message in @mail {
    0 <= id < @history.seen_by_message.size
      and is_exact(message.replica.clock, @history.seen_by_message[id], @history.edits)
  }
  claim every name, device in @devices {
    accounts_for(device.replica.edits, @history.seen_by_device[name], @history.edits)
  }
  claim every id, message in @mail {
    accounts_for(message.replica.edits, @history.seen_by_message[id], @history.edits)
  }

// Once every slice is back with one device, its clock is one counter.
pub proof fn nothing_is_left_behind(fleet: Fleet, name: Name) {
  require fleet.devices.has(name)
  require every point: Point { has_point(fleet.devices[name].slice, point) }
  claim fleet.devices[name].replica.clock is :flat(_)
  claim fleet.devices[name].salvaged == nothing_salvaged

  slice.tidy_is_whole(fleet.devices[name].slice)
}

// What `compare` says of any two edits is what really happened, and only an edit is the same as
// itself.
pub proof fn comparisons_are_true(fleet: Fleet, a: Int, b: Int) {
  spec edits = fleet.history.edits

  require 0 <= a < edits.size and 0 <= b < edits.size

  claim is_true_order(edits[a].made.clock.compare(edits[b].made.clock), edits, a, b)
}

// At any time, a device holds just the edits that it has seen, apart from those that had been seen
// by another edit to the same setting that it has seen. This mentions no clock.
pub proof fn devices_hold_the_latest_edits(fleet: Fleet, name: Name) {
  require fleet.devices.has(name)

  spec edits = fleet.history.edits
  spec seen = fleet.history.seen_by_device[name]
  spec held = fleet.devices[name].replica.edits
  claim every kept in held {
    any past in edits { past.made == kept }
  }

  claim every number in 0..edits.size {
    held.has(edits[number].made)
      == (seen.has(number)
        and not any later in 0..edits.size { seen.has(later) and supersedes(edits, later, number) })
  }
}

spec fn keeps_slices(was: Map<Name, Device>, now: Map<Name, Device>, apart_from: Name?) -> Bool {
  every name, device in was {
    if name != apart_from and now.get(name) is some(later) { later.slice == device.slice }
  }
}

pub fn Fleet.new(timing: Timing) -> Fleet {
  var devices = Map<Name, Device>()
  devices[first_name] = Device.first(first_name, timing)
  Fleet {
    devices,
    mail: Map(),
    remains: Map(),
    next_name: first_name + 1,
    next_message: 0,
    ledger: proof_only(ledger.first_ledger()),
    history: proof_only(history.first_history()),
  }
}

pub data NewClone { name: Name, handover: Handover }

// Returns none unless the parent is active.
pub fn Fleet.clone(edit self, parent: Name) -> NewClone? {
  require @devices.has(parent)
  claim (result is not none) == ((old @devices)[parent].phase is :active)
  claim keeps_slices(old @devices, @devices, parent)

  name = @next_name
  cloning = try @devices[parent].clone(name)
  spec kept = @devices[parent].slice
  proof ledger.giving_is_sound(@ledger, parent, kept, cloning.handover)
  @ledger = proof_only(@ledger.with_handover(parent, kept, cloning.handover))
  proof ledger.newcomer_is_sound(@ledger)
  @ledger = proof_only(@ledger.with_newcomer())

  // A new clone has seen nothing, and holds nothing.
  prove is_exact(cloning.child.replica.clock, [], @history.edits)
  prove accounts_for(cloning.child.replica.edits, [], @history.edits)
  @history = proof_only(@history.with_newcomer())
  @devices[name] = cloning.child
  @next_name += 1
  NewClone { name, handover: cloning.handover }
}

// Returns none if the device has no slice.
pub fn Fleet.set(edit self, name: Name, setting: Str, value: Str) -> Edit? {
  require @devices.has(name)
  claim (result is none) == ((old @devices)[name].slice is :empty)
  claim if result is some(made) {
    @history.edits.size == (old @history).edits.size + 1
      and @history.edits[@history.edits.size - 1].made == made
      and @history.edits[..@history.edits.size - 1] == (old @history).edits
      and made.setting == setting
      and made.new_value == value
  }

  // Each edit's mark is higher than any earlier one at that point.
  claim if result is some(made) {
    every past in (old @history).edits {
      point_at(past.made.mark.digits) != point_at(made.mark.digits)
        or past.made.mark.count < made.mark.count
    }
  }

  spec was = @devices[name]
  made = try @devices[name].set(setting, value)
  proof history.editing_is_exact(@history, @ledger.peak, name, was.slice, was.replica.clock, made)

  // No other device seems to have seen the new edit.
  prove every other, device in @devices {
    other == name or not reaches(device.replica.clock, made.mark)
  }

  proof history.editing_accounts_for_all(
    @history,
    name,
    was.replica.edits,
    made,
    @devices[name].replica.edits,
  )
  @history = proof_only(@history.with_edit(name, made))

  // So their clocks still agree with what they've seen.
  prove every other, device in @devices {
    other == name or is_exact(device.replica.clock, @history.seen_by_device[other], @history.edits)
  }

  proof ledger.new_clock_is_sound(@ledger, name, made.clock)
  @ledger = proof_only(@ledger.with_member(name, @devices[name].slice, made.clock))
  made
}

// Whether any device that's still there has seen an edit, by what really happened.
pub spec fn Fleet.remembers(self, number: Int) -> Bool {
  any name, _ in @devices { @history.seen_by_device[name].has(number) }
}

pub fn Fleet.has_seen(self, made: Edit) -> Bool {
  claim every number, past in @history.edits {
    if past.made == made { result == @remembers(number) }
  }

  @devices.any((_, device) => device.replica.has_seen(made))
}

// Returns false unless the device is an active clone that expects no slice.
pub fn Fleet.retire(edit self, name: Name) -> Bool {
  require @devices.has(name)

  @devices[name].retire()
}

// Lets a round pass for one device, and returns what it sent.
pub fn Fleet.tick(edit self, name: Name) -> List<MessageId> {
  require @devices.has(name)

  var sent = List<MessageId>()
  messages = @devices[name].tick()
  for message in messages {
    invariant identical(@ledger, old @ledger) and keeps_slices(old @devices, @devices, none)

    sent.push(@post(message))
  }

  sent
}

pub data Delivery { outcome: Outcome, reply: MessageId? }

// The message stays in the mail, so it can be delivered again.
pub fn Fleet.deliver(edit self, id: MessageId, name: Name) -> Delivery {
  require @mail.has(id) and @devices.has(name)
  claim keeps_slices(old @devices, @devices, name)

  // A handover that reaches its address is accepted exactly if it's still open, unless that
  // device has retired.
  claim if old @mail[id].body is :handover(handover)
      and (old @ledger).is_at(name, handover.to)
      and (old @devices)[name].phase is not :retired {
    (result.outcome is :accepted(_)) == (old @ledger).is_open(handover)
  }

  edit device = @devices[name]
  message = @mail[id]
  spec was = device
  reaction = device.receive(message)
  spec merged = merged_clock(reaction.outcome, was, message, device)
  proof ledger.delivery_is_sound(@ledger, was, message, reaction.outcome, merged, device)

  // The merged clock, and the merged edits, agree with all that either side had seen.
  proof history.merging_is_exact(
    @history.edits,
    was.replica.clock,
    @history.seen_by_device[name],
    message.replica.clock,
    @history.seen_by_message[id],
    merged,
  )
  proof history.merging_accounts_for_all(
    @history.edits,
    @ledger.peak,
    was.replica,
    @history.seen_by_device[name],
    message.replica,
    @history.seen_by_message[id],
    device.replica.edits,
  )
  @history = proof_only(@history.with_delivery(id, name))
  proof history.raising_is_exact(
    @history.edits,
    @ledger.peak,
    device.slice,
    merged,
    @history.seen_by_device[name],
    device.replica.clock,
  )
  @ledger = proof_only(@ledger.after_delivery(reaction.outcome, merged, device))

  var reply: MessageId? = none
  if reaction.reply is some(answer) { reply = @post(answer) }
  Delivery { outcome: reaction.outcome, reply }
}

// Removes a device and keeps nothing of it, so any slice that it still has is stranded for good.
pub fn Fleet.discard(edit self, name: Name) { _ = @devices.swap_remove(name) }

// Removes a device but keeps its remains, so that its slice can be reclaimed, if it has one.
pub fn Fleet.destroy(edit self, name: Name) {
  require @devices.has(name)
  claim not @devices.has(name) and @remains.has(name) == (old @devices[name].slice is not :empty)
  claim if @remains.get(name) is some(left) { left.slice == old @devices[name].slice }

  remains = @devices[name].remains()
  @discard(name)
  if remains.slice is not :empty { @remains[name] = remains }
}

// Whether the first device has really seen each edit whose mark is in the slice.
pub spec fn Fleet.is_caught_up(self, slice: Slice) -> Bool {
  has_seen_all_in(slice, @history.seen_by_device[first_name], @history.edits)
}

// A quick test for `is_caught_up`. If it's false, the first device may have missed only events
// that record a slice being accepted.
pub fn Fleet.has_heard_the_last_of(self, name: Name) -> Bool {
  require @remains.has(name) and @devices.has(first_name)
  claim if result { @is_caught_up(@remains[name].slice) }

  left = @remains[name]
  not left.clock.is_ahead_of(@devices[first_name].replica.clock, left.slice)
}

// Gives a destroyed device's slice to the first device.
pub fn Fleet.reclaim(edit self, name: Name) {
  require @remains.has(name) and @devices.has(first_name)
  proved require @is_caught_up(@remains[name].slice)

  // The first device gets just that slice, which is no longer stranded, and no other slice moves.
  claim is_union(
    @devices[first_name].slice,
    old @devices[first_name].slice,
    old @remains[name].slice,
  )
  claim not @remains.has(name) and @ledger.members[name].slice is :empty
  claim every other, member in (old @ledger).members {
    other == first_name or other == name or @ledger.members.get(other) == member
  }

  claim keeps_slices(old @devices, @devices, first_name)

  // No message is sent, nobody sees an edit, and the first device's settings stay as they were.
  claim identical(@mail, old @mail) and identical(@history, old @history)
  claim @devices[first_name].replica.edits == old @devices[first_name].replica.edits

  edit device = @devices[first_name]
  remains = @remains[name]
  spec was = device
  device.reclaim(remains)
  proof history.reclaiming_is_exact(
    @history.edits,
    @ledger.peak,
    was.slice,
    remains.slice,
    device.slice,
    was.replica.clock,
    @history.seen_by_device[first_name],
    device.replica.clock,
  )
  spec merged = maximum(remains.clock, remains.salvaged)
  proof ledger.reclaiming_is_sound(@ledger, was, name, remains, merged, device)
  @ledger = proof_only(@ledger.after_reclaim(name, device))
  _ = @remains.swap_remove(name)
}

// Frees a message that won't be delivered again.
pub fn Fleet.forget(edit self, id: MessageId) { _ = @mail.swap_remove(id) }

fn Fleet.post(edit self, take message: Message) -> MessageId {
  proved require @ledger.lists_message(message)
  proved require @devices.get(message.sender) is some(sender) and sender.replica == message.replica

  id = @next_message
  @history = proof_only(@history.with_message(message.sender))
  @mail[id] = message
  @next_message += 1
  id
}
