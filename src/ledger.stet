// Why slices never overlap. This is only for proofs: the ledger is what an observer who saw every
// step would write down, and no device has one. Each step has a lemma that it keeps `is_sound`.
import ./clock { TreeClock, count_at, is_ahead, is_at_most, is_maximum, is_raised_within, maximum }
import ./device {
  Address, Device, Handover, Message, Outcome, Remains, is_salvage_of, can_tell_spent, is_outcome,
  is_reclaim, nothing_salvaged, shows_spent,
}
import ./point { Point, point_at }
import ./slice { Slice, are_apart, has_point, is_union }

pub data Member { slice: Slice, clock: TreeClock, salvaged: TreeClock }

pub spec data Ledger {
  members: List<Member>,      // every device that there has been, by name, as it last was
  handovers: List<Handover>,  // every handover that there has been
  peak: TreeClock,            // the highest count that each point has reached
}

// A handover is open until there's been an event in its slice.
pub spec fn Ledger.is_open(self, handover: Handover) -> Bool {
  not is_ahead(@peak, handover.clock, handover.slice)
}

pub spec fn Ledger.is_sound(self) -> Bool {
  opaque
  @has_no_overlap()
    and @has_no_gap()
    and @has_current_owners()
    and @has_true_salvage()
    and @knows_what_is_spent()
}

pub spec fn Ledger.has_no_overlap(self) -> Bool {
  (every i, a in @members {
    every j, b in @members { i == j or are_apart(a.slice, b.slice) }
  })
    and every handover in @handovers {
      if @is_open(handover) {
        (every member in @members { are_apart(member.slice, handover.slice) })
          and every other in @handovers {
            other == handover or not @is_open(other) or are_apart(other.slice, handover.slice)
          }
      }
    }
}

pub spec fn Ledger.has_no_gap(self) -> Bool {
  every point: Point {
    (any member in @members { has_point(member.slice, point) })
      or any handover in @handovers { @is_open(handover) and has_point(handover.slice, point) }
  }
}

// Nobody has seen more of a slice than its owner has.
pub spec fn Ledger.has_current_owners(self) -> Bool {
  is_at_most(:flat(0), @peak) and every member in @members {
    is_at_most(member.clock, @peak) and not is_ahead(@peak, member.clock, member.slice)
  }
}

// A salvaged clock only shows events that have happened.
pub spec fn Ledger.has_true_salvage(self) -> Bool {
  (every member in @members { is_at_most(member.salvaged, @peak) })
    and every handover in @handovers { is_at_most(handover.salvaged, @peak) }
}

// Whoever a spent handover could be delivered to, now or later, can tell that it's spent.
pub spec fn Ledger.knows_what_is_spent(self) -> Bool {
  every spent in @handovers {
    @is_open(spent) or match spent.to {
      :device(name) => 0 <= name < @members.size and shows_spent(@members[name].clock, spent)
      :holder(point) => (every member in @members {
        if has_point(member.slice, point_at(point)) {
          can_tell_spent(member.clock, member.salvaged, spent)
        }
      })
        and every open in @handovers {
          if @is_open(open) and has_point(open.slice, point_at(point)) {
            can_tell_spent(open.clock, open.salvaged, spent)
          }
        }
    }
  }
}

pub spec fn Ledger.is_at(self, name: Int, address: Address) -> Bool {
  match address {
    :device(to) => to == name
    :holder(point) => 0 <= name < @members.size and has_point(@members[name].slice, point_at(point))
  }
}

pub spec fn Ledger.lists_device(self, device: Device) -> Bool {
  0 <= device.name < @members.size
    and @members[device.name]
      == Member { slice: device.slice, clock: device.replica.clock, salvaged: device.salvaged }
    and every sending in device.outbox { @handovers.has(sending.handover) }
}

pub spec fn Ledger.lists_remains(self, name: Int, remains: Remains) -> Bool {
  0 <= name < @members.size
    and @members[name]
      == Member { slice: remains.slice, clock: remains.clock, salvaged: remains.salvaged }
}

pub spec fn Ledger.lists_message(self, message: Message) -> Bool {
  is_at_most(message.replica.clock, @peak)
    and if message.body is :handover(handover) { @handovers.has(handover) }
}

pub spec fn first_ledger() -> Ledger {
  claim result.is_sound()

  Ledger {
    members: [Member { slice: :whole, clock: :flat(0), salvaged: nothing_salvaged }],
    handovers: [],
    peak: :flat(0),
  }
}

pub spec fn Ledger.with_newcomer(self) -> Ledger {
  Ledger {
    ..self,
    members: @members + [Member { slice: :empty, clock: :flat(0), salvaged: nothing_salvaged }],
  }
}

pub proof fn newcomer_is_sound(ledger: Ledger) {
  require ledger.is_sound()
  claim ledger.with_newcomer().is_sound()
}

pub spec fn Ledger.with_member(self, name: Int, slice: Slice, clock: TreeClock) -> Ledger {
  require 0 <= name < @members.size

  Ledger {
    ..self,
    members: @members.with_item_at(name, Member { ..@members[name], slice, clock }),
    peak: maximum(@peak, clock),
  }
}

// A device may learn any counts that have been reached, and may raise those in its own slice.
pub proof fn new_clock_is_sound(ledger: Ledger, name: Int, clock: TreeClock) {
  require ledger.is_sound() and 0 <= name < ledger.members.size
  require is_at_most(ledger.members[name].clock, clock)
  require every point: Point {
    has_point(ledger.members[name].slice, point)
      or count_at(clock, point) <= count_at(ledger.peak, point)
  }

  claim ledger.with_member(name, ledger.members[name].slice, clock).is_sound()
  claim every handover in ledger.handovers {
    ledger.with_member(name, ledger.members[name].slice, clock).is_open(handover)
      == ledger.is_open(handover)
  }
}

pub spec fn Ledger.with_handover(self, name: Int, kept: Slice, handover: Handover) -> Ledger {
  require 0 <= name < @members.size

  Ledger {
    ..self,
    members: @members.with_item_at(name, Member { ..@members[name], slice: kept }),
    handovers: @handovers + [handover],
  }
}

pub proof fn giving_is_sound(ledger: Ledger, name: Int, kept: Slice, handover: Handover) {
  require ledger.is_sound() and 0 <= name < ledger.members.size
  require is_union(ledger.members[name].slice, kept, handover.slice)
    and are_apart(kept, handover.slice)
  require handover.clock == ledger.members[name].clock
  require handover.salvaged == ledger.members[name].salvaged
  claim ledger.with_handover(name, kept, handover).is_sound()
  claim ledger.is_open(handover)
}

pub spec fn Ledger.with_salvaged(self, name: Int, salvaged: TreeClock) -> Ledger {
  require 0 <= name < @members.size

  Ledger { ..self, members: @members.with_item_at(name, Member { ..@members[name], salvaged }) }
}

pub proof fn accepting_is_sound(
  ledger: Ledger,
  name: Int,
  handover: Handover,
  slice: Slice,
  clock: TreeClock,
  salvaged: TreeClock,
) {
  require ledger.is_sound() and 0 <= name < ledger.members.size
  require ledger.handovers.has(handover) and ledger.is_at(name, handover.to)
  require is_at_most(handover.clock, ledger.members[name].clock)
  require not can_tell_spent(ledger.members[name].clock, ledger.members[name].salvaged, handover)
  require is_union(slice, ledger.members[name].slice, handover.slice)
  require is_raised_within(clock, ledger.members[name].clock, slice)
    and shows_spent(clock, handover)
  require is_salvage_of(salvaged, ledger.members[name].salvaged, handover.salvaged, clock)
  claim ledger.is_open(handover)
  claim ledger.with_member(name, slice, clock).with_salvaged(name, salvaged).is_sound()
  claim if slice is :whole { salvaged == nothing_salvaged }

  was = ledger.members[name]
  next = ledger.with_member(name, slice, clock).with_salvaged(name, salvaged)
  prove every other in ledger.handovers {
    next.is_open(other) == (ledger.is_open(other) and other != handover)
  }

  // The new owner can tell all that it, or the old owner, could.
  prove every spent in ledger.handovers {
    if can_tell_spent(was.clock, was.salvaged, spent)
        or can_tell_spent(handover.clock, handover.salvaged, spent) {
      can_tell_spent(clock, salvaged, spent)
    }
  }

  prove next.knows_what_is_spent()
}

pub spec fn Ledger.after_delivery(
  self,
  outcome: Outcome,
  merged: TreeClock,
  now: Device,
) -> Ledger {
  opaque

  require 0 <= now.name < @members.size

  informed = @with_member(now.name, @members[now.name].slice, merged)
  match outcome {
    :accepted(_) => informed.with_member(now.name, now.slice, now.replica.clock)
      .with_salvaged(now.name, now.salvaged)
    :returned(handover) => informed.with_handover(now.name, :empty, handover)
    :nothing | :repeated(_) => informed
  }
}

// Whatever was true of the messages and of the other devices is still true.
pub spec fn Ledger.follows(self, earlier: Ledger, name: Int) -> Bool {
  is_at_most(earlier.peak, @peak)
    and (every handover in earlier.handovers { @handovers.has(handover) })
    and @members.size == earlier.members.size
    and every i, member in earlier.members { i == name or @members[i] == member }
}

pub proof fn delivery_is_sound(
  ledger: Ledger,
  was: Device,
  message: Message,
  outcome: Outcome,
  merged: TreeClock,
  now: Device,
) {
  require ledger.is_sound() and ledger.lists_device(was) and ledger.lists_message(message)
  require is_maximum(merged, was.replica.clock, message.replica.clock)
  require now.name == was.name and is_outcome(outcome, was, message.body, merged, now)
  require every sending in now.outbox {
    was.outbox.has(sending) or outcome == :returned(sending.handover)
  }

  spec next = ledger.after_delivery(outcome, merged, now)
  claim next.is_sound() and next.follows(ledger, now.name)
  claim next.lists_device(now) and is_at_most(now.replica.clock, next.peak)
  claim if message.body is :handover(handover) and was.is_at(handover.to) {
    can_tell_spent(merged, was.salvaged, handover) != ledger.is_open(handover)
  }

  claim if outcome is :accepted(_) and now.slice is :whole { now.salvaged == nothing_salvaged }

  new_clock_is_sound(ledger, was.name, merged)
  informed = ledger.with_member(was.name, was.slice, merged)
  match outcome {
    :accepted(handover) =>
      accepting_is_sound(informed, was.name, handover, now.slice, now.replica.clock, now.salvaged)
    :returned(handover) => giving_is_sound(informed, was.name, :empty, handover)
    :nothing | :repeated(_) => {}
  }
}

pub spec fn Ledger.after_reclaim(self, gone: Int, now: Device) -> Ledger {
  require 0 <= gone < @members.size and 0 <= now.name < @members.size

  members = @members.with_item_at(gone, Member { ..@members[gone], slice: :empty })
  Ledger { ..self, members }.with_member(now.name, now.slice, now.replica.clock)
    .with_salvaged(now.name, now.salvaged)
}

pub proof fn reclaiming_is_sound(
  ledger: Ledger,
  was: Device,
  gone: Int,
  remains: Remains,
  merged: TreeClock,
  now: Device,
) {
  require ledger.is_sound() and ledger.lists_device(was) and ledger.lists_remains(gone, remains)
  require is_maximum(merged, remains.clock, remains.salvaged)
  require gone != was.name and now.name == was.name and is_reclaim(was, remains, merged, now)

  claim ledger.after_reclaim(gone, now).is_sound()
  claim if now.slice is :whole { now.salvaged == nothing_salvaged }

  next = ledger.after_reclaim(gone, now)
  prove every handover in ledger.handovers { next.is_open(handover) == ledger.is_open(handover) }

  // The new owner can tell all that it, or the destroyed device, could.
  prove every spent in ledger.handovers {
    if can_tell_spent(was.replica.clock, was.salvaged, spent)
        or can_tell_spent(remains.clock, remains.salvaged, spent) {
      can_tell_spent(now.replica.clock, now.salvaged, spent)
    }
  }

  prove next.has_no_overlap()
  prove next.has_no_gap()
  prove next.knows_what_is_spent()
}
