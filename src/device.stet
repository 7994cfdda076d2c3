// The rules that each device follows. A device uses no ports: it's told of messages and of time
// passing, and returns the messages to send. Its state must be saved before those are sent.
//
// A device keeps no list of other devices, or of the handovers that it has accepted. It gives a
// slice up before it sends it, and whoever accepts a slice records an event in it. A clock that has
// that event shows that the handover is spent, and so does every later clock.
//
// Whoever reclaims a destroyed device's slice has to know which handovers that device had accepted.
// Merging its clock would claim to have seen its edits, so that clock is kept apart, as the
// salvaged clock, and goes on with each handover.
import ./clock { TreeClock, is_ahead, is_at_most, is_maximum, is_raised_within, maximum }
import ./edits { Edit }
import ./point { Digits, rounded_down }
import ./replica { Replica, is_merge }
import ./slice { Slice, are_apart, first_point_of, has_point, is_tidy, is_union }

// The lab gives each device a name that it has never used before.
pub type Name = Int

// How many rounds a device keeps trying, when it gets no answer.
pub type Patience = Int where it >= 1

// `round_trip` is the most rounds that a message and its answer take, if neither is lost. A wrong
// one may strand a slice, but never gives it two owners.
pub data Timing { patience: Patience, round_trip: Size }

// A slice is returned to whoever holds a point, since the device that held it may retire meanwhile.
// A clock goes along with each slice, so a holder knows what the earlier holders accepted.
pub type Address = device(Name) | holder(Digits)

// A slice on its way to a new owner, with both of the old owner's clocks when it gave it up.
pub type Handover {
  pub readonly to: Address,
  pub readonly slice: Slice,
  pub readonly clock: TreeClock,
  pub readonly salvaged: TreeClock,
}
  claim is_tidy(@slice) and @slice is not :empty

pub type Body =
  | gossip  // for any other device
  | handover(Handover)
  | acknowledgment(Name)  // tells this device that its handover is spent, by the message's clock
  | seek_heir(Digits)     // asks whether the holder of this point is there to take a slice back
  | offer(Name, Digits)   // tells this device that it is, and gives its own first point

// Every message carries all that its sender has seen.
pub type Message {
  pub readonly sender: Name,
  pub readonly replica: Replica,
  pub readonly body: Body,
}
  claim if @body is :handover(handover) { is_at_most(handover.clock, @replica.clock) }

// Returns none if any device will do.
pub fn Message.address(self) -> Address? {
  match @body {
    :gossip => none
    :handover(handover) => handover.to
    :acknowledgment(name) | :offer(name, _) => :device(name)
    :seek_heir(point) => :holder(point)
  }
}

pub type Phase =
  | waiting  // a new clone, whose slice hasn't arrived
  | active
  | leaving(Search)  // it keeps its slice until an heir answers
  | retired

pub data Search { heir: Digits, rounds_left: Int }

pub data Sending { handover: Handover, rounds_left: Int }

pub const nothing_salvaged: TreeClock = :flat(0)

pub type Device {
  pub readonly name: Name,
  pub readonly phase: Phase,
  pub readonly slice: Slice,
  pub readonly replica: Replica,
  pub readonly outbox: List<Sending>,
  pub readonly salvaged: TreeClock = nothing_salvaged,  // from destroyed devices
  home: Digits?,  // the first point of its parent's slice, or none if it has no parent
  timing: Timing,
  rounds_promised: Size = 0,  // how long it stays for a slice that it has offered to take
}
  claim is_tidy(@slice) and (@slice is :empty) == (@phase is :waiting | :retired)
  claim every sending in @outbox { is_at_most(sending.handover.clock, @replica.clock) }
  // An heir doesn't start to leave until the rounds that it promised have passed.
  claim @rounds_promised == 0 or @phase is :active

// What a message made a device do, apart from learning what its sender had seen.
pub type Outcome = nothing | accepted(Handover) | repeated(Handover) | returned(Handover)

pub data Reaction { outcome: Outcome = :nothing, reply: Message? = none }

// The device that all the others descend from. It starts with the whole line.
pub fn Device.first(name: Name, timing: Timing) -> Device {
  Device {
    name,
    phase: :active,
    slice: :whole,
    replica: Replica.new(),
    outbox: [],
    home: none,
    timing,
  }
}

pub data Cloning { child: Device, handover: Handover }

// Makes a clone, and starts to hand it part of this slice. Returns none unless this is active.
pub fn Device.clone(edit self, name: Name) -> Cloning? {
  claim (result is not none) == (old @phase is :active)
  claim if result is some(cloning) {
    is_union(old @slice, @slice, cloning.handover.slice)
      and are_apart(@slice, cloning.handover.slice)
  }

  claim first_point_of(@slice) == first_point_of(old @slice)

  if @phase is not :active { return none }
  (kept, given) = @slice.split()
  @slice = kept
  handover = @begin_handover(:device(name), given)
  child = Device {
    name,
    phase: :waiting,
    slice: :empty,
    replica: Replica.new(),
    outbox: [],
    home: kept.first_point(),
    timing: @timing,
  }

  Cloning { child, handover }
}

// Edits a setting. Returns none if the device has no slice to record that in.
pub fn Device.set(edit self, setting: Str, value: Str) -> Edit? {
  claim (result is none) == (@slice is :empty)

  @replica.set(@slice, setting, value)
}

// Starts to look for an heir. Returns false unless this is an active clone that expects no slice.
pub fn Device.retire(edit self) -> Bool {
  if @phase is not :active or @rounds_promised > 0 { return false }
  heir = @home else return false
  @phase = :leaving(Search { heir, rounds_left: @timing.patience })
  true
}

// Whether the device has retired, and has nothing left to send.
pub fn Device.is_finished(self) -> Bool { @phase is :retired and @outbox.is_empty() }

// Lets a round pass, and returns the messages to send. A handover that has run out of rounds is
// no longer sent, but its slice isn't taken back, since it may have arrived or may yet.
pub fn Device.tick(edit self) -> List<Message> {
  // Time alone never changes what a device owns.
  claim @slice == old @slice

  var messages = @outbox.map(sending => @message(:handover(sending.handover)))
  for edit sending in @outbox { sending.rounds_left -= 1 }
  @outbox.retain(sending => sending.rounds_left > 0)
  if @rounds_promised > 0 { @rounds_promised -= 1 }
  if @phase is :leaving(search) {
    messages.push(@message(:seek_heir(search.heir)))
    @phase = :leaving(search.next_round(@timing.patience))
  }

  messages.push(@message(:gossip))
  messages
}

// If an heir stays silent, the search moves on toward 0. So a slice only ever goes to the holder
// of a lower point, and two devices can't be left waiting for each other.
fn Search.next_round(self, patience: Patience) -> Search {
  if @rounds_left > 1 { return Search { ..self, rounds_left: @rounds_left - 1 } }
  Search { heir: rounded_down(@heir), rounds_left: patience }
}

pub fn Device.is_at(self, address: Address) -> Bool {
  match address {
    :device(name) => name == @name
    :holder(point) => @slice.has(point)
  }
}

// Nobody owns a slice while it's being handed over, so an event in it shows that it was accepted.
pub spec fn shows_spent(clock: TreeClock, handover: Handover) -> Bool {
  is_ahead(clock, handover.clock, handover.slice)
}

// Whether a device with this clock and this salvaged clock can tell that the handover is spent.
pub spec fn can_tell_spent(clock: TreeClock, salvaged: TreeClock, handover: Handover) -> Bool {
  shows_spent(clock, handover) or shows_spent(salvaged, handover)
}

// The salvaged clock `now` is the merge of `was` and `more`, unless the device's own covers both.
pub spec fn is_salvage_of(
  now: TreeClock,
  was: TreeClock,
  more: TreeClock,
  clock: TreeClock,
) -> Bool {
  if is_at_most(was, clock) and is_at_most(more, clock) {
    now == nothing_salvaged
  } else {
    is_maximum(now, was, more)
  }
}

// How a message may change a device's slice and clock. `merged` is its clock and the message's.
pub spec fn is_outcome(
  outcome: Outcome,
  was: Device,
  body: Body,
  merged: TreeClock,
  now: Device,
) -> Bool {
  match outcome {
    :accepted(handover) => body == :handover(handover)
      and was.is_at(handover.to)
      and not can_tell_spent(merged, was.salvaged, handover)
      and is_union(now.slice, was.slice, handover.slice)
      and is_raised_within(now.replica.clock, merged, now.slice)
      and shows_spent(now.replica.clock, handover)
      and is_salvage_of(now.salvaged, was.salvaged, handover.salvaged, now.replica.clock)
    :returned(handover) => was.phase is :leaving(_)
      and handover.slice == was.slice
      and handover.clock == merged
      and handover.salvaged == was.salvaged
      and now.slice is :empty
      and now.replica.clock == merged
      and now.salvaged == was.salvaged
    :nothing | :repeated(_) =>
      now.slice == was.slice and now.replica.clock == merged and now.salvaged == was.salvaged
  }
}

// A device's clock once it has heard a message, and before it records that it accepted a slice.
pub spec fn merged_clock(
  outcome: Outcome,
  was: Device,
  message: Message,
  now: Device,
) -> TreeClock {
  if outcome is not :accepted(_) { return now.replica.clock }
  maximum(was.replica.clock, message.replica.clock)
}

spec fn merges_then_acts(outcome: Outcome, was: Device, message: Message, now: Device) -> Bool {
  merged = merged_clock(outcome, was, message, now)
  is_maximum(merged, was.replica.clock, message.replica.clock)
    and is_outcome(outcome, was, message.body, merged, now)
}

// It's safe to give any device any message that has been sent, at any time and any number of times.
pub fn Device.receive(edit self, message: Message) -> Reaction {
  // The device learns all that the sender had seen, whoever the message was for. Apart from that,
  // its slice and clocks only change as the outcome says.
  claim is_merge(@replica.edits, old @replica, message.replica)
  claim merges_then_acts(result.outcome, old self, message, self)
  claim @name == old @name

  // A handover that reaches its address is accepted unless the device has retired, or can tell that
  // it's spent.
  claim if message.body is :handover(handover)
      and (old self).is_at(handover.to)
      and old @phase is not :retired {
    (result.outcome is :accepted(_))
      != can_tell_spent(maximum(old @replica.clock, message.replica.clock), old @salvaged, handover)
  }

  // It begins no handover but the one that it reports, and a reply carries its latest replica.
  claim every sending in @outbox {
    (old @outbox).has(sending) or result.outcome == :returned(sending.handover)
  }

  claim if result.reply is some(reply) {
    reply.replica == @replica and reply.body is not :handover(_)
  }

  // Getting the whole line back makes its clock one counter, and old news leaves it so.
  claim if result.outcome is :accepted(_) and @slice is :whole { @replica.clock is :flat(_) }
  claim if old @replica.clock is :flat(_)
      and is_at_most(message.replica.clock, old @replica.clock) {
    result.outcome is :accepted(_) or @replica.clock == old @replica.clock
  }

  @replica.merge(message.replica)
  @outbox.retain(sending => not sending.handover.is_spent(@replica.clock))
  if message.address() is some(address) and not @is_at(address) { return Reaction {} }
  match message.body {
    :handover(handover) if @phase is not :retired => {
      outcome = @accept(handover)
      Reaction { outcome, reply: @message(:acknowledgment(message.sender)) }
    }
    :seek_heir(_) if @phase is :active => Reaction { reply: @offer_to_inherit(message.sender) }
    :offer(_, point) if @phase is :leaving(_) => Reaction {
      outcome: :returned(@return_slice(point)),
    }
    :gossip | :acknowledgment(_) | :handover(_) | :seek_heir(_) | :offer(_, _) => Reaction {}
  }
}

fn Handover.is_spent(self, clock: TreeClock) -> Bool { clock.is_ahead_of(@clock, @slice) }

fn Device.accept(edit self, handover: Handover) -> Outcome {
  proved require @phase is not :retired

  if handover.is_spent(@replica.clock) or handover.is_spent(@salvaged) {
    return :repeated(handover)
  }

  @slice = @slice.union(handover.slice)
  if @phase is :waiting { @phase = :active }
  @replica.record_acceptance(handover.slice, @slice)
  @salvage(handover.salvaged)
  :accepted(handover)
}

// The salvaged clock is dropped once this device's own shows all that it does.
fn Device.salvage(edit self, more: TreeClock) {
  claim is_salvage_of(@salvaged, old @salvaged, more, @replica.clock)

  all = @salvaged.merge(more)
  @salvaged = if all.is_covered_by(@replica.clock) { nothing_salvaged } else { all }
}

// A return that arrives while its address is changing hands finds nobody, and may not be sent
// again. So an heir gives its first point, which never goes to a clone, and stays for a round trip.
fn Device.offer_to_inherit(edit self, leaver: Name) -> Message {
  proved require @phase is :active

  first = @slice.first_point() else panic("an active device has a slice")
  @rounds_promised = @timing.round_trip
  @message(:offer(leaver, first))
}

fn Device.return_slice(edit self, take heir: Digits) -> Handover {
  proved require @phase is :leaving(_)

  given = replace(edit @slice, :empty)
  @phase = :retired
  @begin_handover(:holder(heir), given)
}

// Starts to send a slice that this device has just given up.
fn Device.begin_handover(edit self, take to: Address, take slice: Slice) -> Handover {
  proved require is_tidy(slice) and slice is not :empty

  handover = Handover { to, slice, clock: @replica.clock, salvaged: @salvaged }
  @outbox.push(Sending { handover, rounds_left: @timing.patience })
  handover
}

// What a lab keeps of a device that it destroys, so that the slice can be reclaimed.
pub data Remains { slice: Slice, clock: TreeClock, salvaged: TreeClock }

pub fn Device.remains(self) -> Remains {
  Remains { slice: @slice, clock: @replica.clock, salvaged: @salvaged }
}

// How a reclaim changes a device. `merged` is the merge of the destroyed device's two clocks.
pub spec fn is_reclaim(was: Device, remains: Remains, merged: TreeClock, now: Device) -> Bool {
  is_union(now.slice, was.slice, remains.slice)
    and is_raised_within(now.replica.clock, was.replica.clock, now.slice)
    and not is_ahead(remains.clock, now.replica.clock, remains.slice)
    and is_salvage_of(now.salvaged, was.salvaged, merged, now.replica.clock)
}

// Takes over a destroyed device's slice. This device must have seen each edit whose mark is in that
// slice, since it will seem to have. It takes no counts from outside the slice, so it needn't have
// seen the other edits that the destroyed device had.
pub fn Device.reclaim(edit self, remains: Remains) {
  require @phase is :active
  proved require is_tidy(remains.slice)
  claim is_reclaim(old self, remains, maximum(remains.clock, remains.salvaged), self)
  claim @name == old @name and @outbox == old @outbox and @replica.edits == old @replica.edits
  claim if @slice is :whole { @replica.clock is :flat(_) }

  @slice = @slice.union(remains.slice)
  @replica.catch_up(remains.clock, remains.slice, @slice)
  @salvage(remains.clock.merge(remains.salvaged))
}

fn Device.message(self, take body: Body) -> Message {
  proved require if body is :handover(handover) { is_at_most(handover.clock, @replica.clock) }

  Message { sender: @name, replica: @replica, body }
}
