// The device lab: it clones, uses, crashes and retires devices at random, a round at a time. All
// that it does to them goes through the fleet, so the fleet's claims hold for every run.
import cli
import random
import ./device { Device, Handover, Name, Timing }
import ./edits { Edit }
import ./fleet { Fleet, MessageId, first_name }
import ./network { Faults, Network, Percent, Rounds }
import ./slice { Slice }

pub type Count = Int where it >= 1
pub type FleetSize = Int where it >= 2
pub type RoundsOrNever = Int where it >= 0

// Simulates a lab of short-lived devices that edit shared settings, and reports on conflicts, clock
// sizes and stranded slices.
pub data Plan {
  seed: Int = 1,                      // the same seed repeats a run
  clones: Count = 500,                // how many clones to make in all
  devices: FleetSize = 20,            // the most devices at once
  lifetime: Rounds = 60,              // average rounds before a clone tries to retire
  settings: Count = 8,                // how many settings the devices share
  edit_every: Rounds = 20,            // average rounds between a device's edits
  crash_every: RoundsOrNever = 1000,  // average rounds between a device's crashes, or 0 for none
  fatal: Percent = 20,                // percent of crashes that a clone never comes back from
  loss: Percent = 10,                 // percent of messages lost
  repeat: Percent = 10,               // percent of messages that arrive again, much later
  delay: Rounds = 3,                  // the most rounds that a message takes
  patience: Rounds = 20,              // rounds that a device keeps resending a handover
  trace: Bool = false,                // print each event before the report
  script: Bool = false,               // follow commands from standard input, with no other option
}

pub Plan is cli.Cli

pub type Event =
  | cloned(Name, Handover)
  | edited(Edit)
  | found_conflict(setting: Text, values: List<Text>)
  | returned(Handover)
  | accepted(Handover)
  | ignored_repeat(Handover)
  | finished
  | never_started
  | crashed
  | restarted
  | died(Slice)

pub data Entry { round: Int, device: Name, event: Event }

data Emulator { born: Int, down_until: Int? = none }

pub type Lab {
  pub readonly plan: Plan,
  pub readonly round: Int,
  pub readonly fleet: Fleet,
  pub readonly network: Network,
  rng: random.Rng,
  emulators: Map<Name, Emulator>,
  edits_made: Int,
  values_in_conflict: Set<Text>,
  log: List<Entry>,
}

pub fn Lab.new(plan: Plan) -> Lab {
  faults = Faults { loss: plan.loss, repeat: plan.repeat, max_delay: plan.delay }
  Lab {
    plan,
    round: 0,
    fleet: Fleet.new(Timing { patience: plan.patience, round_trip: 2 * plan.delay }),
    network: Network.new(faults, random.stream(plan.seed, 0)),
    rng: random.stream(plan.seed, 1),
    emulators: Map.of_pairs([(first_name, Emulator { born: 0 })]),
    edits_made: 0,
    values_in_conflict: Set(),
    log: [],
  }
}

pub fn Lab.clones_made(self) -> Int { @fleet.next_name - first_name - 1 }

// The run ends when every clone has come and gone, and nothing more can arrive.
pub fn Lab.is_done(self) -> Bool {
  @clones_made() == @plan.clones and @fleet.devices.size == 1 and @network.is_empty()
}

// Runs the next round, and returns what happened in it.
pub fn Lab.step(edit self) -> List<Entry> {
  var running = @begin_round()
  @rng.shuffle(edit running)  // Otherwise the first few devices would make most of the clones.
  for name in running {
    @look_for_conflicts(name)
    @use_device(name)
    @end_turn(name)
  }

  replace(edit @log, [])
}

// Delivers the round's messages, and returns the devices that get a turn in it.
fn Lab.begin_round(edit self) -> List<Name> {
  @round += 1
  @restart_devices()
  running =
    @emulators.filter_map((name, emulator) => if emulator.down_until is none { name } else { none })
  for arrival in @network.take_arrivals(@round) {
    if @receiver(arrival.id, running) is some(name) { @deliver(arrival.id, name) }
    if not arrival.comes_again { @fleet.forget(arrival.id) }
  }

  running
}

fn Lab.restart_devices(edit self) {
  for name, edit emulator in @emulators {
    if emulator.down_until == @round {
      emulator.down_until = none
      @log.push(Entry { round: @round, device: name, event: :restarted })
    }
  }
}

// Gossip reaches one other device at random. Any other message is broadcast, and each device checks
// the address. A device that's down misses its messages.
fn Lab.receiver(edit self, id: MessageId, running: [Name]) -> Name? {
  message = @fleet.mail[id]
  if message.address() is some(address) {
    return running.first_where(name => @fleet.devices[name].is_at(address))
  }

  @rng.choice(running.filter(name => name != message.sender))
}

fn Lab.deliver(edit self, id: MessageId, name: Name) {
  delivery = @fleet.deliver(id, name)
  match delivery.outcome {
    :nothing => {}
    :accepted(handover) => @record(name, :accepted(handover))
    :repeated(handover) => @record(name, :ignored_repeat(handover))
    :returned(handover) => @record(name, :returned(handover))
  }

  if delivery.reply is some(reply) { @send(reply) }
}

fn Lab.send(edit self, id: MessageId) {
  has_nobody_to_hear = @fleet.devices.size == 1
  if has_nobody_to_hear or not @network.send(id, @round) { @fleet.forget(id) }
}

spec fn has_rival(held: [Edit], value: Str) -> Bool {
  any made in held {
    made.new_value == value and held.count(other => other.setting == made.setting) >= 2
  }
}

// Records a conflict if it has an edit that wasn't in any before.
fn Lab.look_for_conflicts(edit self, name: Name) {
  require @fleet.devices.has(name)

  // It notes each edit that the device holds beside a rival, and no other.
  claim every value: Text {
    @values_in_conflict.has(value)
      == ((old @values_in_conflict).has(value)
        or has_rival(old @fleet.devices[name].replica.edits, value))
  }

  held = @fleet.devices[name].replica.values()
  for setting, values in held {
    invariant every value: Text {
      @values_in_conflict.has(value)
        == ((old @values_in_conflict).has(value) or any done, rivals in held {
          not _rest.has(done) and rivals.size >= 2 and rivals.has(value)
        })
    }

    if values.size > 1 and values.any(value => not @values_in_conflict.has(value)) {
      @values_in_conflict.extend(values)
      @record(name, :found_conflict(setting, values))
    }
  }
}

fn Lab.use_device(edit self, name: Name) {
  if @fleet.devices[name].phase is :active {
    if @once_in(@plan.edit_every) { @edit_setting(name) }
    if @has_room() and @once_in(4) { @clone(name) }
    if @once_in(@plan.lifetime) { _ = @fleet.retire(name) }
  }

  for id in @fleet.tick(name) { @send(id) }
}

fn Lab.has_room(self) -> Bool {
  @clones_made() < @plan.clones and @fleet.devices.size < @plan.devices
}

// Each edit has a value of its own, so that a value says which edit it came from.
fn Lab.edit_setting(edit self, name: Name) {
  @edits_made += 1
  setting = "setting-{@rng.between(1, @plan.settings)}"
  made = @fleet.set(name, setting, "v{@edits_made}") else panic("an active device has a slice")
  @record(name, :edited(made))
}

fn Lab.clone(edit self, parent: Name) {
  clone = @fleet.clone(parent) else panic("an active device can be cloned")
  @emulators[clone.name] = Emulator { born: @round }
  @record(parent, :cloned(clone.name, clone.handover))
}

fn Lab.end_turn(edit self, name: Name) {
  device = @fleet.devices[name]
  is_overdue = @round >= @emulators[name].born + @plan.patience + @plan.delay
  if device.is_finished() {
    @discard(name, :finished)
  } else if device.phase is :waiting and is_overdue {
    @discard(name, :never_started)
  } else if @plan.crash_every > 0 and @once_in(@plan.crash_every) {
    @crash(name)
  }
}

// The first device always comes back, so that the lab has something to clone. About half of the
// crashes outlast the other devices' patience.
fn Lab.crash(edit self, name: Name) {
  if name != first_name and @rng.below(100) < @plan.fatal {
    return @discard(name, :died(@fleet.devices[name].slice))
  }

  @emulators[name].down_until = @round + 1 + @rng.between(1, 2 * @plan.patience)
  @record(name, :crashed)
}

fn Lab.discard(edit self, name: Name, take event: Event) {
  @fleet.discard(name)
  _ = @emulators.swap_remove(name)
  @record(name, event)
}

fn Lab.once_in(edit self, rounds: Count) -> Bool { @rng.below(rounds) == 0 }

fn Lab.record(edit self, device: Name, take event: Event) {
  @log.push(Entry { round: @round, device, event })
}
