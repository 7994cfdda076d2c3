// Runs a fleet on a hostile network, beside a model that has no clocks: it lists the edits that
// each device, message and edit had seen.
import random
import ./clock { Order }

type Seen = Set<Int>
data ModelEdit { made: Edit, seen: Seen }

type Trial {
  fleet: Fleet,
  rng: random.Rng,
  edits: List<ModelEdit> = [],
  seen_by_device: Map<Name, Seen> = Map.of_pairs([(first_name, Seen())]),
  seen_by_message: Map<MessageId, Seen> = Map(),
  handovers: List<MessageId> = [],
  unowned: List<Slice> = [],  // on the way to a device, or destroyed with one
  returns: Int = 0,
  repeats: Int = 0,
  reclaims: Int = 0,
}

fn Trial.step(edit self) {
  name = @rng.choice(@fleet.devices.keys()) else panic("the first device is never destroyed")
  match @rng.below(100) {
    0..=4 => @clone(name)
    5..=16 => @set(name)
    17..=21 => _ = @fleet.retire(name)
    22..=51 => @send(@fleet.tick(name), name)
    52..=74 => if @rng.choice(copy @handovers) is some(id) { @deliver_to_address(id) }
    75..=89 => if @rng.choice(@fleet.mail.keys()) is some(id) { @deliver(id, name) }
    90 => @destroy(name)
    91..=93 => if @rng.choice(@fleet.remains.keys()) is some(gone) { @reclaim(gone) }
    else => if @fleet.devices[name].is_finished() { @destroy(name) }
  }
}

fn Trial.clone(edit self, parent: Name) {
  clone = @fleet.clone(parent) else return
  @seen_by_device[clone.name] = Seen()
  @unowned.push(clone.handover.slice)
}

fn Trial.set(edit self, name: Name) {
  number = @edits.size
  made = @fleet.set(name, "setting {@rng.below(2)}", "{number}") else return
  @seen_by_device[name].add(number)
  seen = @seen_by_device[name]
  for at, earlier in @edits {
    expected: Order = if seen.has(at) { :before } else { :concurrent }
    expect earlier.made.clock.compare(made.clock) == expected
  }

  @edits.push(ModelEdit { made, seen })
}

fn Trial.destroy(edit self, name: Name) {
  if name == first_name { return }
  @unowned.push(@fleet.devices[name].slice)
  @fleet.destroy(name)
}

fn Trial.reclaim(edit self, name: Name) {
  slice = @fleet.remains[name].slice
  for number, past in @edits {
    is_in_slice = slice.has(past.made.mark.digits)
    if is_in_slice and not @seen_by_device[first_name].has(number) { return }
  }

  @fleet.reclaim(name)
  @unowned.remove(@unowned.find(slice) else panic("this slice wasn't stranded"))
  @reclaims += 1
  @check_settings(first_name)
}

// Most messages arrive at once, so that the devices get somewhere. Any may turn up later.
fn Trial.send(edit self, ids: [MessageId], sender: Name) {
  for id in ids { @seen_by_message[id] = @seen_by_device[sender] }
  for id in ids {
    if @fleet.mail[id].body is :handover(_) { @handovers.push(id) }
    if @rng.chance(0.6) { @deliver_to_address(id) }
  }
}

fn Trial.deliver_to_address(edit self, id: MessageId) {
  address = @fleet.mail[id].address() else return
  receivers = @fleet.devices.keys().filter(name => @fleet.devices[name].is_at(address))
  for name in receivers { @deliver(id, name) }
}

fn Trial.deliver(edit self, id: MessageId, name: Name) {
  first_point = @fleet.devices[name].slice.first_point()
  delivery = @fleet.deliver(id, name)

  // An heir gives its first point as its address, so no slice that it accepts may come before that.
  if first_point is not none and delivery.outcome is not :returned(_) {
    expect @fleet.devices[name].slice.first_point() == first_point
  }

  @seen_by_device[name].add_all(@seen_by_message[id])
  match delivery.outcome {
    :nothing => {}
    :returned(handover) => @unowned.push(handover.slice)
    :repeated(_) => @repeats += 1
    :accepted(handover) => {
      @unowned.remove(@unowned.find(handover.slice) else panic("this slice wasn't on its way"))
      if handover.to is :holder(_) { @returns += 1 }
    }
  }

  @check_settings(name)
  if delivery.reply is some(reply) { @send([reply], name) }
}

// A device has each edit that it has seen, unless it has also seen one that replaced it.
fn Trial.check_settings(self, name: Name) {
  seen = @seen_by_device[name].keys()
  current = seen.filter(number => not seen.any(later => @replaces(later, number)))
  held = @fleet.devices[name].replica.edits.map(made => made.new_value)
  expect held.sorted() == current.map(number => "{number}").sorted()
}

fn Trial.replaces(self, later: Int, earlier: Int) -> Bool {
  later != earlier
    and @edits[later].made.setting == @edits[earlier].made.setting
    and @edits[later].seen.has(earlier)
}

// The slices cover the line once: no interval is inside another, and their lengths add up to 1.
fn Trial.check_slices(self) {
  slices = @fleet.devices.map((_, device) => device.slice) + @unowned
  digits =
    slices.flat_map(slice => slice.intervals()).map(text => "{text.trim_suffix("*")}").sorted()
  for i in 1..digits.size { expect not digits[i].starts_with(digits[i - 1]) }
  expect digits.sum(text => 1 << (52 - text.size)) == 1 << 50
}

fn run_trial(seed: Int, steps: Int) -> Trial {
  fleet = Fleet.new(Timing { patience: 3, round_trip: 1 })
  var trial = Trial { fleet, rng: random.new(seed) }
  for _ in 0..steps {
    trial.step()
    trial.check_slices()
  }

  trial
}

test "devices agree with a model of who saw what, and share out the line exactly" (seed: Int) {
  set_time_limit(120s)
  _ = run_trial(seed, 250)
}

test "a long trial has many returns and repeats, and some reclaims" {
  set_time_limit(120s)
  trial = run_trial(1, 1000)
  expect trial.returns >= 10 and trial.repeats >= 10 and trial.reclaims >= 3
}
