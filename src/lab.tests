import ./runs { run, small }

fn check_that_all_comes_back(plan: Plan) {
  done = run(Plan { ..plan, loss: 0, crash_every: 0 })
  first = done.lab.fleet.devices[first_name]
  expect first.slice == :whole and first.replica.clock.counters() == 1
  expect done.count(event => event is :finished) == plan.clones
  expect done.count(event => event is :accepted(_)) == 2 * plan.clones
  expect done.lab.fleet.mail.is_empty()
}

test "if nothing is lost, the whole line comes back and the clock is one counter" (
  seed: Int,
  repeat: Percent,
) {
  set_time_limit(120s)
  check_that_all_comes_back(Plan { ..small, seed, repeat })
}

type FewRounds = Int where 1 <= it <= 8

test "if nothing is lost, every slice comes back however short the patience" (
  seed: Int,
  repeat: Percent,
  patience: FewRounds,
  delay: FewRounds,
  lifetime: FewRounds,
) {
  set_time_limit(120s)
  check_that_all_comes_back(Plan { ..small, seed, repeat, patience, delay, lifetime })
}

// In this run, clone 1 once offered to be clone 3's heir, and retired before the slice arrived.
test "an heir that's about to retire doesn't strand a return" {
  check_that_all_comes_back(Plan {
    seed: 115,
    clones: 3,
    lifetime: 10,
    patience: 2,
    edit_every: 1000,
    repeat: 0,
  })
}

test "if every message is lost, no clone starts, and no slice is taken back" {
  done = run(Plan { ..small, loss: 100, crash_every: 0 })
  expect done.count(event => event is :never_started) == 20
  expect done.lab.fleet.devices[first_name].slice.share() == 0.5.powi(20)
}

test "a device does nothing while it's down" (seed: Int) {
  set_time_limit(120s)
  var down = Set<Name>()
  for entry in run(Plan { ..small, seed, crash_every: 15 }).entries {
    expect down.swap_remove(entry.device) == (entry.event is :restarted)
    if entry.event is :crashed { down.add(entry.device) }
  }
}

test "a run ends even if devices crash in every round" {
  done = run(Plan { ..small, clones: 3, crash_every: 1, fatal: each(0, 100), patience: 2 })
  expect done.count(event => event is :finished | :never_started | :died(_)) == 3
}

test "a seed repeats a run" {
  expect run(small).entries == run(small).entries
  expect run(small).entries != run(Plan { ..small, seed: 2 }).entries
}

// Returns the values of the edits that some device will hold beside a rival, at its next turn.
fn Lab.next_rivals(self) -> List<Text> {
  var ahead = copy self, rivals = List<Text>()
  for name in ahead.begin_round() {
    held = ahead.fleet.devices[name].replica.edits
    for made in held {
      if held.any(other => other != made and other.setting == made.setting) {
        rivals.push(made.new_value)
      }
    }
  }

  rivals
}

test "each conflict is reported in the round that it's first held, and is a real one" (seed: Int) {
  set_time_limit(120s)
  var lab = Lab.new(Plan { ..small, seed, clones: 10, crash_every: 30, patience: 5 })
  var edits = Map<Text, Edit>(), expected = Set<Text>(), reported = Set<Text>()
  while not lab.is_done() {
    expected.extend(lab.next_rivals())
    for entry in lab.step() {
      if entry.event is :edited(made) {
        expect not edits.has(made.new_value)
        edits[made.new_value] = made
      }

      if entry.event is :found_conflict(setting, values) {
        expect values.size >= 2 and values.is_sorted()
        expect values.any(value => not reported.has(value))
        reported.extend(values)
        for at, value in values {
          expect edits[value].setting == setting
          for rival in values[..at] {
            expect edits[value].clock.compare(edits[rival].clock) == :concurrent
          }
        }
      }
    }

    expect reported == expected
  }
}

// Lets a round pass for the sender, and delivers its first message at once. Returns any reply.
fn Lab.pass_message(edit self, sender: Name, receiver: Name) -> MessageId? {
  id = @fleet.tick(sender)[0]
  @fleet.deliver(id, receiver).reply
}

fn Lab.start_clone(edit self, parent: Name, clone: Name) {
  @clone(parent)
  acknowledgment = @pass_message(parent, clone) else panic("a clone answers its handover")
  _ = @fleet.deliver(acknowledgment, parent)
}

test "two rivals are a conflict, which is reported once" {
  var lab = Lab.new(small)
  lab.start_clone(first_name, 1)
  _ = lab.fleet.set(first_name, "locale", "fr")
  _ = lab.fleet.set(1, "locale", "de")
  _ = lab.fleet.set(1, "theme", "dark")
  _ = lab.pass_message(1, first_name)

  lab.log.clear()
  for name in [1, first_name, first_name] { lab.look_for_conflicts(name) }
  expect lab.log.map(entry => (entry.device, entry.event))
    == [(first_name, :found_conflict("locale", ["de", "fr"]))]
}

test "an heir stays for twice the delay" {
  var lab = Lab.new(Plan { ..small, delay: 4 })
  lab.start_clone(first_name, 1)
  lab.start_clone(1, 2)
  expect lab.fleet.retire(2) and lab.pass_message(2, 1) is not none
  for _ in 0..8 {
    expect not lab.fleet.retire(1)
    _ = lab.fleet.tick(1)
  }

  expect lab.fleet.retire(1)
}

test "a clone waits for its slice for the patience plus the delay" {
  done = run(Plan { ..small, clones: 1, loss: 100, crash_every: 0, patience: 5, delay: 2 })
  rounds = done.entries
    .filter(entry => entry.event is :cloned(_, _) | :never_started)
    .map(entry => entry.round)
  expect rounds == [rounds[0], rounds[0] + 7]
}

test "a device is down for one round up to twice the patience, and none dies unless that's asked" {
  var lab = Lab.new(Plan { ..small, patience: 2, fatal: 0 }), missed = Set<Int>()
  lab.clone(first_name)
  for _ in 0..1000 {
    lab.crash(1)
    back = lab.emulators[1].down_until else panic("a device that has crashed is down")
    missed.add(back - lab.round - 1)
  }

  expect missed == Set.of([1, 2, 3, 4])
}

test "every setting gets edited, and the network has the plan's faults" {
  done = run(Plan { ..small, clones: 5, settings: 5, edit_every: 1, loss: 0, repeat: 100 })
  edited =
    done.entries.filter_map(entry => if entry.event is :edited(made) { made.setting } else { none })
  expect Set.of(edited).keys().sorted().join(" ")
    == "setting-1 setting-2 setting-3 setting-4 setting-5"

  traffic = done.lab.network.traffic
  expect traffic.lost == 0 and traffic.repeated == traffic.sent
}
