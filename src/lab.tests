data Run { lab: Lab, entries: List<Entry> }

fn run(plan: Plan) -> Run {
  var lab = Lab.new(plan), entries = List<Entry>()
  while not lab.is_done() {
    entries.append(lab.step())
    expect lab.fleet.devices.size <= plan.devices
  }

  Run { lab, entries }
}

fn Run.count(self, is_wanted: fn(Event) -> Bool) -> Int {
  @entries.count(entry => is_wanted(entry.event))
}

const small = Plan { clones: 20, devices: 6, lifetime: 10, settings: 2, edit_every: 5 }

fn check_that_all_comes_back(plan: Plan) {
  done = run(Plan { ..plan, loss: 0, crash_every: 0 })
  first = done.lab.fleet.devices[first_name]
  expect first.slice == :whole and first.replica.clock.counters() == 1
  expect done.count(event => event is :finished) == plan.clones
  expect done.count(event => event is :accepted(_)) == 2 * plan.clones
  expect done.lab.fleet.mail.is_empty()
}

test "if nothing is lost, the whole line comes back and the clock is one counter" (
  seed: Int,
  repeat: Percent,
) {
  set_time_limit(120s)
  check_that_all_comes_back(Plan { ..small, seed, repeat })
}

type FewRounds = Int where 1 <= it <= 8

test "if nothing is lost, every slice comes back however short the patience" (
  seed: Int,
  repeat: Percent,
  patience: FewRounds,
  delay: FewRounds,
  lifetime: FewRounds,
) {
  set_time_limit(120s)
  check_that_all_comes_back(Plan { ..small, seed, repeat, patience, delay, lifetime })
}

// In this run, clone 1 once offered to be clone 3's heir, and retired before the slice arrived.
test "an heir that's about to retire doesn't strand a return" {
  check_that_all_comes_back(Plan {
    seed: 115,
    clones: 3,
    lifetime: 10,
    patience: 2,
    edit_every: 1000,
    repeat: 0,
  })
}

test "if every message is lost, no clone starts, and no slice is taken back" {
  done = run(Plan { ..small, loss: 100, crash_every: 0 })
  expect done.count(event => event is :never_started) == 20
  expect done.lab.fleet.devices[first_name].slice.share() == 0.5.powi(20)
}

test "a device does nothing while it's down" (seed: Int) {
  set_time_limit(120s)
  var down = Set<Name>()
  for entry in run(Plan { ..small, seed, crash_every: 15 }).entries {
    expect down.swap_remove(entry.device) == (entry.event is :restarted)
    if entry.event is :crashed { down.add(entry.device) }
  }
}

test "a run ends even if devices crash in every round" {
  done = run(Plan { ..small, clones: 3, crash_every: 1, fatal: each(0, 100), patience: 2 })
  expect done.count(event => event is :finished | :never_started | :died(_)) == 3
}

test "a seed repeats a run" {
  expect run(small).entries == run(small).entries
  expect run(small).entries != run(Plan { ..small, seed: 2 }).entries
}

// Returns the values of the edits that some device will hold beside a rival, at its next turn.
fn Lab.next_rivals(self) -> List<Text> {
  var ahead = copy self, rivals = List<Text>()
  for name in ahead.begin_round() {
    held = ahead.fleet.devices[name].replica.edits
    for made in held {
      if held.any(other => other != made and other.setting == made.setting) {
        rivals.push(made.value)
      }
    }
  }

  rivals
}

test "each conflict is reported in the round that it's first held, and is a real one" (seed: Int) {
  set_time_limit(120s)
  var lab = Lab.new(Plan { ..small, seed, clones: 10, crash_every: 30, patience: 5 })
  var edits = Map<Text, Edit>(), expected = Set<Text>(), reported = Set<Text>()
  while not lab.is_done() {
    expected.extend(lab.next_rivals())
    for entry in lab.step() {
      if entry.event is :edited(made) {
        expect not edits.has(made.value)
        edits[made.value] = made
      }

      if entry.event is :found_conflict(setting, values) {
        expect values.size >= 2 and values.is_sorted()
        expect values.any(value => not reported.has(value))
        reported.extend(values)
        for at, value in values {
          expect edits[value].setting == setting
          for rival in values[..at] {
            expect edits[value].clock.compare(edits[rival].clock) == :concurrent
          }
        }
      }
    }

    expect reported == expected
  }
}

test "two rivals are a conflict, which is reported once" {
  var lab = Lab.new(small)
  lab.clone(first_name)
  _ = lab.fleet.deliver(lab.fleet.tick(first_name)[0], 1)
  _ = lab.fleet.set(first_name, "locale", "fr")
  _ = lab.fleet.set(1, "locale", "de")
  _ = lab.fleet.set(1, "theme", "dark")
  _ = lab.fleet.deliver(lab.fleet.tick(1)[0], first_name)

  lab.log.clear()
  for name in [1, first_name, first_name] { lab.look_for_conflicts(name) }
  expect lab.log.map(entry => (entry.device, entry.event))
    == [(first_name, :found_conflict("locale", ["de", "fr"]))]
}
