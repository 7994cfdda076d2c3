import ./fleet { first_name }
import ./lab { Plan }
import ./network { Percent }
import ./runs { Run, run, small }

const impatient = Plan { ..small, patience: 5 }

type Loss = Int where 0 <= it <= 70

test "what's held and what's stranded make up the line, with no overlap" (
  seed: Int,
  loss: Loss,
  repeat: Percent,
  fatal: Percent,
) {
  set_time_limit(120s)
  Run { lab, tally, .. } = run(Plan { ..impatient, seed, loss, repeat, fatal, crash_every: 30 })
  var line = lab.fleet.devices[first_name].slice, total = line.share()
  for stranded in tally.stranded {
    line = line.union(stranded.slice)
    total += stranded.slice.share()
  }

  expect line == :whole and total == 1.0
  expect tally.handovers - tally.accepted == tally.stranded.count(each => each.cause is not :died)
}

test "each lost grant strands half of what the first device had left" {
  tally = run(Plan { ..impatient, clones: 3, loss: 100, crash_every: 0 }).tally
  expect tally.stranded.map(each => (each.cause, each.slice.share()))
    == [(:lost_grant(1), 0.5), (:lost_grant(2), 0.25), (:lost_grant(3), 0.125)]
}

test "a device that's on its own has no conflicts, and busy ones do" {
  alone = run(Plan { ..impatient, clones: 3, loss: 100, edit_every: 1 }).tally
  expect alone.settings.size == 2
    and alone.settings.all((_, counts) => counts.in_conflict.is_empty())

  busy = run(impatient).tally
  expect busy.settings.all((_, counts) => 2 <= counts.in_conflict.size <= counts.edits)
}

test "in a random run of 300 clones with no loss or crash, clocks stay within 3 counters a device" {
  set_time_limit(120s)
  tally = run(Plan { ..small, clones: 300, loss: 0, crash_every: 0 }).tally
  expect tally.periods.size == 11
  expect tally.periods.all(period => period.most_counters <= 3 * small.devices)
}

type FewClones = Int where 1 <= it <= 25

// The sizes of the clocks after one round, and how many clones had been made by then.
data Sample { sizes: List<Int>, clones: Int }

test "each period has the clock sizes of its own rounds, and ends with its share of the clones" (
  seed: Int,
  clones: FewClones,
) {
  set_time_limit(120s)
  var lab = Lab.new(Plan { ..impatient, seed, clones, crash_every: 30 }), tally = Tally {}
  var rounds = List<Sample>()
  while not lab.is_done() {
    entries = lab.step()
    tally.add_round(lab, entries)
    owners = lab.fleet.devices.values().filter(device => device.phase is :active | :leaving(_))
    sizes = owners.map(device => device.replica.clock.counters())
    rounds.push(Sample { sizes, clones: lab.fleet.next_name - 1 })
  }

  shares = min(10, clones)
  var start = 0
  for at, period in tally.periods {
    own = rounds[start..period.last_round]
    sizes = own.flat_map(round => round.sizes)
    expect period.samples == sizes.size and period.total_counters == sizes.sum()
    expect period.most_counters == sizes.max()
    expect period.clones_so_far == own[own.size - 1].clones
    if at < shares {
      expect own.find_where(round => round.clones * shares >= clones * (at + 1)) == own.size - 1
    }

    start = period.last_round
  }

  expect start == rounds.size and tally.periods.size <= shares + 1
}
