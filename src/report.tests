import ./lab { Plan }
import ./runs { Run, run }

test final_value {
  []           => "none (every edit was lost)"
  ["v1"]       => "v1"
  ["v1", "v2"] => "v1 or v2 (unsettled)"
}

test "a tiny slice isn't shown as nothing, nor the rest as everything" {
  var tiny = Slice.whole, rest = Slice.empty
  for _ in 0..70 {
    (kept, given) = tiny.split()
    (tiny, rest) = (kept, rest.union(given))
  }

  expect percent(tiny) == "<0.01%" and percent(rest) == ">99.99%"
  expect percent(rest.union(tiny)) == "100%"
}

test "the table abbreviates a slice that's in many pieces" {
  quarter = Slice.halves(:whole, :empty)
  two = Slice.halves(quarter, quarter)
  expect first_intervals(two) == "0.00* 0.10*"
  expect first_intervals(:halves(two, two)) == "0.000* and 3 more"
}

test action {
  :found_conflict("locale", ["de", "fr"]) => "finds a conflict in locale: de or fr"
  :never_started                          => "is discarded, as its slice never came"
  :restarted                              => "restarts"
  :died(:empty)                           => "dies with no slice"
  :died(:halves(:empty, :whole))          => "dies with 0.1*"
}

// The rest of this file works a report's figures out again from the run's events, with no Tally.

// Returns the lines from a heading up to the next blank one, with single spaces between columns.
fn Run.section(self, heading: Str) -> List<Text> {
  var lines = List<Text>()
  for line in summary(@lab, @tally).lines() {
    if lines.is_empty() and not line.starts_with(heading) { continue }
    if line.is_empty() { break }
    lines.push(line.words().list().join(" "))
  }

  lines
}

fn Run.check_overview(self) {
  begun = @count(event => event is :cloned(_, _) | :returned(_))
  lost = begun - @count(event => event is :accepted(_))
  repeats = @count(event => event is :ignored_repeat(_))
  crashes = @count(event => event is :crashed | :died(_))
  expect @section("Handovers:") == [
    "Handovers: {begun} begun, {lost} lost, {repeats.with_noun("repeat", "repeats")} ignored",
    "Crashes: {crashes} in all, {@count(event => event is :died(_))} for good",
  ]
}

fn Run.check_conflicts(self) {
  var rows = List<Text>(), all_edits = 0, all_rivals = 0
  for number in 1..=@lab.plan.settings {
    setting = "setting-{number}"
    edits = @entries.filter_map(
      entry => if entry.event is :edited(made) and made.setting == setting {
        made.new_value
      } else {
        none
      }
    )
    if edits.is_empty() { continue }

    rivals = edits.count(
      value => @count(event => event is :found_conflict(_, values) and values.has(value)) > 0
    )
    held = @lab.fleet.devices[first_name].replica.edits.filter(made => made.setting == setting)
    rows.push(
      "{setting} {edits.size} {rivals} {final_value(held.map(made => made.new_value).sorted())}"
    )
    all_edits += edits.size
    all_rivals += rivals
  }

  printed = @section("Conflicts:")
  expect printed[0]
    == "Conflicts: {all_rivals} of {all_edits.with_noun("edit", "edits")} met a rival"
  expect printed[min(2, printed.size)..] == rows
}

data Loss { round: Int, slice: Slice, why: Text }

// A slice is stranded if its device died with it, or if nobody accepted it after it was sent.
fn Run.losses(self) -> List<Loss> {
  var losses = List<Loss>()
  for Entry { round, device, event } in @entries {
    (handover, why) = match event {
      :cloned(clone, grant) => (grant, "handover from {device} to clone {clone} lost")
      :returned(returning) => (returning, "return from {device} lost")
      :died(slice) if slice is not :empty => {
        losses.push(Loss { round, slice, why: "device {device} died" })
        continue
      }
      else => continue
    }

    if @count(later => later == :accepted(handover)) == 0 {
      losses.push(Loss { round, slice: handover.slice, why })
    }
  }

  losses
}

fn Run.check_stranded_slices(self) {
  losses = @losses()
  printed = @section("Stranded slices:")
  expect printed[min(2, printed.size)..] == losses.map(
    loss => "{loss.round.with_commas()} {percent(loss.slice)} {loss.why} {first_intervals(loss.slice)}"
  )

  // The table of clock sizes counts them too, up to each row's round.
  for row in @section("Clock sizes")[2..] {
    cells = row.replace(",", "").words().map(word => word.to_int())
    last_round = cells[0] else panic("a row begins with its round")
    expect cells[3]
      == 1 + @entries.count(entry => entry.round <= last_round and entry.event is :cloned(_, _))
    expect cells[4] == losses.count(loss => loss.round <= last_round)
  }
}

// With ten or more settings, their order isn't the alphabet's.
type FewSettings = Int where 1 <= it <= 12

test "a report agrees with the events of its run" (seed: Int, settings: FewSettings) {
  set_time_limit(120s)
  done = run(Plan {
    seed,
    settings,
    clones: 12,
    devices: 6,
    lifetime: 10,
    edit_every: 5,
    crash_every: 30,
    fatal: 50,
    loss: 30,
    patience: 3,
  })

  done.check_overview()
  done.check_conflicts()
  done.check_stranded_slices()
}
