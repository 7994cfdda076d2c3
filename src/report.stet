// The text that the command prints.
import unicode
import ./fleet { first_name }
import ./lab { Entry, Event, Lab }
import ./slice { Slice }
import ./tally { Stranded, Tally }

pub fn trace_line(entry: Entry) -> Text {
  "round {entry.round}: device {entry.device} {action(entry.event)}"
}

fn action(event: Event) -> Text {
  match event {
    :cloned(clone, handover) => "makes clone {clone}, and sends it {handover.slice.text()}"
    :edited(made) => "sets {made.setting} to {made.new_value}"
    :found_conflict(setting, values) => "finds a conflict in {setting}: {values.join(" or ")}"
    :returned(handover) => "retires, and sends back {handover.slice.text()}"
    :accepted(handover) => "accepts {handover.slice.text()}"
    :ignored_repeat(handover) => "ignores a repeated handover of {handover.slice.text()}"
    :finished => "is discarded"
    :never_started => "is discarded, as its slice never came"
    :crashed => "crashes"
    :restarted => "restarts"
    :died(:empty) => "dies with no slice"
    :died(slice) => "dies with {slice.text()}"
  }
}

// Describes a run that has ended.
pub fn summary(lab: Lab, tally: Tally) -> Text {
  [
    overview(lab, tally),
    clock_sizes(tally),
    conflicts(lab, tally),
    stranded_slices(lab, tally),
  ].join("\n")
}

fn overview(lab: Lab, tally: Tally) -> Text {
  traffic = lab.network.traffic
  lost_handovers = tally.handovers - tally.accepted
  """
    {counted(lab.clones_made(), "clone")} came and went in {counted(lab.round, "round")}, with seed {lab.plan.seed}.
    Messages:  {traffic.sent.with_commas()} sent, {traffic.lost.with_commas()} lost, {traffic.repeated.with_commas()} repeated
    Handovers: {tally.handovers.with_commas()} begun, {lost_handovers.with_commas()} lost, {counted(tally.repeats, "repeat")} ignored
    Crashes:   {tally.crashes.with_commas()} in all, {tally.deaths.with_commas()} for good

    """
}

fn clock_sizes(tally: Tally) -> Text {
  var rows: List<List<Text>> = [
    ["to round", "average", "largest", "one per device", "stranded slices"],
  ]
  for period in tally.periods {
    rows.push([
      period.last_round.with_commas(),
      (F64(period.total_counters) / F64(period.samples)).to_fixed(1),
      period.most_counters.with_commas(),
      (period.clones_so_far + 1).with_commas(),
      tally.stranded.count(stranded => stranded.round <= period.last_round).with_commas(),
    ])
  }

  "Clock sizes, in counters\n" + unicode.format_table(rows, [:right; 5])
}

fn conflicts(lab: Lab, tally: Tally) -> Text {
  counts = tally.settings.values()
  in_conflict = counts.sum(setting => setting.in_conflict.size)
  edits = counts.sum(setting => setting.edits)
  heading = "Conflicts: {in_conflict.with_commas()} of {counted(edits, "edit")} met a rival\n"
  if edits == 0 { return heading }

  final_values = lab.fleet.devices[first_name].replica.values()
  var rows: List<List<Text>> = [["setting", "edits", "in conflict", "final value"]]
  for setting in tally.settings.keys().sorted_by(name => (name.size, name[..])) {
    rows.push([
      setting,
      tally.settings[setting].edits.with_commas(),
      tally.settings[setting].in_conflict.size.with_commas(),
      final_value(final_values.get(setting) else []),
    ])
  }

  heading + unicode.format_table(rows, [:left, :right, :right, :left])
}

fn final_value(values: [Text]) -> Text {
  match values {
    [] => "none (every edit was lost)"
    [value] => value
    else => "{values.join(" or ")} (unsettled)"
  }
}

fn stranded_slices(lab: Lab, tally: Tally) -> Text {
  first = lab.fleet.devices[first_name]
  ending = "Device {first_name} ends with {percent(first.slice)} of the line, and a clock of "
    + "{counted(first.replica.clock.counters(), "counter")}.\n"
  if tally.stranded.is_empty() { return "Stranded slices: none\n\n{ending}" }

  var all = Slice.empty
  var rows: List<List<Text>> = [["round", "share", "cause", "intervals"]]
  for stranded in tally.stranded {
    all = all.union(stranded.slice)
    rows.push([
      stranded.round.with_commas(),
      percent(stranded.slice),
      cause(stranded),
      first_intervals(stranded.slice),
    ])
  }

  heading = "Stranded slices: {tally.stranded.size.with_commas()}, with {percent(all)} of the line"
  "{heading}\n{unicode.format_table(rows, [:right, :right, :left, :left])}\n{ending}"
}

fn cause(stranded: Stranded) -> Text {
  match stranded.cause {
    :died => "device {stranded.device} died"
    :lost_grant(clone) => "handover from {stranded.device} to clone {clone} lost"
    :lost_return => "return from {stranded.device} lost"
  }
}

// A slice is never rounded to all of the line or to none of it.
fn percent(slice: Slice) -> Text {
  if slice is :whole { return "100%" }
  share = slice.share() * 100.0
  if share < 0.01 { "<0.01%" } else if share > 99.99 { ">99.99%" } else { "{share.to_fixed(2)}%" }
}

// After many losses a slice can be in dozens of pieces, which wouldn't fit in a table.
fn first_intervals(slice: Slice) -> Text {
  all = slice.intervals()
  if all.size <= 2 { slice.text() } else { "{all[0]} and {all.size - 1} more" }
}

fn counted(count: Int, noun: Str) -> Text { count.with_noun(noun, "{noun}s") }
