// Adds up what happens in a run. It only watches, and no device learns anything from it.
import ./clock { leaf_count }
import ./device { Device, Handover, Name }
import ./lab { Entry, Lab }
import ./slice { Slice }

// The run is divided into this many periods, with about as many clones in each.
const period_count = 10

// The sizes of the clocks of all devices that had a slice, taken after each round.
pub data Period {
  last_round: Int = 0,
  clones_so_far: Int = 0,
  samples: Int = 0,
  total_counters: Int = 0,
  most_counters: Int = 0,
}

pub type Cause = died | lost_grant(clone: Name) | lost_return

// `device` is the slice's last owner, which had it until `round`.
pub data Stranded { round: Int, device: Name, slice: Slice, cause: Cause }

pub data SettingCounts { edits: Int = 0, in_conflict: Set<Text> = Set() }

pub data Tally {
  crashes: Int = 0,
  deaths: Int = 0,
  handovers: Int = 0,
  accepted: Int = 0,
  repeats: Int = 0,
  settings: Map<Text, SettingCounts> = Map(),
  periods: List<Period> = [Period {}],
  // In order of round. Until the run ends, this also has the slices that are still on their way.
  stranded: List<Stranded> = [],
}

// Takes in a round, given the lab just after it.
pub fn Tally.add_round(edit self, lab: Lab, entries: [Entry]) {
  for entry in entries { @add_entry(entry) }
  if @is_period_over(lab.plan.clones) { @periods.push(Period {}) }
  @periods[@periods.size - 1].add_round(lab)
}

fn Tally.add_entry(edit self, entry: Entry) {
  match entry.event {
    :cloned(clone, handover) => @add_handover(entry, handover, :lost_grant(clone))
    :returned(handover) => @add_handover(entry, handover, :lost_return)
    :accepted(handover) => {
      at = @stranded.find_last_where(waiting => waiting.slice == handover.slice)
        else panic("a slice is only accepted while it's on its way")
      @stranded.remove(at)
      @accepted += 1
    }
    :ignored_repeat(_) => @repeats += 1
    :edited(made) => @settings.get_or_insert(made.setting, SettingCounts {}).edits += 1
    :found_conflict(setting, values) => @settings[setting].in_conflict.extend(values)
    :crashed => @crashes += 1
    :died(slice) => {
      @crashes += 1
      @deaths += 1
      if slice is not :empty { @strand(entry, slice, :died) }
    }
    :restarted | :finished | :never_started => {}
  }
}

fn Tally.add_handover(edit self, entry: Entry, handover: Handover, cause_if_lost: Cause) {
  @handovers += 1
  @strand(entry, handover.slice, cause_if_lost)
}

fn Tally.strand(edit self, entry: Entry, slice: Slice, cause: Cause) {
  @stranded.push(Stranded { round: entry.round, device: entry.device, slice, cause })
}

// Once all the clones have been made, one last period covers their leaving.
fn Tally.is_period_over(self, clones: Int) -> Bool {
  count = min(period_count, clones)
  @periods.size <= count
    and i128(@periods[@periods.size - 1].clones_so_far) * count >= i128(clones) * @periods.size
}

// A device that has no slice isn't sampled.
spec fn sampled_size(device: Device) -> Int {
  if device.slice is :empty { 0 } else { leaf_count(device.replica.clock) }
}

fn Period.add_round(edit self, lab: Lab) {
  spec devices = lab.fleet.devices.values()
  claim @samples == old @samples + devices.count(device => device.slice is not :empty)
  claim @total_counters == old @total_counters + devices.sum(device => sampled_size(device))
  claim @most_counters >= old @most_counters and every device in devices {
    device.slice is :empty or sampled_size(device) <= @most_counters
  }

  claim @most_counters == old @most_counters
    or any device in devices { sampled_size(device) == @most_counters }

  @last_round = lab.round
  @clones_so_far = lab.clones_made()
  for _, device in lab.fleet.devices {
    if device.slice is :empty { continue }
    counters = device.replica.clock.counters()
    @samples += 1
    @total_counters += counters
    @most_counters = max(@most_counters, counters)
  }
}
