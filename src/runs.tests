// Whole random runs, for the tests of the lab, the tally and the report.
import ./lab { Entry, Event, Lab, Plan }
import ./tally { Tally }

pub const small = Plan { clones: 20, devices: 6, lifetime: 10, settings: 2, edit_every: 5 }

// A run that has ended, with all of its events.
pub data Run { lab: Lab, tally: Tally, entries: List<Entry> }

pub fn run(plan: Plan) -> Run {
  var lab = Lab.new(plan), tally = Tally {}, entries = List<Entry>()
  while not lab.is_done() {
    latest = lab.step()
    expect lab.fleet.devices.size <= plan.devices
    tally.add_round(lab, latest)
    entries.append(latest)
  }

  Run { lab, tally, entries }
}

pub fn Run.count(self, is_wanted: fn(Event) -> Bool) -> Int {
  @entries.count(entry => is_wanted(entry.event))
}
