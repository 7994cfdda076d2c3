// A script that has run, and what its last command printed.
data Played { script: Script, last_output: List<Text> }

// Runs the commands, which are separated by semicolons here.
fn play(commands: Str) -> Played {
  var script = Script.new(), last_output = List<Text>()
  for line in commands.split(';') { last_output = script.run(line) }
  Played { script, last_output }
}

fn last_output(commands: Str) -> List<Text> { play(commands).last_output }

fn ending_of(commands: Str) -> List<Text> { play(commands).script.ending() }

// Returns why the last command is refused, after all the others have run.
fn refusal(commands: Str) -> Text {
  lines = commands.split(';').list()
  var script = play(lines[..lines.size - 1].join(";")).script
  _ = script.run(lines[lines.size - 1]) catch e { return e.reason }
  "none"
}

pub fn first_clock_size(commands: [Text]) -> Int {
  play(commands.join(";")).script.fleet.devices[first_name].replica.clock.counters()
}

test "a message arrives at once, unless it has a label" {
  expect last_output("clone 0 a") == ["0 makes clone a, and sends it 0.1*", "a accepts 0.1*"]
  expect last_output("clone 0 a as x") == ["0 makes clone a, and sends it 0.1*"]
  expect last_output("clone 0 a; gossip a 0") == ["a gossips to 0", "0 hears from a"]
  expect last_output("clone 0 a; gossip a 0 as a") == ["a gossips to 0"]
}

test "a handover is accepted once, and is never resent" {
  expect last_output("clone 0 a as x; deliver x") == ["a accepts 0.1*"]
  expect last_output("clone 0 a as x; deliver x; clone a b; deliver x")
    == ["a ignores a repeated handover of 0.1*"]
  expect last_output("clone 0 a as x; set 0 k v; gossip 0 a; gossip a 0; show a")
    == ["a has no slice, and a clock of 2 counters", "  k: v (0#1)"]
}

test "a message carries what its sender had seen when it was sent" {
  expect last_output("clone 0 a; set 0 k old; gossip 0 a as x; set 0 k new; deliver x; show a")[1..]
    == ["  k: old (0#1)"]
}

test "a handover isn't acknowledged, so its sender learns nothing" {
  expect last_output("clone 0 a as x; deliver x; set a k v; deliver x; show 0")
    == ["0 has 0.0*, and a clock of 1 counter"]
}

test "settings are shown in byte order, and rivals oldest first" {
  edits = "set a k same; set 0 é 1; set 0 k same; set 0 k10 2; set 0 k2 3; set 0 Z 4"
  expect last_output("clone 0 a; {edits}; gossip a 0; show 0")[1..] == [
    "  Z: 4 (0#5)",
    "  k: same (a#1) or same (0#2)",
    "  k10: 2 (0#3)",
    "  k2: 3 (0#4)",
    "  é: 1 (0#1)",
  ]
}

test "a device that's down or gone receives nothing" {
  lab = "clone 0 a as x; gossip 0 a as y"
  expect last_output("{lab}; {each("crash", "destroy")} a; deliver {each("x", "y")}")
    == ["nobody receives it"]
  expect last_output("{lab}; crash a; deliver x; restart a; deliver x") == ["a accepts 0.1*"]
}

test "the search for an heir passes over slices that are down, destroyed or on their way" {
  lab = "clone 0 a; clone a b; clone b c"
  expect last_output("{lab}; retire c")[0] == "c retires, and sends 0.111* to b"
  expect last_output("{lab}; {each("crash b", "destroy b", "retire b as x")}; retire c")
    == ["c retires, and sends 0.111* to a", "a accepts 0.111*"]
  expect last_output("{lab}; crash b; crash a; retire c")[0] == "c retires, and sends 0.111* to 0"
}

test "an heir learns what the leaver had seen, though the return never arrives" {
  expect last_output("clone 0 a; set a k v; retire a as x; show 0")
    == ["0 has 0.0*, and a clock of 2 counters", "  k: v (a#1)"]
}

test "a return goes to whoever holds the heir's first point when it arrives" {
  lab = "clone 0 a; clone a b; retire b as x; retire a as y"
  expect last_output("{lab}; deliver x") == ["nobody receives it"]
  expect last_output("{lab}; deliver y; deliver x") == ["0 accepts 0.11*"]
  expect last_output("{lab}; deliver y; clone 0 c; deliver x") == ["c accepts 0.11*"]
}

test "a device that's down or gone can't act" {
  action = each("clone a b", "gossip a 0", "retire a", "set a k v", "crash a")
  expect refusal("clone 0 a; crash a; {action}") == "a is down"
  expect refusal("clone 0 a; {each("retire", "destroy")} a; {action}") == "a is gone"
}

test "a device that's down can be named, and one that's gone can't" {
  action = each("gossip 0 a", "restart a", "destroy a", "show a")
  expect refusal("clone 0 a; crash a; {action}") == "none"
  expect refusal("clone 0 a; {each("retire", "destroy")} a; {action}") == "a is gone"
}

test "compare tells which edit had seen which, even after they're replaced or lost" {
  lab = "set 0 k v; clone 0 a; set a k v; set 0 k v; destroy a"
  expect last_output("{lab}; compare 0#1 a#1") == ["0#1 is before a#1"]
  expect last_output("{lab}; compare 0#2 0#1") == ["0#2 is after 0#1"]
  expect last_output("{lab}; compare a#1 0#2") == ["a#1 is concurrent with 0#2"]
  expect last_output("{lab}; compare a#1 a#1") == ["a#1 is the same as a#1"]
}

test "a device can be named like an edit" {
  expect last_output("clone 0 0#1; set 0 k v; set 0#1 k v; compare 0#1 0#1#1")
    == ["0#1 is concurrent with 0#1#1"]
}

expect ending_of("") == ["Stranded: none", "Lost edits: none"]

test "a slice that's in pieces is stranded in full, and is placed by its first point" {
  lab = "clone 0 a; clone a b; clone b c; clone c d; clone d e; destroy b; destroy d"
  expect ending_of("{lab}; retire e; retire c; retire a as x") == [
    "Stranded: 0.10* 0.1110* 0.11111*, as a handover from a was lost",
    "Stranded: 0.110*, as b was destroyed",
    "Stranded: 0.11110*, as d was destroyed",
    "Lost edits: none",
  ]
}

test "a repeat doesn't account for a later handover of the same slice" {
  expect ending_of("clone 0 a; retire a as x; deliver x; clone 0 b as y; deliver x")[0]
    == "Stranded: 0.1*, as a handover from 0 was lost"
}

test "an edit is lost if only a message has seen it, and not if a device has seen it replaced" {
  lab = "clone 0 a; clone 0 b; set b k 1; set a k 2; set b k 3; gossip b 0 as x; destroy b"
  expect ending_of("{lab}; destroy a").last() == "Lost edits: b#1 a#1 b#2"
  expect ending_of("{lab}; crash a").last() == "Lost edits: b#1 b#2"
  expect ending_of("{lab}; deliver x; destroy a").last() == "Lost edits: a#1"
}

test "a reclaim waits until device 0 has seen the slice's edits, from a device or a message" {
  lab = "clone 0 a; clone 0 b; set a k v; gossip a b; gossip a 0 as x; destroy a"
  expect refusal("{lab}; reclaim a") == "0 hasn't seen a#1, which is recorded in a's slice"
  expect last_output("{lab}; {each("gossip b 0", "retire b", "deliver x")}; reclaim a")
    == ["0 reclaims 0.1* from a"]
}

test "an edit stops a reclaim even if it was replaced, or was made by an earlier holder" {
  replaced = "clone 0 a; clone 0 b; set a k 1; gossip a b; set b k 2; gossip b a"
  expect refusal("{replaced}; destroy a; reclaim a")
    == "0 hasn't seen a#1, which is recorded in a's slice"
  expect refusal("clone 0 a; clone a b; set b k v; retire b; clone a c; destroy c; reclaim c")
    == "0 hasn't seen b#1, which is recorded in c's slice"
}

test "a reclaim finds edits from before and after an earlier one" {
  lab = "clone 0 a; clone 0 b; clone 0 c; set a k v; destroy c; reclaim c; set b k v"
  expect refusal("{lab}; destroy a; reclaim a")
    == "0 hasn't seen a#1, which is recorded in a's slice"
  expect refusal("{lab}; destroy b; reclaim b")
    == "0 hasn't seen b#1, which is recorded in b's slice"
}

test "edits that are recorded elsewhere don't stop a reclaim, and stay unseen" {
  lab = "clone 0 a; set a k 1; clone a b; destroy b; reclaim b"
  expect last_output("{lab}; show 0").size == 1
  expect ending_of("{lab}; destroy a").last() == "Lost edits: a#1"
  expect last_output("{lab}; clone 0 c; set c k 2; compare a#1 c#1")
    == ["a#1 is concurrent with c#1"]
  expect last_output("{lab}; set 0 k 2; gossip a 0; show 0")[1..] == ["  k: 1 (a#1) or 2 (0#1)"]
}

test "a return that a destroyed device had accepted isn't accepted again after a reclaim" {
  lab = "clone 0 a; clone a b; set b k v; retire b as x; deliver x; clone a c; destroy a; reclaim a"
  expect last_output("{lab}; deliver x") == ["0 ignores a repeated handover of 0.11*"]
  expect last_output("{lab}; clone 0 d; deliver x") == ["d ignores a repeated handover of 0.11*"]
  expect last_output("{lab}; clone 0 d; destroy d; reclaim d; deliver x")
    == ["0 ignores a repeated handover of 0.11*"]
  expect last_output("{lab}; deliver x; show 0")[1..] == ["  k: v (b#1)"]
}

test "a device that was destroyed while it was down is still gone after a reclaim" {
  lab = "clone 0 a as x; deliver x; crash a; destroy a; reclaim a"
  expect refusal("{lab}; {each("show", "restart", "destroy")} a") == "a is gone"
  expect refusal("{lab}; clone 0 a") == "the name a has been used"
  expect last_output("{lab}; deliver x") == ["nobody receives it"]
}

test "each reason to refuse a reclaim" {
  expect refusal("reclaim a") == "there's no device a"
  expect refusal("reclaim 0") == "0 is running"
  expect refusal("clone 0 a; reclaim a") == "a is running"
  expect refusal("clone 0 a; crash a; reclaim a") == "a is down"
  expect refusal("clone 0 a; {each("retire a", "retire a as x")}; reclaim a") == "a has retired"
  expect refusal("clone 0 a as x; destroy a; reclaim a") == "a had no slice"
  expect refusal("clone 0 a; destroy a; crash 0; reclaim a") == "0 is down"
  expect refusal("clone 0 a; set a k v; destroy a; reclaim a")
    == "0 hasn't seen a#1, which is recorded in a's slice"
  expect refusal("clone 0 a; destroy a; reclaim a; reclaim a") == "a's slice has been reclaimed"

  // The same slice is stranded again, but not by the same device.
  expect refusal("clone 0 a; destroy a; reclaim a; clone 0 b; destroy b; reclaim a")
    == "a's slice has been reclaimed"
}

test refusal {
  "show a"                          => "there's no device a"
  "clone a b"                       => "there's no device a"
  "gossip 0 a"                      => "there's no device a"
  "deliver x"                       => "there's no label x"
  "clone 0 0"                       => "the name 0 has been used"
  "clone 0 a as x; gossip 0 a as x" => "the label x has been used"
  "clone 0 a as x; clone a b"       => "a has no slice"
  "clone 0 a as x; set a k v"       => "a has no slice"
  "gossip 0 0"                      => "0 can't gossip to itself"
  "clone 0 a; destroy a; clone 0 a" => "the name a has been used"
  "clone 0 a as x; retire a"        => "a has no slice"
  "clone 0 a; crash 0; retire a"    => "a finds no heir"
  "set 0 k v; compare 0#1 0#2"      => "there's no edit 0#2"
  "set 0 k v; compare 0#01 0#1"     => "there's no edit 0#01"
  "restart 0"                       => "0 is running"
  "retire 0"                        => "device 0 can't retire"
  "destroy 0"                       => "device 0 can't be destroyed"
}
