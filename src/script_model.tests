// Runs random scripts beside a model that has no clocks or trees. It lists the edits that each
// device, message and edit had seen, and predicts each refusal and all that's printed, apart from
// the size of a clock, and a reclaim that depends on which interval an edit was recorded in.
import random
import ./command { BadLine }
import ./script { Script }

// A slice is the sorted binary digits of its intervals, and a point is its digits up to the last 1.
type Parts = List<Text>
type Seen = Set<Int>

fn written(parts: [Text]) -> Text { parts.map(digits => "0.{digits}*").join(" ") }

fn halve(parts: [Text]) -> (Parts, Parts) {
  if parts is [only] { return (["{only}0"], ["{only}1"]) }
  var at = 0
  while parts.all(digits => digits[at] == parts[0][at]) { at += 1 }
  (parts.filter(digits => digits[at] == '0'), parts.filter(digits => digits[at] == '1'))
}

fn joined(a: [Text], b: [Text]) -> Parts {
  var parts = Parts()
  for digits in (a + b).sorted() {
    var next: Text = digits
    while next.ends_with("1") and parts.last() == "{next[..next.size - 1]}0" {
      _ = parts.pop()
      _ = next.pop()
    }

    parts.push(next)
  }

  parts
}

fn as_point(digits: Str) -> Text { digits[..(digits.find_last('1') else -1) + 1] }

fn has_point(parts: [Text], point: Str) -> Bool {
  parts.any(digits => point.pad_end(digits.size, '0').starts_with(digits))
}

data ModelDevice { parts: Parts = [], home: Text, seen: Seen = Set(), is_down: Bool = false }

// An edit is recorded at the first point of one of `parts`, which its device had then.
data ModelEdit { name: Text, setting: Text, value: Text, seen: Seen, parts: Parts }
type Destination = named(Text) | holder(Text)

data ModelMessage {
  sender: Text,
  to: Destination,
  parts: Parts,
  seen: Seen,
  is_spent: Bool = false,
}

type Model {
  devices: Map<Text, ModelDevice> = Map.of_pairs([("0", ModelDevice { parts: [""], home: "" })]),
  used: List<Text> = ["0"],
  messages: List<ModelMessage> = [],
  labels: Map<Text, Int> = Map(),
  edits: List<ModelEdit> = [],
  destroyed: Map<Text, Parts> = Map(),
}

fn Model.is_up(self, name: Str) -> Bool {
  @devices.get(name) is some(device) and not device.is_down
}

fn Model.can_act(self, name: Str) -> Bool { @is_up(name) and not @devices[name].parts.is_empty() }

fn Model.holder(self, point: Str) -> Text? {
  @devices.keys().first_where(name => @is_up(name) and has_point(@devices[name].parts, point))
}

type Certainty = no | maybe | yes

// Whether a destroyed device's slice has an edit that device 0 hasn't seen.
fn Model.has_missed_edit(self, name: Str) -> Certainty {
  parts = @destroyed.get(name) else return :no
  var answer = Certainty.no
  for number, made in @edits {
    if @devices["0"].seen.has(number) { continue }
    inside = made.parts.count(digits => has_point(parts, as_point(digits)))
    if inside == made.parts.size { return :yes }
    if inside > 0 { answer = :maybe }
  }

  answer
}

// Returns what the line prints, or none if it's bad.
fn Model.run(edit self, words: [Str], label: Str?) -> List<Text>? {
  if label is some(word) and @labels.has(word) { return none }
  match words {
    ["clone", a, b] if @can_act(a) and not @used.has(b) => {
      (kept, given) = halve(@devices[a].parts)
      @devices[a].parts = kept
      @devices[b] = ModelDevice { home: as_point(kept[0]) }
      @used.push(b)
      @send("{a} makes clone {b}, and sends it {written(given)}", a, :named(b), given, label)
    }
    ["gossip", a, b] if @is_up(a) and @devices.has(b) and a != b =>
      @send("{a} gossips to {b}", a, :named(b), [], label)
    ["retire", a] if @can_act(a) and a != "0" => @retire(a, label)
    ["deliver", word] => [@deliver(try @labels.get(word))]
    ["set", a, setting, value] if @can_act(a) => {
      name = "{a}#{@edits.count(made => made.name.starts_with("{a}#")) + 1}"
      @devices[a].seen.add(@edits.size)
      @edits.push(ModelEdit {
        name,
        setting,
        value,
        seen: @devices[a].seen,
        parts: @devices[a].parts,
      })

      ["{name} sets {setting} to {value}"]
    }
    ["crash", a] if @is_up(a) => {
      @devices[a].is_down = true
      ["{a} crashes"]
    }
    ["restart", a] if @devices.has(a) and not @is_up(a) => {
      @devices[a].is_down = false
      ["{a} restarts"]
    }
    ["destroy", a] if a != "0" => {
      parts = (try @devices.swap_remove(a)).parts
      if not parts.is_empty() { @destroyed[a] = parts }
      ["{a} is destroyed"]
    }
    ["reclaim", b] if @is_up("0") and @has_missed_edit(b) is not :yes => {
      parts = try @destroyed.swap_remove(b)
      @devices["0"].parts = joined(@devices["0"].parts, parts)
      ["0 reclaims {written(parts)} from {b}"]
    }
    ["compare", x, y] => ["{x} is {try @relation(x, y)} {y}"]
    ["show", a] if @devices.has(a) => @show(a)
    else => none
  }
}

fn Model.retire(edit self, a: Str, label: Str?) -> List<Text>? {
  var point = @devices[a].home
  while @holder(point) is none and point != "" { point = as_point(point[..point.size - 1]) }
  heir = try @holder(point)
  both = @devices[a].seen.union(@devices[heir].seen)
  @devices[a].seen = both
  @devices[heir].seen = both
  parts = @devices[a].parts
  to = Destination.holder(as_point(@devices[heir].parts[0]))
  lines = @send("{a} retires, and sends {written(parts)} to {heir}", a, to, parts, label)
  _ = @devices.swap_remove(a)
  lines
}

fn Model.send(
  edit self,
  line: Str,
  sender: Str,
  to: Destination,
  parts: Parts,
  label: Str?,
) -> List<Text> {
  @messages.push(ModelMessage { sender, to, parts, seen: @devices[sender].seen })
  word = label else return [line, @deliver(@messages.size - 1)]
  @labels[word] = @messages.size - 1
  [line]
}

fn Model.deliver(edit self, number: Int) -> Text {
  message = @messages[number]
  receiver: Text? = match message.to {
    :named(name) => if @is_up(name) { name } else { none }
    :holder(point) => @holder(point)
  }

  b = receiver else return "nobody receives it"
  @devices[b].seen.add_all(message.seen)
  if message.parts.is_empty() { return "{b} hears from {message.sender}" }
  if message.is_spent {
    return "{b} ignores a repeated handover of {written(message.parts)}"
  }

  @messages[number].is_spent = true
  @devices[b].parts = joined(@devices[b].parts, message.parts)
  "{b} accepts {written(message.parts)}"
}

fn Model.relation(self, x: Str, y: Str) -> Text? {
  first = try @edits.find_where(made => made.name == x)
  second = try @edits.find_where(made => made.name == y)
  if first == second { return "the same as" }
  if @edits[second].seen.has(first) { return "before" }
  if @edits[first].seen.has(second) { "after" } else { "concurrent with" }
}

fn Model.show(self, a: Str) -> List<Text> {
  device = @devices[a]
  var lines: List<Text> = [
    "{a} has {if device.parts.is_empty() { "no slice" } else { written(device.parts) }}",
  ]
  for setting, numbers in device.seen.keys().sorted().group_by(number => @edits[number].setting) {
    held = numbers.filter(
      number => not numbers.any(later => later != number and @edits[later].seen.has(number))
    )
    lines.push(
      "  {setting}: {held.map(number => "{@edits[number].value} ({@edits[number].name})").join(" or ")}"
    )
  }

  lines[1..].sort()
  lines
}

fn Model.ending(self) -> List<Text> {
  var stranded = @destroyed.map((name, parts) => (copy parts, "{name} was destroyed"))
  for message in @messages {
    if not message.parts.is_empty() and not message.is_spent {
      stranded.push((message.parts, "a handover from {message.sender} was lost"))
    }
  }

  stranded.sort_by(((parts, _)) => as_point(parts[0]))
  var lines = stranded.map(((parts, cause)) => "Stranded: {written(parts)}, as {cause}")
  if lines.is_empty() { lines.push("Stranded: none") }
  var lost = ""
  for number, made in @edits {
    if not @devices.any((_, device) => device.seen.has(number)) { lost.add(" {made.name}") }
  }

  lines + ["Lost edits:{if lost.is_empty() { " none" } else { lost }}"]
}

// Most lines name things that exist, so that a script gets somewhere.
fn pick(edit rng: random.Rng, usual: [Text]) -> Text {
  if rng.chance(0.95) and rng.choice(usual) is some(word) { word } else { "w{rng.below(200)}" }
}

// A quiet script reclaims too, but seldom gossips or edits, and holds back every return. So device
// 0 often gets a repeat of one that it never heard was accepted.
type Mix = plain | reclaiming | quiet

fn random_command(edit rng: random.Rng, model: Model, settings: Int, mix: Mix) -> Text {
  a = pick(edit rng, model.devices.keys())
  edits = model.edits.map(made => made.name)
  match rng.below(if mix is :plain { 100 } else { 120 }) {
    14..=28 if mix is :quiet => "clone {a} {pick(edit rng, [])}"
    60..=74 if mix is :quiet => "deliver {pick(edit rng, model.labels.keys())}"
    0..=13 => "clone {a} {pick(edit rng, [])}"
    14..=31 => "gossip {a} {pick(edit rng, model.devices.keys())}"
    32..=40 => "retire {a}"
    41..=56 => "deliver {pick(edit rng, model.labels.keys().last_items(8))}"
    57..=59 => "deliver {pick(edit rng, model.labels.keys())}"
    60..=75 => "set {a} k{rng.below(settings).zero_pad(2)} v{rng.below(2)}"
    76..=78 => "crash {a}"
    79..=86 => "restart {a}"
    87..=88 => "destroy {a}"
    89..=93 => "compare {pick(edit rng, edits)} {pick(edit rng, edits)}"
    94..=99 => "show {a}"
    100..=103 => "destroy {a}"
    104..=105 => "reclaim {pick(edit rng, model.used)}"
    else => "reclaim {pick(edit rng, model.destroyed.keys())}"
  }
}

fn is_refused(script: Script, line: Str) -> Bool {
  var spare = copy script
  _ = spare.run(line) catch BadLine { .. } { return true }
  false
}

// By what the script prints, each part of the line is with a device or stranded, and never both.
fn check_line_is_shared_out(edit script: Script, devices: [Text]) {
  var lines = script.ending()
  for name in devices { lines.push(script.run("show {name}")[0]) }
  var parts = Parts()
  for line in lines {
    if line.contains(" has 0.*") { expect line == "0 has 0.*, and a clock of 1 counter" }
    for word in line.cut(',').0.words() {
      if word.ends_with("*") { parts.push(word[2..word.size - 1]) }
    }
  }

  expect joined(parts, []) == [""]
}

// Returns all that the script printed. A bad line is tried on a copy, so that the script can go on.
fn check_random_script(
  seed: Int,
  lines: Int,
  settings: Int,
  mix: Mix,
  opening: [Text] = [],
) -> List<Text> {
  var rng = random.new(seed), script = Script.new(), model = Model {}, printed = List<Text>()
  for line in opening {
    expect script.run(line) == model.run(line.words().list(), none)
  }

  for _ in 0..lines {
    plain = random_command(edit rng, model, settings, mix)
    words = plain.words().list()
    sends = words[0] is "clone" | "gossip" | "retire"
    is_held = (mix is :quiet and words[0] == "retire") or (sends and rng.chance(0.3))
    label: Text? = if is_held { pick(edit rng, []) } else { none }
    line = if label is some(word) { "{plain} as {word}" } else { plain }
    if words is ["reclaim", b] and model.has_missed_edit(b) is :maybe and is_refused(script, line) {
      continue
    }

    if model.run(words, label) is some(expected) {
      expect script.run(line).map(text => "{text.cut_text(", and a clock of ").0}") == expected
      expect script.ending() == model.ending()
      if mix is not :plain { check_line_is_shared_out(edit script, model.devices.keys()) }
      printed.append(expected)
    } else {
      expect is_refused(script, line)
    }
  }

  printed + script.ending()
}

test "a script does what the model says" (seed: Int, has_many_settings: Bool) {
  set_time_limit(120s)
  _ = check_random_script(seed, 250, if has_many_settings { 30 } else { 2 }, :plain)
}

test "a script that reclaims slices does what the model says" (seed: Int, is_quiet: Bool) {
  set_time_limit(120s)
  _ = check_random_script(seed, 250, 2, if is_quiet { :quiet } else { :reclaiming })
}

test "a long random script meets each kind of trouble" {
  set_time_limit(120s)
  printed = check_random_script(1, 800, 3, :plain)
  for trouble in [
    "ignores a repeated", "nobody receives", "* 0.", ") or ", "is concurrent", "is before",
    "was destroyed", "was lost", "Lost edits: w",
  ] {
    expect printed.any(line => line.contains(trouble))
  }
}

test "a long random script reclaims many slices" {
  set_time_limit(120s)
  printed = check_random_script(1, 800, 3, :reclaiming)
  expect printed.count(line => line.starts_with("0 reclaims ")) >= 10
}

// Leaves slices of 70 to 140 digits, and devices that each hold many of 140 edits. None of those
// had seen another, and they're for one setting or for many.
fn deep_opening(seed: Int, settings: Int) -> List<Text> {
  var rng = random.new(seed), lines: List<Text> = ["clone 0 a", "clone 0 d0"], parent = "d0"
  for at in 1..=140 {
    var done = "d{at}"
    lines.push("clone {parent} {done}")
    if at == 70 { lines.push("clone {parent} b") }
    if rng.chance(0.5) { swap(edit done, edit parent) }
    lines.push("set {done} k{rng.below(settings).zero_pad(2)} v")
    for listener in if at < 70 { ["0", "a"][..] } else { ["0", "a", "b"][..] } {
      if rng.chance(0.7) { lines.push("gossip {done} {listener}") }
    }

    lines.push("destroy {done}")
  }

  lines
}

test "a script with deep slices and many rivals does what the model says" (seed: Int) {
  set_time_limit(120s)
  settings = [1, 2, 90][seed.floor_mod(3)]
  _ = check_random_script(seed, 40, settings, :reclaiming, deep_opening(seed, settings))
}
