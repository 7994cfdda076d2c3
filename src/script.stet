// A lab that follows a script. All that it does to its devices goes through the fleet, so the
// fleet's claims hold for every script.
import ./command { BadLine, Command }
import ./clock { Order }
import ./device { Address, Name, Timing }
import ./edits { Edit, Mark }
import ./fleet { Fleet, MessageId, first_name }
import ./history { is_true_order }
import ./point { Point, point_at }
import ./point_index { PointIndex, number_at }
import ./report { intervals }
import ./slice { Slice, has_point }

// A device tries everything once, and an heir doesn't stay for its slice.
const timing = Timing { patience: 1, round_trip: 0 }

type Fate = retired | destroyed | reclaimed

// `word` is the script's name for the device. It has no fate until it's gone.
data Emulator { word: Text, edits_made: Int = 0, is_down: Bool = false, fate: Fate? = none }

data Envelope { id: MessageId, to: Address }

data NamedEdit { name: Text, made: Edit }

type Cause = destroyed(Name) | lost_handover(sender: Name)

pub type Script {
  fleet: Fleet,
  emulators: List<Emulator>,  // every device that there has been, by its name in the fleet
  names: Map<Text, Name>,
  labels: Map<Text, Envelope>,
  edits: List<NamedEdit>,  // oldest first
  edits_by_name: Map<Text, Int>,
  edits_by_mark: Map<Mark, Int>,
  newest_edits: PointIndex,  // by the point of their mark
  edits_indexed: Size,  // how many have been put in `newest_edits`, which waits until it's needed
  // The slices that no device has, as they're written. A handover is here until it's accepted.
  stranded: Map<Text, Cause>,
  output: List<Text>,
}
  // The script has every edit in the fleet's true history, and can find each by its name.
  claim @edits.size == @fleet.history.edits.size
  claim every number, past in @edits {
    past.made == @fleet.history.edits[number].made and @edits_by_name.has(past.name)
  }
  claim every name, number in @edits_by_name {
    0 <= number < @edits.size and @edits[number].name == name
  }
  // Each point's marks only go up.
  claim every later, past in @edits {
    every earlier in @edits[..later] {
      point_at(earlier.made.mark.digits) != point_at(past.made.mark.digits)
        or earlier.made.mark.count < past.made.mark.count
    }
  }
  claim @edits_indexed <= @edits.size and lists_newest(@newest_edits, @edits[..@edits_indexed])

// Each point that has a mark is listed with the edit whose mark is highest.
spec fn lists_newest(index: PointIndex, edits: [NamedEdit]) -> Bool {
  (every point: Point {
    if number_at(index, point) is some(number) {
      0 <= number < edits.size and point_at(edits[number].made.mark.digits) == point
    }
  })
    and every past in edits {
      number_at(index, point_at(past.made.mark.digits)) is some(newest)
        and past.made.mark.count <= edits[newest].made.mark.count
    }
}

pub fn Script.new() -> Script {
  Script {
    fleet: Fleet.new(timing),
    emulators: [Emulator { word: "0" }],
    names: Map.of_pairs([("0", first_name)]),
    labels: Map(),
    edits: [],
    edits_by_name: Map(),
    edits_by_mark: Map(),
    newest_edits: :empty,
    edits_indexed: 0,
    stranded: Map(),
    output: [],
  }
}

// Carries out one line, and returns the lines to print. A script can't go on after a bad line.
pub fn Script.run(edit self, line: [u8]) -> List<Text> {
  if command.parse(line) is some(next) { @carry_out(next) }
  replace(edit @output, [])
}

fn Script.carry_out(edit self, next: Command) {
  match next {
    :clone(parent, clone, label) => @clone(parent, clone, label)
    :gossip(sender, receiver, label) => @gossip(sender, receiver, label)
    :retire(word, label) => @retire(word, label)
    :deliver(label) => @deliver(@labels.get(label) else fail bad("there's no label {label}"))
    :set(word, setting, value) => @set(word, setting, value)
    :crash(word) => @crash(word)
    :restart(word) => @restart(word)
    :destroy(word) => @destroy(word)
    :reclaim(word) => @reclaim(word)
    :compare(first, second) =>
      @output.push("{first} is {relation(@compare(first, second))} {second}")
    :show(word) => @show(word)
  }
}

fn bad(take reason: Text) -> BadLine { BadLine { reason } }

fn Script.find_name(self, word: Str) -> Name {
  @names.get(word) else fail bad("there's no device {word}")
}

// Returns a device that's still there.
fn Script.find(self, word: Str) -> Name {
  name = @find_name(word)
  if not @fleet.devices.has(name) { fail bad("{word} is gone") }
  name
}

fn Script.find_running(self, word: Str) -> Name {
  name = @find(word)
  if @emulators[name].is_down { fail bad("{word} is down") }
  name
}

fn Script.find_owner(self, word: Str) -> Name {
  name = @find_running(word)
  if @fleet.devices[name].slice is :empty { fail bad("{word} has no slice") }
  name
}

fn Script.clone(edit self, parent: Str, word: Str, label: Str?) {
  name = @find_owner(parent)
  if @names.has(word) { fail bad("the name {word} has been used") }
  clone = @fleet.clone(name) else panic("a device that has a slice is active")
  @names[word] = clone.name
  @emulators.push(Emulator { word })
  slice = intervals(clone.handover.slice)
  @stranded[slice] = :lost_handover(name)
  @output.push("{parent} makes clone {word}, and sends it {slice}")
  @send(name, clone.handover.to, label)
}

fn Script.gossip(edit self, sender: Str, receiver: Str, label: Str?) {
  from = @find_running(sender)
  to = @find(receiver)
  if from == to { fail bad("{sender} can't gossip to itself") }
  @output.push("{sender} gossips to {receiver}")
  @send(from, :device(to), label)
}

fn Script.retire(edit self, word: Str, label: Str?) {
  name = @find_owner(word)
  if name == first_name { fail bad("device {word} can't retire") }
  if not @fleet.retire(name) { panic("a clone that has a slice can always leave") }
  (heir, offer) = @find_heir(name) else fail bad("{word} finds no heir")
  :returned(handover) = @fleet.deliver(offer, name).outcome else panic("an offer is taken up")
  @fleet.forget(offer)
  slice = intervals(handover.slice)
  @stranded[slice] = :lost_handover(name)
  @output.push("{word} retires, and sends {slice} to {@emulators[heir].word}")
  @send(name, handover.to, label)
  @fleet.discard(name)
  @emulators[name].fate = :retired
}

// Lets a leaving device ask each candidate, down to the holder of 0. Returns the first who answers,
// and its offer. The question and the offer carry all that the two have seen.
fn Script.find_heir(edit self, name: Name) -> (Name, MessageId)? {
  loop {
    question = @next_message(name)
    candidate = @fleet.mail[question].address() else panic("a leaving device seeks an heir")
    if @receiver(candidate) is some(heir) {
      offer = @fleet.deliver(question, heir).reply else panic("an active device makes an offer")
      @fleet.forget(question)
      return (heir, offer)
    }

    @fleet.forget(question)
    if candidate is :holder([]) { return none }
  }
}

// A device's first message in a round is its handover if it has one, or else its search for an
// heir, or else gossip. A script only sends that one.
fn Script.next_message(edit self, name: Name) -> MessageId {
  ids = @fleet.tick(name)
  for id in ids[1..] { @fleet.forget(id) }
  ids[0]
}

fn Script.send(edit self, sender: Name, to: Address, label: Str?) {
  envelope = Envelope { id: @next_message(sender), to }
  if label is some(word) {
    if @labels.has(word) { fail bad("the label {word} has been used") }
    @labels[word] = envelope
  } else {
    @deliver(envelope)
    @fleet.forget(envelope.id)
  }
}

fn Script.receiver(self, address: Address) -> Name? {
  for name, device in @fleet.devices {
    if device.is_at(address) and not @emulators[name].is_down { return name }
  }

  none
}

fn Script.deliver(edit self, envelope: Envelope) {
  name = @receiver(envelope.to) else return @output.push("nobody receives it")
  delivery = @fleet.deliver(envelope.id, name)
  if delivery.reply is some(receipt) { @fleet.forget(receipt) }
  action = match delivery.outcome {
    :nothing => "hears from {@emulators[@fleet.mail[envelope.id].sender].word}"
    :accepted(handover) => {
      slice = intervals(handover.slice)
      _ = @stranded.swap_remove(slice) else panic("a slice is only accepted while it's on its way")
      "accepts {slice}"
    }
    :repeated(handover) => "ignores a repeated handover of {intervals(handover.slice)}"
    :returned(_) => panic("only an heir's offer makes a device return its slice")
  }

  @output.push("{@emulators[name].word} {action}")
}

fn Script.set(edit self, word: Str, setting: Str, value: Str) {
  name = @find_owner(word)
  made = @fleet.set(name, setting, value) else panic("a device that has a slice can edit")
  @emulators[name].edits_made += 1
  edit_name = "{word}#{@emulators[name].edits_made}"
  @output.push("{edit_name} sets {setting} to {value}")
  @edits_by_name[edit_name] = @edits.size
  @edits_by_mark[made.mark] = @edits.size
  @edits.push(NamedEdit { name: edit_name, made })
}

fn Script.crash(edit self, word: Str) {
  name = @find_running(word)
  @emulators[name].is_down = true
  @output.push("{word} crashes")
}

fn Script.restart(edit self, word: Str) {
  name = @find(word)
  if not @emulators[name].is_down { fail bad("{word} is running") }
  @emulators[name].is_down = false
  @output.push("{word} restarts")
}

fn Script.destroy(edit self, word: Str) {
  name = @find(word)
  if name == first_name { fail bad("device {word} can't be destroyed") }
  slice = @fleet.devices[name].slice
  if slice is not :empty { @stranded[intervals(slice)] = :destroyed(name) }
  @fleet.destroy(name)
  @emulators[name].fate = :destroyed
  @output.push("{word} is destroyed")
}

fn Script.reclaim(edit self, word: Str) {
  // A slice that's left to reclaim is only refused if device 0 is down, or has really missed one of
  // its edits.
  claim succeeds
    == ((old @names).get(word) is some(gone)
      and (old @fleet).remains.get(gone) is some(left)
      and not (old @emulators)[first_name].is_down
      and (old @fleet).is_caught_up(left.slice))

  name = @find_name(word)
  remains = @fleet.remains.get(name) else fail bad(@emulators[name].why_no_remains())
  if @emulators[first_name].is_down { fail bad("0 is down") }
  slice = intervals(remains.slice)
  if not @fleet.has_heard_the_last_of(name) {
    @index_edits()
    if @missed_edit(remains.slice) is some(number) {
      fail bad("0 hasn't seen {@edits[number].name}, which is recorded in {word}'s slice")
    }
  }

  @fleet.reclaim(name)
  @emulators[name].fate = :reclaimed
  _ = @stranded.swap_remove(slice) else panic("a destroyed device's slice is stranded")
  @output.push("0 reclaims {slice} from {word}")
}

fn Emulator.why_no_remains(self) -> Text {
  match @fate {
    none => "{@word} is {if @is_down { "down" } else { "running" }}"
    some(:retired) => "{@word} has retired"
    some(:destroyed) => "{@word} had no slice"
    some(:reclaimed) => "{@word}'s slice has been reclaimed"
  }
}

// This takes a step for each digit of each edit's mark, and most scripts never need it.
fn Script.index_edits(edit self) {
  claim identical(self, Script {
    ..old self,
    newest_edits: @newest_edits,
    edits_indexed: @edits.size,
  })

  for number in @edits_indexed..@edits.size {
    invariant lists_newest(@newest_edits, @edits[..number])

    @newest_edits.put(@edits[number].made.mark.digits, number)
  }

  @edits_indexed = @edits.size
}

// Returns the newest edit that's recorded in the slice and that device 0 hasn't seen. Whoever has
// seen a point's newest edit has seen its earlier ones.
fn Script.missed_edit(self, slice: Slice) -> Int? {
  require @fleet.devices.has(first_name)
  proved require @edits_indexed == @edits.size
  claim (result is none) == @fleet.is_caught_up(slice)
  claim if result is some(number) {
    0 <= number < @edits.size
      and has_point(slice, point_at(@edits[number].made.mark.digits))
      and not @fleet.history.seen_by_device[first_name].has(number)
  }

  replica = @fleet.devices[first_name].replica
  in_slice = @newest_edits.within(slice)
  in_slice.filter(number => not replica.has_seen(@edits[number].made)).max()
}

fn Script.find_edit(self, name: Str) -> Int {
  @edits_by_name.get(name) else fail bad("there's no edit {name}")
}

fn Script.compare(self, first: Str, second: Str) -> Order {
  // Any edit that's been made will do, and the answer is what really happened.
  claim succeeds
    == (@edits.any(past => past.name == first) and @edits.any(past => past.name == second))
  claim if succeeds {
    is_true_order(result, @fleet.history.edits, @edits_by_name[first], @edits_by_name[second])
  }

  @edits[@find_edit(first)].made.clock.compare(@edits[@find_edit(second)].made.clock)
}

table relation(order: Order) -> Str {
  :before     => "before"
  :after      => "after"
  :concurrent => "concurrent with"
  :same       => "the same as"
}

fn Script.show(edit self, word: Str) {
  device = @fleet.devices[@find(word)]
  slice = if device.slice is :empty { "no slice" } else { intervals(device.slice) }
  counters = device.replica.clock.counters()
  noun = if counters == 1 { "counter" } else { "counters" }
  @output.push("{word} has {slice}, and a clock of {counters} {noun}")

  var held = device.replica.edits.map(made => @edits_by_mark[made.mark])
  held.sort_by(number => (@edits[number].made.setting[..], number))
  for rivals in held.chunks_by(number => @edits[number].made.setting[..]) {
    values = rivals.map(number => "{@edits[number].made.new_value} ({@edits[number].name})")
    @output.push("  {@edits[rivals[0]].made.setting}: {values.join(" or ")}")
  }
}

// Returns the lines to print after the script's last line.
pub fn Script.ending(self) -> List<Text> {
  // No two of these slices overlap, so their texts are in the same order as their first points.
  var lines =
    @stranded.keys().sorted().map(slice => "Stranded: {slice}, as {@explain(@stranded[slice])}")
  if lines.is_empty() { lines.push("Stranded: none") }
  lost = @lost_edits().map(number => @edits[number].name)
  lines.push("Lost edits: {if lost.is_empty() { "none" } else { lost.join(" ") }}")
  lines
}

fn Script.explain(self, cause: Cause) -> Text {
  match cause {
    :destroyed(name) => "{@emulators[name].word} was destroyed"
    :lost_handover(sender) => "a handover from {@emulators[sender].word} was lost"
  }
}

// Returns the numbers of the edits that no remaining device has seen, oldest first.
fn Script.lost_edits(self) -> List<Int> {
  claim every number: Int {
    result.has(number) == (0 <= number < @fleet.history.edits.size and not @fleet.remembers(number))
  }

  claim every at in 1..result.size { result[at - 1] < result[at] }

  var lost = List<Int>()
  for number, past in @edits {
    if not @fleet.has_seen(past.made) { lost.push(number) }
  }

  lost
}
