// A lab that follows a script. All that it does to its devices goes through the fleet, so the
// fleet's claims hold for every script.
import ./command { BadLine, Command }
import ./clock { Order }
import ./device { Address, Name, Timing }
import ./edit_log { EditLog }
import ./fleet { Fleet, MessageId, first_name }
import ./history { is_true_order }
import ./stranded { Cause, StrandedSlices }

// A device tries everything once, and an heir doesn't stay for its slice.
const timing = Timing { patience: 1, round_trip: 0 }

type Fate = retired | destroyed | reclaimed

// `word` is the script's name for the device. It has no fate until it's gone.
data Emulator { word: Text, edits_made: Int = 0, is_down: Bool = false, fate: Fate? = none }

data Envelope { id: MessageId, to: Address }

pub type Script {
  fleet: Fleet,
  emulators: List<Emulator>,  // every device that there has been, by its name in the fleet
  names: Map<Text, Name>,
  labels: Map<Text, Envelope>,
  edits: EditLog,
  stranded: StrandedSlices,
  output: List<Text>,
}
  claim @edits.matches(@fleet.history)

pub fn Script.new() -> Script {
  Script {
    fleet: Fleet.new(timing),
    emulators: [Emulator { word: "0" }],
    names: Map.of_pairs([("0", first_name)]),
    labels: Map(),
    edits: EditLog.new(),
    stranded: StrandedSlices.new(),
    output: [],
  }
}

// Carries out one line, and returns the lines to print. A script can't go on after a bad line.
pub fn Script.run(edit self, line: [u8]) -> List<Text> {
  if command.parse(line) is some(next) { @carry_out(next) }
  replace(edit @output, [])
}

fn Script.carry_out(edit self, next: Command) {
  match next {
    :clone(parent, clone, label) => @clone(parent, clone, label)
    :gossip(sender, receiver, label) => @gossip(sender, receiver, label)
    :retire(word, label) => @retire(word, label)
    :deliver(label) => @deliver(@labels.get(label) else fail bad("there's no label {label}"))
    :set(word, setting, value) => @set(word, setting, value)
    :crash(word) => @crash(word)
    :restart(word) => @restart(word)
    :destroy(word) => @destroy(word)
    :reclaim(word) => @reclaim(word)
    :compare(first, second) =>
      @output.push("{first} is {relation(@compare(first, second))} {second}")
    :show(word) => @show(word)
  }
}

fn bad(take reason: Text) -> BadLine { BadLine { reason } }

fn Script.find_name(self, word: Str) -> Name {
  @names.get(word) else fail bad("there's no device {word}")
}

// Returns a device that's still there.
fn Script.find(self, word: Str) -> Name {
  name = @find_name(word)
  if not @fleet.devices.has(name) { fail bad("{word} is gone") }
  name
}

fn Script.find_running(self, word: Str) -> Name {
  name = @find(word)
  if @emulators[name].is_down { fail bad("{word} is down") }
  name
}

fn Script.find_owner(self, word: Str) -> Name {
  name = @find_running(word)
  if @fleet.devices[name].slice is :empty { fail bad("{word} has no slice") }
  name
}

fn Script.clone(edit self, parent: Str, word: Str, label: Str?) {
  name = @find_owner(parent)
  if @names.has(word) { fail bad("the name {word} has been used") }
  clone = @fleet.clone(name) else panic("a device that has a slice is active")
  @names[word] = clone.name
  @emulators.push(Emulator { word })
  slice = clone.handover.slice.text()
  @stranded.add(slice, :lost_handover(name))
  @output.push("{parent} makes clone {word}, and sends it {slice}")
  @send(name, clone.handover.to, label)
}

fn Script.gossip(edit self, sender: Str, receiver: Str, label: Str?) {
  from = @find_running(sender)
  to = @find(receiver)
  if from == to { fail bad("{sender} can't gossip to itself") }
  @output.push("{sender} gossips to {receiver}")
  @send(from, :device(to), label)
}

fn Script.retire(edit self, word: Str, label: Str?) {
  name = @find_owner(word)
  if name == first_name { fail bad("device {word} can't retire") }
  if not @fleet.retire(name) { panic("a clone that has a slice can always leave") }
  (heir, offer) = @find_heir(name) else fail bad("{word} finds no heir")
  :returned(handover) = @fleet.deliver(offer, name).outcome else panic("an offer is taken up")
  @fleet.forget(offer)
  slice = handover.slice.text()
  @stranded.add(slice, :lost_handover(name))
  @output.push("{word} retires, and sends {slice} to {@emulators[heir].word}")
  @send(name, handover.to, label)
  @fleet.discard(name)
  @emulators[name].fate = :retired
}

// Lets a leaving device ask each candidate, down to the holder of 0. Returns the first who answers,
// and its offer. The question and the offer carry all that the two have seen.
fn Script.find_heir(edit self, name: Name) -> (Name, MessageId)? {
  loop {
    question = @next_message(name)
    candidate = @fleet.mail[question].address() else panic("a leaving device seeks an heir")
    if @receiver(candidate) is some(heir) {
      offer = @fleet.deliver(question, heir).reply else panic("an active device makes an offer")
      @fleet.forget(question)
      return (heir, offer)
    }

    @fleet.forget(question)
    if candidate is :holder([]) { return none }
  }
}

// A device's first message in a round is its handover if it has one, or else its search for an
// heir, or else gossip. A script only sends that one.
fn Script.next_message(edit self, name: Name) -> MessageId {
  ids = @fleet.tick(name)
  for id in ids[1..] { @fleet.forget(id) }
  ids[0]
}

fn Script.send(edit self, sender: Name, to: Address, label: Str?) {
  envelope = Envelope { id: @next_message(sender), to }
  if label is some(word) {
    if @labels.has(word) { fail bad("the label {word} has been used") }
    @labels[word] = envelope
  } else {
    @deliver(envelope)
    @fleet.forget(envelope.id)
  }
}

fn Script.receiver(self, address: Address) -> Name? {
  for name, device in @fleet.devices {
    if device.is_at(address) and not @emulators[name].is_down { return name }
  }

  none
}

fn Script.deliver(edit self, envelope: Envelope) {
  name = @receiver(envelope.to) else return @output.push("nobody receives it")
  delivery = @fleet.deliver(envelope.id, name)
  if delivery.reply is some(acknowledgment) { @fleet.forget(acknowledgment) }
  action = match delivery.outcome {
    :nothing => "hears from {@emulators[@fleet.mail[envelope.id].sender].word}"
    :accepted(handover) => {
      slice = handover.slice.text()
      @stranded.remove(slice)
      "accepts {slice}"
    }
    :repeated(handover) => "ignores a repeated handover of {handover.slice.text()}"
    :returned(_) => panic("only an heir's offer makes a device return its slice")
  }

  @output.push("{@emulators[name].word} {action}")
}

fn Script.set(edit self, word: Str, setting: Str, value: Str) {
  name = @find_owner(word)
  made = @fleet.set(name, setting, value) else panic("a device that has a slice can edit")
  @emulators[name].edits_made += 1
  edit_name = "{word}#{@emulators[name].edits_made}"
  @output.push("{edit_name} sets {setting} to {value}")
  @edits.add(edit_name, made)
}

fn Script.crash(edit self, word: Str) {
  name = @find_running(word)
  @emulators[name].is_down = true
  @output.push("{word} crashes")
}

fn Script.restart(edit self, word: Str) {
  name = @find(word)
  if not @emulators[name].is_down { fail bad("{word} is running") }
  @emulators[name].is_down = false
  @output.push("{word} restarts")
}

fn Script.destroy(edit self, word: Str) {
  name = @find(word)
  if name == first_name { fail bad("device {word} can't be destroyed") }
  slice = @fleet.devices[name].slice
  if slice is not :empty { @stranded.add(slice.text(), :destroyed(name)) }
  @fleet.destroy(name)
  @emulators[name].fate = :destroyed
  @output.push("{word} is destroyed")
}

fn Script.reclaim(edit self, word: Str) {
  // A slice that's left to reclaim is only refused if device 0 is down, or has really missed one of
  // its edits.
  claim succeeds
    == ((old @names).get(word) is some(gone)
      and (old @fleet).remains.get(gone) is some(left)
      and not (old @emulators)[first_name].is_down
      and (old @fleet).is_caught_up(left.slice))

  name = @find_name(word)
  remains = @fleet.remains.get(name) else fail bad(@emulators[name].why_no_remains())
  if @emulators[first_name].is_down { fail bad("0 is down") }
  slice = remains.slice.text()
  if not @fleet.has_heard_the_last_of(name)
      and @edits.missed_edit(@fleet, remains.slice) is some(number) {
    fail bad("0 hasn't seen {@edits.entries[number].name}, which is recorded in {word}'s slice")
  }

  @fleet.reclaim(name)
  @emulators[name].fate = :reclaimed
  @stranded.remove(slice)
  @output.push("0 reclaims {slice} from {word}")
}

fn Emulator.why_no_remains(self) -> Text {
  match @fate {
    none => "{@word} is {if @is_down { "down" } else { "running" }}"
    some(:retired) => "{@word} has retired"
    some(:destroyed) => "{@word} had no slice"
    some(:reclaimed) => "{@word}'s slice has been reclaimed"
  }
}

fn Script.find_edit(self, name: Str) -> Int {
  @edits.by_name.get(name) else fail bad("there's no edit {name}")
}

fn Script.compare(self, first: Str, second: Str) -> Order {
  // Any edit that's been made will do, and the answer is what really happened.
  claim succeeds
    == (@edits.entries.any(past => past.name == first)
      and @edits.entries.any(past => past.name == second))
  claim if succeeds {
    is_true_order(result, @fleet.history.edits, @edits.by_name[first], @edits.by_name[second])
  }

  @edits.entries[@find_edit(first)].made.clock.compare(
    @edits.entries[@find_edit(second)].made.clock
  )
}

table relation(order: Order) -> Str {
  :before     => "before"
  :after      => "after"
  :concurrent => "concurrent with"
  :same       => "the same as"
}

fn Script.show(edit self, word: Str) {
  device = @fleet.devices[@find(word)]
  slice = if device.slice is :empty { "no slice" } else { device.slice.text() }
  counters = device.replica.clock.counters()
  noun = if counters == 1 { "counter" } else { "counters" }
  @output.push("{word} has {slice}, and a clock of {counters} {noun}")

  held = @edits.held_by(device.replica)
  for rivals in held.chunks_by(number => @edits.entries[number].made.setting[..]) {
    values = rivals.map(
      number => "{@edits.entries[number].made.new_value} ({@edits.entries[number].name})"
    )
    @output.push("  {@edits.entries[rivals[0]].made.setting}: {values.join(" or ")}")
  }
}

// Returns the lines to print after the script's last line.
pub fn Script.ending(self) -> List<Text> {
  var lines =
    @stranded.in_order().map(((slice, cause)) => "Stranded: {slice}, as {@explain(cause)}")
  if lines.is_empty() { lines.push("Stranded: none") }
  lost = @edits.lost_edits(@fleet).map(number => @edits.entries[number].name)
  lines.push("Lost edits: {if lost.is_empty() { "none" } else { lost.join(" ") }}")
  lines
}

fn Script.explain(self, cause: Cause) -> Text {
  match cause {
    :destroyed(name) => "{@emulators[name].word} was destroyed"
    :lost_handover(sender) => "a handover from {@emulators[sender].word} was lost"
  }
}
