// One line of a script. Devices, edits and labels are still the words that name them.

// A message with a label waits for a `deliver`, and one without arrives at once.
pub type Command =
  | clone(parent: Str, clone: Str, label: Str?)
  | gossip(sender: Str, receiver: Str, label: Str?)
  | retire(device: Str, label: Str?)
  | deliver(label: Str)
  | set(device: Str, setting: Str, value: Str)
  | crash(device: Str)
  | restart(device: Str)
  | destroy(device: Str)
  | reclaim(device: Str)
  | compare(first: Str, second: Str)
  | show(device: Str)

pub data BadLine { reason: Text }

const blanks = ascii_set(" \t")

// Takes a line without its LF or CR LF, and returns none if it's blank or a comment. A word's place
// says what it is, so even `as` can be a name.
pub fn parse(line: [u8]) -> Command? {
  // What an editor may show as several lines is never skipped, or taken for one command.
  claim if succeeds { not line.has('\r') }

  if line.has('\r') { fail BadLine { reason: "lines must end with LF or CR LF" } }
  start = try line.get(line.skip(0, blanks))
  if start == '#' { return none }
  text = line.utf8() else fail BadLine { reason: "the line isn't UTF-8" }
  words = text.split_in(blanks).filter(word => not word.is_empty())
  match words {
    ["clone", parent, clone] => :clone(parent, clone, none)
    ["clone", parent, clone, "as", label] => :clone(parent, clone, label)
    ["gossip", sender, receiver] => :gossip(sender, receiver, none)
    ["gossip", sender, receiver, "as", label] => :gossip(sender, receiver, label)
    ["retire", device] => :retire(device, none)
    ["retire", device, "as", label] => :retire(device, label)
    ["deliver", label] => :deliver(label)
    ["set", device, setting, value] => :set(device, setting, value)
    ["crash", device] => :crash(device)
    ["restart", device] => :restart(device)
    ["destroy", device] => :destroy(device)
    ["reclaim", device] => :reclaim(device)
    ["compare", first, second] => :compare(first, second)
    ["show", device] => :show(device)
    else => fail BadLine { reason: advice(words[0]) }
  }
}

table advice(verb: Str) -> Text {
  "clone"                                     => "expected `clone A B`, with or without `as LABEL`"
  "gossip"                                    => "expected `gossip A B`, with or without `as LABEL`"
  "retire"                                    => "expected `retire A`, with or without `as LABEL`"
  "deliver"                                   => "expected `deliver LABEL`"
  "set"                                       => "expected `set A SETTING VALUE`"
  "reclaim"                                   => "expected `reclaim B`"
  "compare"                                   => "expected `compare X Y`"
  "crash" or "restart" or "destroy" or "show" => "expected `{verb} A`"
  else                                        => "there's no command {verb}"
}
