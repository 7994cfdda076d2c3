import random

const left: Slice = :halves(:whole, :empty)
const right: Slice = :halves(:empty, :whole)

fn Replica.shown(self) -> Text {
  @values().map((setting, values) => "{setting}={values.join("|")}").join(" ")
}

test "an edit replaces one that it had seen, whichever arrives first" {
  var a = Replica.new(), b = Replica.new()
  _ = a.set(left, "locale", "fr")
  b.merge(a)
  _ = b.set(right, "locale", "de")

  b.merge(a)
  a.merge(b)
  expect a.shown() == "locale=de" and b.shown() == "locale=de"
}

test "edits that hadn't seen each other conflict until an edit has seen both" {
  var a = Replica.new(), b = Replica.new()
  _ = a.set(left, "locale", "fr")
  _ = b.set(right, "locale", "de")
  a.merge(b)
  a.merge(b)
  expect a.shown() == "locale=de|fr"

  _ = a.set(left, "locale", "it")
  b.merge(a)
  expect b.shown() == "locale=it"
}

test "edits to different settings leave each other alone" {
  var a = Replica.new(), b = Replica.new()
  _ = a.set(left, "theme", "dark")
  _ = b.set(right, "locale", "de")
  b.merge(a)
  _ = b.set(right, "locale", "it")
  a.merge(b)
  expect a.shown() == "locale=it theme=dark"
}

test "values are listed in order, wherever their edits are recorded" {
  var a = Replica.new(), b = Replica.new()
  _ = a.set(left, "theme", "dark")
  _ = a.set(left, "locale", "fr")
  _ = b.set(right, "locale", "de")
  _ = b.set(right, "theme", "light")
  a.merge(b)
  expect a.values().keys() == ["locale", "theme"]
  expect a.values()["locale"] == ["de", "fr"] and a.values()["theme"] == ["dark", "light"]
}

test "there's no editing without a slice" {
  var replica = Replica.new()
  expect replica.set(:empty, "locale", "fr") is none
  expect replica == Replica.new()
}

// Each device is cloned from the one before, and edits without having seen the others' edits.
test "of hundreds of deep rivals, just those that were seen are replaced" (seed: Int) {
  var rng = random.new(seed), owned = Slice.whole, a = Replica.new(), b = Replica.new()
  var expected: List<Text> = ["new"]
  for at in 0..3 * max_uncut_edits {
    var (kept, given) = owned.split()
    if rng.chance(0.5) { swap(edit kept, edit given) }
    owned = kept
    var device = Replica.new()
    _ = device.set(given, "locale", "{at}")
    a.merge(device)
    if rng.chance(0.5) { b.merge(device) } else { expected.push("{at}") }
  }

  _ = b.set(owned, "locale", "new")
  before = copy a
  a.merge(b)
  b.merge(before)
  expect a.values()["locale"] == expected.sorted() and b.edits == a.edits
}
