const left: Slice = :halves(:whole, :empty)
const right: Slice = :halves(:empty, :whole)

fn Replica.shown(self) -> Text {
  @values().map((setting, values) => "{setting}={values.join("|")}").join(" ")
}

test "an edit replaces one that it had seen, whichever arrives first" {
  var a = Replica.new(), b = Replica.new()
  _ = a.set(left, "locale", "fr")
  b.merge(a)
  _ = b.set(right, "locale", "de")

  b.merge(a)
  a.merge(b)
  expect a.shown() == "locale=de" and b.shown() == "locale=de"
}

test "edits that hadn't seen each other conflict until an edit has seen both" {
  var a = Replica.new(), b = Replica.new()
  _ = a.set(left, "locale", "fr")
  _ = b.set(right, "locale", "de")
  a.merge(b)
  a.merge(b)
  expect a.shown() == "locale=de|fr"

  _ = a.set(left, "locale", "it")
  b.merge(a)
  expect b.shown() == "locale=it"
}

test "edits to different settings leave each other alone" {
  var a = Replica.new(), b = Replica.new()
  _ = a.set(left, "theme", "dark")
  _ = b.set(right, "locale", "de")
  b.merge(a)
  _ = b.set(right, "locale", "it")
  a.merge(b)
  expect a.shown() == "locale=it theme=dark"
}

test "there's no editing without a slice" {
  var replica = Replica.new()
  expect replica.set(:empty, "locale", "fr") is none
  expect replica == Replica.new()
}
