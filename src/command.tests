test "each command" {
  expect parse("clone a b") == :clone("a", "b", none)
  expect parse("gossip a b") == :gossip("a", "b", none)
  expect parse("retire a") == :retire("a", none)
  expect parse("deliver late") == :deliver("late")
  expect parse("set a theme dark") == :set("a", "theme", "dark")
  expect parse("crash a") == :crash("a")
  expect parse("restart a") == :restart("a")
  expect parse("destroy a") == :destroy("a")
  expect parse("reclaim a") == :reclaim("a")
  expect parse("compare a#1 b#2") == :compare("a#1", "b#2")
  expect parse("show a") == :show("a")
}

test "a message can have a label" {
  expect parse("clone a b as late") == :clone("a", "b", "late")
  expect parse("gossip a b as late") == :gossip("a", "b", "late")
  expect parse("retire a as late") == :retire("a", "late")
}

test "any word can be a name" {
  expect parse("clone as as") == :clone("as", "as", none)
  expect parse("retire as as as") == :retire("as", "as")
  expect parse("set #a as #1") == :set("#a", "as", "#1")
}

test "only spaces and tabs separate words" {
  expect parse(" \tset\ta   theme \t dark ") == :set("a", "theme", "dark")
  expect parse("show é\u{a0}\u{c}b") == :show("é\u{a0}\u{c}b")
}

test "blank lines and comments are skipped" {
  expect parse(each("", " \t ", "#", "# show 0", "\t#show 0")) is none
  expect parse(['#', 0xff]) is none
}

test "a malformed line is refused" {
  for line in [
    "clone a", "clone a b c", "clone a b as", "clone a b at c", "clone a b as c d", "gossip a",
    "gossip a as b", "retire", "retire a as", "deliver", "deliver a as b", "set a b",
    "set a b c as d", "crash", "restart a b", "destroy a as b", "compare a#1", "show 0 # why",
    "reclaim", "reclaim a b", "reclaim a as b",
  ] {
    expect parse(line) fails BadLine { .. }
  }

  expect parse("show") fails BadLine { reason: "expected `show A`" }
  expect parse("show a\rb") fails BadLine { reason: "lines must end with LF or CR LF" }
  expect parse("Show 0") fails BadLine { reason: "there's no command Show" }
  expect parse(concat(["show ", [0xff]])) fails BadLine { reason: "the line isn't UTF-8" }
}
