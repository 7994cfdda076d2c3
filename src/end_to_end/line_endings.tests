// How a script's input is cut into lines.
import server/scenarios
import /src/main { check_script }

const stray_cr = "lines must end with LF or CR LF"

test "a script whose lines end in CR alone is refused, and isn't skipped" with scenarios {
  check_script("# incident\rclone 0 a\rset a k v\rdestroy a\r", "", "line 1: {stray_cr}\n")
}

test "a CR inside a word makes a bad line" with scenarios {
  output = "0 makes clone a, and sends it 0.1*\na accepts 0.1*\n"
  check_script("clone 0 a\r\nset a k v\rw\nshow a\n", output, "line 2: {stray_cr}\n")
}

test "a CR that's the input's last byte makes a bad line" with scenarios {
  check_script("\n{each("", "# end", "set 0 k v")}\r", "", "line 2: {stray_cr}\n")
}

test "a script's lines can end in CR LF" with scenarios {
  output = """
    0 makes clone a, and sends it 0.1*
    a accepts 0.1*
    a#1 sets k to v
    a is destroyed
    Stranded: 0.1*, as a was destroyed
    Lost edits: a#1

    """
  check_script("# incident\r\n\r\nclone 0 a\r\nset a k v\r\ndestroy a\r\n", output)
}

table Content | text: Str {
  blank       | " "
  comment     | "# why"
  command     | "set 0 k v"
}

table Ending | text: Str {
  lf         | "\n"
  cr_lf      | "\r\n"
  cr         | "\r"
  cr_cr_lf   | "\r\r\n"
}

type Lines = List<(Content, Ending)> where it.size <= 6

test "however lines end, a script carries out every command, or says where it stopped" (
  lines: Lines,
) with scenarios {
  var input = "", output = "", error = "", edits = 0
  for at, (content, ending) in lines {
    input.add("{content.text}{ending.text}")
    if not error.is_empty() { continue }
    if ending is :cr | :cr_cr_lf {
      error = "line {at + 1}: {stray_cr}\n"
    } else if content is :command {
      edits += 1
      output.add("0#{edits} sets k to v\n")
    }
  }

  if error.is_empty() { output.add("Stranded: none\nLost edits: none\n") }
  check_script(input, output, error)
}
