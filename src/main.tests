// These tests run the real main on a simulated machine.
import server/scenarios { CommandResult, run_command }

fn with_tool(scene: fn()) { scenarios.run(main, autostart: false, scene) }

test "a quiet run strands nothing" with scenarios {
  with_tool(() => {
    result = run_command("--clones 5 --lifetime 10 --loss 0 --crash-every 0")
    expect result.exit_code == 0 and result.stderr.is_empty()
    expect result.stdout.starts_with("5 clones came and went in ")
    expect result.stdout.contains("\nHandovers: 10 begun, 0 lost, ")
    expect result.stdout.ends_with("""
      Stranded slices: none

      Device 0 ends with 100% of the line, and a clock of 1 counter.

      """)
  })
}

test "lost handovers are listed with their slices" with scenarios {
  with_tool(() => {
    report = run_command("--clones 2 --loss 100 --crash-every 0").stdout
    expect report.contains("\nHandovers: 2 begun, 2 lost, 0 repeats ignored\n")
    expect report.contains("\nStranded slices: 2, with 75.00% of the line\n")
    expect report.contains("50.00%  handover from 0 to clone 1 lost  0.1*\n")
    expect report.contains("25.00%  handover from 0 to clone 2 lost  0.01*\n")
    expect report.contains("\nDevice 0 ends with 25.00% of the line")
  })
}

test "an option that's out of range is refused" with scenarios {
  with_tool(() => {
    for option in [
      "--clones 0", "--devices 1", "--loss 101", "--delay 0", "--crash-every -1", "--seed x",
    ] {
      result = run_command(option)
      expect result.exit_code == 2 and result.stdout.is_empty()
      expect result.stderr.contains(option.cut(' ').0)
    }
  })
}

// In round 13, device 0 gets clone 1's return again, after it has given that slice to clone 2.
test "a trace tells what each device did" with scenarios {
  with_tool(() => {
    options = "--clones 2 --lifetime 10 --settings 1 --edit-every 12 --crash-every 30 --delay 1"
    expect run_command("--trace {options} --fatal 50 --seed 3").stdout.starts_with("""
      round 8: device 0 makes clone 1, and sends it 0.1*
      round 9: device 1 accepts 0.1*
      round 10: device 1 ignores a repeated handover of 0.1*
      round 10: device 0 sets setting-1 to v1
      round 11: device 1 retires, and sends back 0.1*
      round 12: device 0 accepts 0.1*
      round 12: device 0 makes clone 2, and sends it 0.1*
      round 13: device 2 accepts 0.1*
      round 13: device 0 ignores a repeated handover of 0.1*
      round 13: device 1 is discarded
      round 14: device 2 ignores a repeated handover of 0.1*
      round 15: device 2 retires, and sends back 0.1*
      round 16: device 0 accepts 0.1*
      round 17: device 0 ignores a repeated handover of 0.1*
      round 17: device 0 sets setting-1 to v2
      round 17: device 0 crashes
      round 17: device 2 is discarded
      2 clones came and went in 29 rounds, with seed 3.
      """)
  })
}

// The trace of this run has each conflict, edit and stranded slice that the report gives.
test "a whole report" with scenarios {
  with_tool(() => {
    options = "--clones 4 --lifetime 6 --settings 3 --edit-every 10 --patience 2 --delay 1"
    expect run_command("{options} --crash-every 15 --fatal 70 --loss 40 --seed 4619").stdout == """
      4 clones came and went in 26 rounds, with seed 4619.
      Messages:  50 sent, 25 lost, 3 repeated
      Handovers: 5 begun, 2 lost, 2 repeats ignored
      Crashes:   3 in all, 3 for good

      Clock sizes, in counters
      to round  average  largest  one per device  stranded slices
             1      1.0        1               2                1
             4      1.7        2               3                1
             5      3.0        3               4                1
             6      2.7        4               5                1
            26      4.8        5               5                4

      Conflicts: 2 of 6 edits met a rival
      setting    edits  in conflict  final value
      setting-1      3            2  v2 or v3 (unsettled)
      setting-2      2            0  v6
      setting-3      1            0  none (every edit was lost)

      Stranded slices: 4, with 75.00% of the line
      round   share  cause                            intervals
          1  50.00%  handover from 0 to clone 1 lost  0.1*
          7  12.50%  return from 2 lost               0.010*
          8   6.25%  device 4 died                    0.0111*
         14   6.25%  device 3 died                    0.0110*

      Device 0 ends with 25.00% of the line, and a clock of 5 counters.

      """
  })
}

test "a script can't be given another option" with scenarios {
  with_tool(() => {
    for options in ["--script --seed 1", "--trace --script", "--script --help"] {
      result = run_command(options, input: "show 0\n")
      expect result.exit_code == 2 and result.stdout.is_empty()
      expect result.stderr.contains("--script can't be used with another option")
    }
  })
}

test "a script stops at its first bad line, and every line is counted" with scenarios {
  with_tool(() => {
    input = "set 0 k v\r\n\n  # a comment\nclone 0 a as x\ngossip 0 a as x\nshow 0\n"
    expect run_command("--script", input: input) == CommandResult {
      exit_code: 2,
      stdout: "0#1 sets k to v\n0 makes clone a, and sends it 0.1*\n",
      stderr: "line 5: the label x has been used\n",
    }
  })
}

fn check_script(input: Str, stdout: Str, error: Str = "") {
  with_tool(() => {
    exit_code = if error.is_empty() { 0 } else { 2 }
    expect run_command("--script", input: input)
      == CommandResult { exit_code, stdout, stderr: error }
  })
}

test "a script's conflict is shown, and then settled" with scenarios {
  input = """
    # Two emulators edit the theme, and one settles it.
    set 0 theme plain
    clone 0 pixel
    clone 0 galaxy

    set pixel theme dark
    set galaxy theme light
    set\tgalaxy   Zone UTC
    gossip galaxy pixel
    show pixel
    compare 0#1 pixel#1
    compare pixel#1 galaxy#1
    set pixel theme dark
    compare pixel#2 galaxy#1
    compare galaxy#2 galaxy#2
    retire galaxy
    retire pixel
    show 0

    """
  output = """
    0#1 sets theme to plain
    0 makes clone pixel, and sends it 0.1*
    pixel accepts 0.1*
    0 makes clone galaxy, and sends it 0.01*
    galaxy accepts 0.01*
    pixel#1 sets theme to dark
    galaxy#1 sets theme to light
    galaxy#2 sets Zone to UTC
    galaxy gossips to pixel
    pixel hears from galaxy
    pixel has 0.1*, and a clock of 3 counters
      Zone: UTC (galaxy#2)
      theme: dark (pixel#1) or light (galaxy#1)
    0#1 is before pixel#1
    pixel#1 is concurrent with galaxy#1
    pixel#2 sets theme to dark
    pixel#2 is after galaxy#1
    galaxy#2 is the same as galaxy#2
    galaxy retires, and sends 0.01* to 0
    0 accepts 0.01*
    pixel retires, and sends 0.1* to 0
    0 accepts 0.1*
    0 has 0.*, and a clock of 1 counter
      Zone: UTC (galaxy#2)
      theme: dark (pixel#2)
    Stranded: none
    Lost edits: none

    """
  check_script(input, output)
}

test "a script's handovers arrive late and again" with scenarios {
  input = """
    clone 0 a as grant
    show a
    deliver grant
    deliver grant
    clone a b
    set b locale fr
    retire b as back
    show a
    retire a
    deliver back
    deliver grant
    clone 0 c
    deliver back
    retire c
    show 0

    """
  output = """
    0 makes clone a, and sends it 0.1*
    a has no slice, and a clock of 1 counter
    a accepts 0.1*
    a ignores a repeated handover of 0.1*
    a makes clone b, and sends it 0.11*
    b accepts 0.11*
    b#1 sets locale to fr
    b retires, and sends 0.11* to a
    a has 0.10*, and a clock of 3 counters
      locale: fr (b#1)
    a retires, and sends 0.10* to 0
    0 accepts 0.10*
    0 accepts 0.11*
    nobody receives it
    0 makes clone c, and sends it 0.1*
    c accepts 0.1*
    c ignores a repeated handover of 0.11*
    c retires, and sends 0.1* to 0
    0 accepts 0.1*
    0 has 0.*, and a clock of 1 counter
      locale: fr (b#1)
    Stranded: none
    Lost edits: none

    """
  check_script(input, output)
}

test "a script's edit is lost with its device" with scenarios {
  input = """
    clone 0 a
    set a retries 3
    gossip a 0 as slow
    set a retries 5
    set 0 retries 3
    gossip a 0 as never
    destroy a
    deliver slow
    show 0
    compare a#2 0#1
    set 0 retries 4
    compare a#1 0#2
    compare a#2 0#2

    """
  output = """
    0 makes clone a, and sends it 0.1*
    a accepts 0.1*
    a#1 sets retries to 3
    a gossips to 0
    a#2 sets retries to 5
    0#1 sets retries to 3
    a gossips to 0
    a is destroyed
    0 hears from a
    0 has 0.0*, and a clock of 2 counters
      retries: 3 (a#1) or 3 (0#1)
    a#2 is concurrent with 0#1
    0#2 sets retries to 4
    a#1 is before 0#2
    a#2 is concurrent with 0#2
    Stranded: 0.1*, as a was destroyed
    Lost edits: a#2

    """
  check_script(input, output)
}

test "a script's devices find heirs while another is down" with scenarios {
  input = """
    clone 0 a
    clone a b
    clone b c
    set c api v2
    set b api v1
    crash b
    gossip c b
    retire c
    show a
    clone a d
    restart b
    retire b
    show a
    retire d
    retire a
    show 0

    """
  output = """
    0 makes clone a, and sends it 0.1*
    a accepts 0.1*
    a makes clone b, and sends it 0.11*
    b accepts 0.11*
    b makes clone c, and sends it 0.111*
    c accepts 0.111*
    c#1 sets api to v2
    b#1 sets api to v1
    b crashes
    c gossips to b
    nobody receives it
    c retires, and sends 0.111* to a
    a accepts 0.111*
    a has 0.10* 0.111*, and a clock of 4 counters
      api: v2 (c#1)
    a makes clone d, and sends it 0.111*
    d accepts 0.111*
    b restarts
    b retires, and sends 0.110* to a
    a accepts 0.110*
    a has 0.10* 0.110*, and a clock of 2 counters
      api: v2 (c#1) or v1 (b#1)
    d retires, and sends 0.111* to a
    a accepts 0.111*
    a retires, and sends 0.1* to 0
    0 accepts 0.1*
    0 has 0.*, and a clock of 1 counter
      api: v2 (c#1) or v1 (b#1)
    Stranded: none
    Lost edits: none

    """
  check_script(input, output)
}

test "a script strands slices in each way" with scenarios {
  input = """
    clone 0 a
    clone 0 b
    clone a c as unsent
    clone b d
    set d sound off
    set a sound on
    set b font large
    retire d as back
    crash b
    deliver back
    destroy a
    destroy c
    deliver unsent
    show b

    """
  output = """
    0 makes clone a, and sends it 0.1*
    a accepts 0.1*
    0 makes clone b, and sends it 0.01*
    b accepts 0.01*
    a makes clone c, and sends it 0.11*
    b makes clone d, and sends it 0.011*
    d accepts 0.011*
    d#1 sets sound to off
    a#1 sets sound to on
    b#1 sets font to large
    d retires, and sends 0.011* to b
    b crashes
    nobody receives it
    a is destroyed
    c is destroyed
    nobody receives it
    b has 0.010*, and a clock of 4 counters
      font: large (b#1)
      sound: off (d#1)
    Stranded: 0.011*, as a handover from d was lost
    Stranded: 0.10*, as a was destroyed
    Stranded: 0.11*, as a handover from a was lost
    Lost edits: a#1

    """
  check_script(input, output)
}

test "a script can't reuse a name" with scenarios {
  input = """
    clone 0 a
    retire a

    # a name is never used twice
    clone 0 a
    show 0

    """
  output = """
    0 makes clone a, and sends it 0.1*
    a accepts 0.1*
    a retires, and sends 0.1* to 0
    0 accepts 0.1*

    """
  check_script(input, output, "line 5: the name a has been used\n")
}

test "a script can't retire a device that finds no heir" with scenarios {
  input = """
    clone 0 a
    crash 0
    retire a
    restart 0

    """
  output = """
    0 makes clone a, and sends it 0.1*
    a accepts 0.1*
    0 crashes

    """
  check_script(input, output, "line 3: a finds no heir\n")
}

test "a script reclaims a destroyed device's slice" with scenarios {
  input = """
    clone 0 a
    destroy a
    reclaim a
    show 0

    """
  output = """
    0 makes clone a, and sends it 0.1*
    a accepts 0.1*
    a is destroyed
    0 reclaims 0.1* from a
    0 has 0.*, and a clock of 1 counter
    Stranded: none
    Lost edits: none

    """
  check_script(input, output)
}

test "a reclaimed slice goes to a new clone, whose edit settles a conflict" with scenarios {
  input = """
    clone 0 a
    set a theme dark
    set 0 theme light
    gossip a 0
    crash a
    destroy a
    reclaim a
    show 0
    clone 0 b
    set b theme blue
    compare a#1 0#1
    compare a#1 b#1
    retire b
    show 0

    """
  output = """
    0 makes clone a, and sends it 0.1*
    a accepts 0.1*
    a#1 sets theme to dark
    0#1 sets theme to light
    a gossips to 0
    0 hears from a
    a crashes
    a is destroyed
    0 reclaims 0.1* from a
    0 has 0.*, and a clock of 1 counter
      theme: dark (a#1) or light (0#1)
    0 makes clone b, and sends it 0.1*
    b accepts 0.1*
    b#1 sets theme to blue
    a#1 is concurrent with 0#1
    a#1 is before b#1
    b retires, and sends 0.1* to 0
    0 accepts 0.1*
    0 has 0.*, and a clock of 1 counter
      theme: blue (b#1)
    Stranded: none
    Lost edits: none

    """
  check_script(input, output)
}

test "a script reclaims only the slice that it names" with scenarios {
  input = """
    clone 0 a
    clone 0 b
    clone 0 c as never
    set b retries 3
    destroy a
    destroy b
    destroy c
    reclaim a

    """
  output = """
    0 makes clone a, and sends it 0.1*
    a accepts 0.1*
    0 makes clone b, and sends it 0.01*
    b accepts 0.01*
    0 makes clone c, and sends it 0.001*
    b#1 sets retries to 3
    a is destroyed
    b is destroyed
    c is destroyed
    0 reclaims 0.1* from a
    Stranded: 0.001*, as a handover from 0 was lost
    Stranded: 0.01*, as b was destroyed
    Lost edits: b#1

    """
  check_script(input, output)
}

test "a return that's addressed to a reclaimed slice reaches device 0" with scenarios {
  input = """
    clone 0 a
    clone a b
    set b api v2
    retire b as late
    gossip a 0
    destroy a
    deliver late
    reclaim a
    deliver late
    deliver late
    show 0

    """
  output = """
    0 makes clone a, and sends it 0.1*
    a accepts 0.1*
    a makes clone b, and sends it 0.11*
    b accepts 0.11*
    b#1 sets api to v2
    b retires, and sends 0.11* to a
    a gossips to 0
    0 hears from a
    a is destroyed
    nobody receives it
    0 reclaims 0.10* from a
    0 accepts 0.11*
    0 ignores a repeated handover of 0.11*
    0 has 0.*, and a clock of 1 counter
      api: v2 (b#1)
    Stranded: none
    Lost edits: none

    """
  check_script(input, output)
}

test "a script can't reclaim from a device that's down" with scenarios {
  input = """
    clone 0 a
    crash a
    reclaim a

    """
  output = """
    0 makes clone a, and sends it 0.1*
    a accepts 0.1*
    a crashes

    """
  check_script(input, output, "line 3: a is down\n")
}

test "a script can't reclaim a slice twice" with scenarios {
  input = """
    clone 0 a
    destroy a
    reclaim a
    reclaim a

    """
  output = """
    0 makes clone a, and sends it 0.1*
    a accepts 0.1*
    a is destroyed
    0 reclaims 0.1* from a

    """
  check_script(input, output, "line 4: a's slice has been reclaimed\n")
}

test "a script can't reclaim a handover that was never accepted" with scenarios {
  input = """
    clone 0 a as held
    destroy a
    reclaim a

    """
  output = """
    0 makes clone a, and sends it 0.1*
    a is destroyed

    """
  check_script(input, output, "line 3: a had no slice\n")
}

test "a script can't reclaim while device 0 is down" with scenarios {
  input = """
    clone 0 a
    destroy a
    crash 0
    reclaim a

    """
  output = """
    0 makes clone a, and sends it 0.1*
    a accepts 0.1*
    a is destroyed
    0 crashes

    """
  check_script(input, output, "line 4: 0 is down\n")
}

test "a script can't reclaim a slice whose edit is lost" with scenarios {
  input = """
    clone 0 a
    set a k v
    destroy a
    reclaim a

    """
  output = """
    0 makes clone a, and sends it 0.1*
    a accepts 0.1*
    a#1 sets k to v
    a is destroyed

    """
  check_script(input, output, "line 4: 0 hasn't seen a#1, which is recorded in a's slice\n")
}

const stray_cr = "lines must end with LF or CR LF"

test "a script whose lines end in CR alone is refused, and isn't skipped" with scenarios {
  check_script("# incident\rclone 0 a\rset a k v\rdestroy a\r", "", "line 1: {stray_cr}\n")
}

test "a CR inside a word makes a bad line" with scenarios {
  output = "0 makes clone a, and sends it 0.1*\na accepts 0.1*\n"
  check_script("clone 0 a\r\nset a k v\rw\nshow a\n", output, "line 2: {stray_cr}\n")
}

test "a CR that's the input's last byte makes a bad line" with scenarios {
  check_script("\n{each("", "# end", "set 0 k v")}\r", "", "line 2: {stray_cr}\n")
}

test "a script's lines can end in CR LF" with scenarios {
  output = """
    0 makes clone a, and sends it 0.1*
    a accepts 0.1*
    a#1 sets k to v
    a is destroyed
    Stranded: 0.1*, as a was destroyed
    Lost edits: a#1

    """
  check_script("# incident\r\n\r\nclone 0 a\r\nset a k v\r\ndestroy a\r\n", output)
}

table Content | text: Str {
  blank       | " "
  comment     | "# why"
  command     | "set 0 k v"
}

table Ending | text: Str {
  lf         | "\n"
  cr_lf      | "\r\n"
  cr         | "\r"
  cr_cr_lf   | "\r\r\n"
}

type Lines = List<(Content, Ending)> where it.size <= 6

test "however lines end, a script carries out every command, or says where it stopped" (
  lines: Lines,
) with scenarios {
  var input = "", output = "", error = "", edits = 0
  for at, (content, ending) in lines {
    input.add("{content.text}{ending.text}")
    if not error.is_empty() { continue }
    if ending is :cr | :cr_cr_lf {
      error = "line {at + 1}: {stray_cr}\n"
    } else if content is :command {
      edits += 1
      output.add("0#{edits} sets k to v\n")
    }
  }

  if error.is_empty() { output.add("Stranded: none\nLost edits: none\n") }
  check_script(input, output, error)
}

test "a pool's clones are made from each other, and all retire" with scenarios {
  input = """
    clone 0 a
    clone 0 b
    clone a c
    set c k one
    retire a
    clone c d
    set d k two
    retire c
    clone b e
    set e k three
    retire b
    compare c#1 d#1
    compare d#1 e#1
    retire d
    retire e
    show 0

    """
  output = """
    0 makes clone a, and sends it 0.1*
    a accepts 0.1*
    0 makes clone b, and sends it 0.01*
    b accepts 0.01*
    a makes clone c, and sends it 0.11*
    c accepts 0.11*
    c#1 sets k to one
    a retires, and sends 0.10* to 0
    0 accepts 0.10*
    c makes clone d, and sends it 0.111*
    d accepts 0.111*
    d#1 sets k to two
    c retires, and sends 0.110* to 0
    0 accepts 0.110*
    b makes clone e, and sends it 0.011*
    e accepts 0.011*
    e#1 sets k to three
    b retires, and sends 0.010* to 0
    0 accepts 0.010*
    c#1 is before d#1
    d#1 is concurrent with e#1
    d retires, and sends 0.111* to 0
    0 accepts 0.111*
    e retires, and sends 0.011* to 0
    0 accepts 0.011*
    0 has 0.*, and a clock of 1 counter
      k: two (d#1) or three (e#1)
    Stranded: none
    Lost edits: none

    """
  check_script(input, output)
}

test "a base image's clones are wiped and reclaimed" with scenarios {
  input = """
    clone 0 base
    clone base d0
    set d0 k v0
    gossip d0 0
    destroy d0
    reclaim d0
    clone base d1
    set d1 k v1
    gossip d1 0
    destroy d1
    reclaim d1
    compare d0#1 d1#1
    retire base
    show 0

    """
  output = """
    0 makes clone base, and sends it 0.1*
    base accepts 0.1*
    base makes clone d0, and sends it 0.11*
    d0 accepts 0.11*
    d0#1 sets k to v0
    d0 gossips to 0
    0 hears from d0
    d0 is destroyed
    0 reclaims 0.11* from d0
    base makes clone d1, and sends it 0.101*
    d1 accepts 0.101*
    d1#1 sets k to v1
    d1 gossips to 0
    0 hears from d1
    d1 is destroyed
    0 reclaims 0.101* from d1
    d0#1 is concurrent with d1#1
    base retires, and sends 0.100* to 0
    0 accepts 0.100*
    0 has 0.*, and a clock of 1 counter
      k: v0 (d0#1) or v1 (d1#1)
    Stranded: none
    Lost edits: none

    """
  check_script(input, output)
}

test "clones make several edits, and are wiped" with scenarios {
  input = """
    clone 0 a
    set a k one
    set a k two
    gossip a 0
    set a k three
    destroy a
    clone 0 b
    set b k four
    set b k five
    gossip b 0
    destroy b
    compare a#1 a#2
    compare a#2 b#1
    compare a#3 b#2
    compare b#2 b#1
    show 0

    """
  output = """
    0 makes clone a, and sends it 0.1*
    a accepts 0.1*
    a#1 sets k to one
    a#2 sets k to two
    a gossips to 0
    0 hears from a
    a#3 sets k to three
    a is destroyed
    0 makes clone b, and sends it 0.01*
    b accepts 0.01*
    b#1 sets k to four
    b#2 sets k to five
    b gossips to 0
    0 hears from b
    b is destroyed
    a#1 is before a#2
    a#2 is before b#1
    a#3 is concurrent with b#2
    b#2 is after b#1
    0 has 0.00*, and a clock of 3 counters
      k: five (b#2)
    Stranded: 0.01*, as b was destroyed
    Stranded: 0.1*, as a was destroyed
    Lost edits: a#3

    """
  check_script(input, output)
}

test "each clone in a chain makes the next, and retires" with scenarios {
  input = """
    clone 0 a
    set a k one
    clone a b
    set a k two
    retire a
    set b k three
    set b j four
    clone b c
    retire b
    compare a#1 b#1
    compare a#2 b#2
    show c

    """
  output = """
    0 makes clone a, and sends it 0.1*
    a accepts 0.1*
    a#1 sets k to one
    a makes clone b, and sends it 0.11*
    b accepts 0.11*
    a#2 sets k to two
    a retires, and sends 0.10* to 0
    0 accepts 0.10*
    b#1 sets k to three
    b#2 sets j to four
    b makes clone c, and sends it 0.111*
    c accepts 0.111*
    b retires, and sends 0.110* to 0
    0 accepts 0.110*
    a#1 is before b#1
    a#2 is concurrent with b#2
    c has 0.111*, and a clock of 4 counters
      j: four (b#2)
      k: three (b#1)
    Stranded: none
    Lost edits: none

    """
  check_script(input, output)
}
