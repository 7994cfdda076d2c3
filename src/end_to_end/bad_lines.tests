// How a script stops at a bad line. script.tests has each reason to refuse a command.
import server/scenarios { CommandResult, run_command }
import /src/main { check_script, with_tool }

test "a script stops at its first bad line, and every line is counted" with scenarios {
  with_tool(() => {
    input = "set 0 k v\r\n\n  # a comment\nclone 0 a as x\ngossip 0 a as x\nshow 0\n"
    expect run_command("--script", input: input) == CommandResult {
      exit_code: 2,
      stdout: "0#1 sets k to v\n0 makes clone a, and sends it 0.1*\n",
      stderr: "line 5: the label x has been used\n",
    }
  })
}

test "a script can't reuse a name" with scenarios {
  input = """
    clone 0 a
    retire a

    # a name is never used twice
    clone 0 a
    show 0

    """
  output = """
    0 makes clone a, and sends it 0.1*
    a accepts 0.1*
    a retires, and sends 0.1* to 0
    0 accepts 0.1*

    """
  check_script(input, output, "line 5: the name a has been used\n")
}

test "a script can't retire a device that finds no heir" with scenarios {
  input = """
    clone 0 a
    crash 0
    retire a
    restart 0

    """
  output = """
    0 makes clone a, and sends it 0.1*
    a accepts 0.1*
    0 crashes

    """
  check_script(input, output, "line 3: a finds no heir\n")
}

test "a script can't reclaim from a device that's down" with scenarios {
  input = """
    clone 0 a
    crash a
    reclaim a

    """
  output = """
    0 makes clone a, and sends it 0.1*
    a accepts 0.1*
    a crashes

    """
  check_script(input, output, "line 3: a is down\n")
}

test "a script can't reclaim a slice twice" with scenarios {
  input = """
    clone 0 a
    destroy a
    reclaim a
    reclaim a

    """
  output = """
    0 makes clone a, and sends it 0.1*
    a accepts 0.1*
    a is destroyed
    0 reclaims 0.1* from a

    """
  check_script(input, output, "line 4: a's slice has been reclaimed\n")
}

test "a script can't reclaim a handover that was never accepted" with scenarios {
  input = """
    clone 0 a as held
    destroy a
    reclaim a

    """
  output = """
    0 makes clone a, and sends it 0.1*
    a is destroyed

    """
  check_script(input, output, "line 3: a had no slice\n")
}

test "a script can't reclaim while device 0 is down" with scenarios {
  input = """
    clone 0 a
    destroy a
    crash 0
    reclaim a

    """
  output = """
    0 makes clone a, and sends it 0.1*
    a accepts 0.1*
    a is destroyed
    0 crashes

    """
  check_script(input, output, "line 4: 0 is down\n")
}

test "a script can't reclaim a slice whose edit is lost" with scenarios {
  input = """
    clone 0 a
    set a k v
    destroy a
    reclaim a

    """
  output = """
    0 makes clone a, and sends it 0.1*
    a accepts 0.1*
    a#1 sets k to v
    a is destroyed

    """
  check_script(input, output, "line 4: 0 hasn't seen a#1, which is recorded in a's slice\n")
}
