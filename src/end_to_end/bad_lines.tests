// How a script stops at a bad line. script.tests has each reason to refuse a command.
import server/scenarios { CommandResult, run_command }
import /src/main { check_script, with_tool }

test "a script stops at its first bad line, and every line is counted" with scenarios {
  with_tool(() => {
    input = "set 0 k v\r\n\n  # a comment\nclone 0 a as x\ngossip 0 a as x\nshow 0\n"
    expect run_command("--script", input: input) == CommandResult {
      exit_code: 2,
      stdout: "0#1 sets k to v\n0 makes clone a, and sends it 0.1*\n",
      stderr: "line 5: the label x has been used\n",
    }
  })
}

test "a script can't reuse a name" with scenarios {
  input = """
    clone 0 a
    retire a

    # a name is never used twice
    clone 0 a
    show 0

    """
  output = """
    0 makes clone a, and sends it 0.1*
    a accepts 0.1*
    a retires, and sends 0.1* to 0
    0 accepts 0.1*

    """
  check_script(input, output, "line 5: the name a has been used\n")
}

test "a script can't retire a device that finds no heir" with scenarios {
  input = """
    clone 0 a
    crash 0
    retire a
    restart 0

    """
  output = """
    0 makes clone a, and sends it 0.1*
    a accepts 0.1*
    0 crashes

    """
  check_script(input, output, "line 3: a finds no heir\n")
}
