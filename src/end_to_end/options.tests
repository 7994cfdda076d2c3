// Command lines that are refused.
import server/scenarios { run_command }
import /src/main { with_tool }

test "an option that's out of range is refused" with scenarios {
  with_tool(() => {
    for option in [
      "--clones 0", "--devices 1", "--loss 101", "--delay 0", "--crash-every -1", "--seed x",
    ] {
      result = run_command(option)
      expect result.exit_code == 2 and result.stdout.is_empty()
      expect result.stderr.contains(option.cut(' ').0)
    }
  })
}

test "a script can't be given another option" with scenarios {
  with_tool(() => {
    for options in ["--script --seed 1", "--trace --script", "--script --help"] {
      result = run_command(options, input: "show 0\n")
      expect result.exit_code == 2 and result.stdout.is_empty()
      expect result.stderr.contains("--script can't be used with another option")
    }
  })
}
