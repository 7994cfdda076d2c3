// What a random run prints.
import server/scenarios { CommandResult, run_command }
import /src/main { with_tool }

fn check_run(options: Str, stdout: Str) {
  with_tool(() => {
    expect run_command(options) == CommandResult { exit_code: 0, stdout }
  })
}

test "a quiet run strands nothing" with scenarios {
  with_tool(() => {
    result = run_command("--clones 5 --lifetime 10 --loss 0 --crash-every 0")
    expect result.exit_code == 0 and result.stderr.is_empty()
    expect result.stdout.starts_with("5 clones came and went in ")
    expect result.stdout.contains("\nHandovers: 10 begun, 0 lost, ")
    expect result.stdout.ends_with("""
      Stranded slices: none

      Device 0 ends with 100% of the line, and a clock of 1 counter.

      """)
  })
}

test "lost handovers are listed with their slices" with scenarios {
  with_tool(() => {
    report = run_command("--clones 2 --loss 100 --crash-every 0").stdout
    expect report.contains("\nHandovers: 2 begun, 2 lost, 0 repeats ignored\n")
    expect report.contains("\nStranded slices: 2, with 75.00% of the line\n")
    expect report.contains("50.00%  handover from 0 to clone 1 lost  0.1*\n")
    expect report.contains("25.00%  handover from 0 to clone 2 lost  0.01*\n")
    expect report.contains("\nDevice 0 ends with 25.00% of the line")
  })
}

// In round 13, device 0 gets clone 1's return again, after it has given that slice to clone 2.
test "a trace tells what each device did" with scenarios {
  with_tool(() => {
    options = "--clones 2 --lifetime 10 --settings 1 --edit-every 12 --crash-every 30 --delay 1"
    expect run_command("--trace {options} --fatal 50 --seed 3").stdout.starts_with("""
      round 8: device 0 makes clone 1, and sends it 0.1*
      round 9: device 1 accepts 0.1*
      round 10: device 1 ignores a repeated handover of 0.1*
      round 10: device 0 sets setting-1 to v1
      round 11: device 1 retires, and sends back 0.1*
      round 12: device 0 accepts 0.1*
      round 12: device 0 makes clone 2, and sends it 0.1*
      round 13: device 2 accepts 0.1*
      round 13: device 0 ignores a repeated handover of 0.1*
      round 13: device 1 is discarded
      round 14: device 2 ignores a repeated handover of 0.1*
      round 15: device 2 retires, and sends back 0.1*
      round 16: device 0 accepts 0.1*
      round 17: device 0 ignores a repeated handover of 0.1*
      round 17: device 0 sets setting-1 to v2
      round 17: device 0 crashes
      round 17: device 2 is discarded
      2 clones came and went in 29 rounds, with seed 3.
      """)
  })
}

// The trace of this run has each conflict, edit and stranded slice that the report gives.
test "a whole report" with scenarios {
  with_tool(() => {
    options = "--clones 4 --lifetime 6 --settings 3 --edit-every 10 --patience 2 --delay 1"
    expect run_command("{options} --crash-every 15 --fatal 70 --loss 40 --seed 4619").stdout == """
      4 clones came and went in 26 rounds, with seed 4619.
      Messages:  50 sent, 25 lost, 3 repeated
      Handovers: 5 begun, 2 lost, 2 repeats ignored
      Crashes:   3 in all, 3 for good

      Clock sizes, in counters
      to round  average  largest  one per device  stranded slices
             1      1.0        1               2                1
             4      1.7        2               3                1
             5      3.0        3               4                1
             6      2.7        4               5                1
            26      4.8        5               5                4

      Conflicts: 2 of 6 edits met a rival
      setting    edits  in conflict  final value
      setting-1      3            2  v2 or v3 (unsettled)
      setting-2      2            0  v6
      setting-3      1            0  none (every edit was lost)

      Stranded slices: 4, with 75.00% of the line
      round   share  cause                            intervals
          1  50.00%  handover from 0 to clone 1 lost  0.1*
          7  12.50%  return from 2 lost               0.010*
          8   6.25%  device 4 died                    0.0111*
         14   6.25%  device 3 died                    0.0110*

      Device 0 ends with 25.00% of the line, and a clock of 5 counters.

      """
  })
}

test "a whole trace, with crashes and a lost return, and its report" with scenarios {
  options = "--clones 4 --devices 3 --lifetime 6 --settings 2 --edit-every 8 --patience 2 --delay 1"
  output = """
    round 2: device 0 sets setting-2 to v1
    round 5: device 0 crashes
    round 10: device 0 restarts
    round 12: device 0 makes clone 1, and sends it 0.1*
    round 12: device 0 crashes
    round 13: device 1 accepts 0.1*
    round 13: device 1 sets setting-1 to v2
    round 16: device 0 restarts
    round 16: device 1 makes clone 2, and sends it 0.11*
    round 18: device 2 accepts 0.11*
    round 18: device 1 crashes
    round 23: device 1 restarts
    round 23: device 2 retires, and sends back 0.11*
    round 24: device 0 accepts 0.11*
    round 24: device 2 is discarded
    round 28: device 0 makes clone 3, and sends it 0.11*
    round 29: device 3 accepts 0.11*
    round 30: device 3 ignores a repeated handover of 0.11*
    round 30: device 3 ignores a repeated handover of 0.11*
    round 30: device 3 sets setting-1 to v3
    round 33: device 3 sets setting-2 to v4
    round 33: device 0 sets setting-1 to v5
    round 33: device 0 crashes
    round 34: device 1 retires, and sends back 0.10*
    round 35: device 1 is discarded
    round 36: device 0 restarts
    round 36: device 0 finds a conflict in setting-1: v3 or v5
    round 36: device 3 makes clone 4, and sends it 0.111*
    round 38: device 4 accepts 0.111*
    round 38: device 4 sets setting-2 to v6
    round 39: device 0 ignores a repeated handover of 0.11*
    round 39: device 3 sets setting-1 to v7
    round 40: device 0 crashes
    round 41: device 4 retires, and sends back 0.111*
    round 42: device 0 restarts
    round 42: device 3 accepts 0.111*
    round 42: device 4 is discarded
    round 43: device 3 ignores a repeated handover of 0.111*
    round 44: device 3 dies with 0.11*
    4 clones came and went in 48 rounds, with seed 6.
    Messages:  117 sent, 49 lost, 7 repeated
    Handovers: 7 begun, 1 lost, 4 repeats ignored
    Crashes:   6 in all, 1 for good

    Clock sizes, in counters
    to round  average  largest  one per device  stranded slices
          12      1.0        1               2                0
          16      1.6        2               3                0
          28      2.7        3               4                0
          36      3.0        3               5                1
          48      3.3        4               5                2

    Conflicts: 2 of 7 edits met a rival
    setting    edits  in conflict  final value
    setting-1      4            2  v7
    setting-2      3            0  v6

    Stranded slices: 2, with 50.00% of the line
    round   share  cause               intervals
       34  25.00%  return from 1 lost  0.10*
       44  25.00%  device 3 died       0.11*

    Device 0 ends with 50.00% of the line, and a clock of 3 counters.

    """
  check_run("{options} --loss 35 --crash-every 20 --fatal 50 --seed 6 --trace", output)
}

test "a whole report of a longer run, in which every slice comes back" with scenarios {
  output = """
    60 clones came and went in 442 rounds, with seed 7.
    Messages:  6,554 sent, 642 lost, 3,017 repeated
    Handovers: 120 begun, 0 lost, 447 repeats ignored
    Crashes:   0 in all, 0 for good

    Clock sizes, in counters
    to round  average  largest  one per device  stranded slices
          14      1.7        4               7                0
          18      4.7        7              13                0
          20      7.4       11              21                0
          36     16.3       21              25                0
          73     18.6       22              31                0
         107     17.5       21              38                0
         135     18.9       22              43                0
         155     20.2       23              49                0
         182     23.0       27              55                0
         199     23.6       28              61                0
         442     16.0       26              61                0

    Conflicts: 202 of 224 edits met a rival
    setting    edits  in conflict  final value
    setting-1     70           59  v224
    setting-2     73           68  v222
    setting-3     81           75  v219

    Stranded slices: none

    Device 0 ends with 100% of the line, and a clock of 1 counter.

    """
  check_run("--clones 60 --crash-every 0 --repeat 50 --settings 3 --seed 7", output)
}
