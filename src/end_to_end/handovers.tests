// Whole scripts in which slices are handed over, returned and stranded.
import server/scenarios
import /src/main { check_script }

test "a script's handovers arrive late and again" with scenarios {
  input = """
    clone 0 a as grant
    show a
    deliver grant
    deliver grant
    clone a b
    set b locale fr
    retire b as back
    show a
    retire a
    deliver back
    deliver grant
    clone 0 c
    deliver back
    retire c
    show 0

    """
  output = """
    0 makes clone a, and sends it 0.1*
    a has no slice, and a clock of 1 counter
    a accepts 0.1*
    a ignores a repeated handover of 0.1*
    a makes clone b, and sends it 0.11*
    b accepts 0.11*
    b#1 sets locale to fr
    b retires, and sends 0.11* to a
    a has 0.10*, and a clock of 3 counters
      locale: fr (b#1)
    a retires, and sends 0.10* to 0
    0 accepts 0.10*
    0 accepts 0.11*
    nobody receives it
    0 makes clone c, and sends it 0.1*
    c accepts 0.1*
    c ignores a repeated handover of 0.11*
    c retires, and sends 0.1* to 0
    0 accepts 0.1*
    0 has 0.*, and a clock of 1 counter
      locale: fr (b#1)
    Stranded: none
    Lost edits: none

    """
  check_script(input, output)
}

test "a script's devices find heirs while another is down" with scenarios {
  input = """
    clone 0 a
    clone a b
    clone b c
    set c api v2
    set b api v1
    crash b
    gossip c b
    retire c
    show a
    clone a d
    restart b
    retire b
    show a
    retire d
    retire a
    show 0

    """
  output = """
    0 makes clone a, and sends it 0.1*
    a accepts 0.1*
    a makes clone b, and sends it 0.11*
    b accepts 0.11*
    b makes clone c, and sends it 0.111*
    c accepts 0.111*
    c#1 sets api to v2
    b#1 sets api to v1
    b crashes
    c gossips to b
    nobody receives it
    c retires, and sends 0.111* to a
    a accepts 0.111*
    a has 0.10* 0.111*, and a clock of 4 counters
      api: v2 (c#1)
    a makes clone d, and sends it 0.111*
    d accepts 0.111*
    b restarts
    b retires, and sends 0.110* to a
    a accepts 0.110*
    a has 0.10* 0.110*, and a clock of 2 counters
      api: v2 (c#1) or v1 (b#1)
    d retires, and sends 0.111* to a
    a accepts 0.111*
    a retires, and sends 0.1* to 0
    0 accepts 0.1*
    0 has 0.*, and a clock of 1 counter
      api: v2 (c#1) or v1 (b#1)
    Stranded: none
    Lost edits: none

    """
  check_script(input, output)
}

test "a script strands slices in each way" with scenarios {
  input = """
    clone 0 a
    clone 0 b
    clone a c as unsent
    clone b d
    set d sound off
    set a sound on
    set b font large
    retire d as back
    crash b
    deliver back
    destroy a
    destroy c
    deliver unsent
    show b

    """
  output = """
    0 makes clone a, and sends it 0.1*
    a accepts 0.1*
    0 makes clone b, and sends it 0.01*
    b accepts 0.01*
    a makes clone c, and sends it 0.11*
    b makes clone d, and sends it 0.011*
    d accepts 0.011*
    d#1 sets sound to off
    a#1 sets sound to on
    b#1 sets font to large
    d retires, and sends 0.011* to b
    b crashes
    nobody receives it
    a is destroyed
    c is destroyed
    nobody receives it
    b has 0.010*, and a clock of 4 counters
      font: large (b#1)
      sound: off (d#1)
    Stranded: 0.011*, as a handover from d was lost
    Stranded: 0.10*, as a was destroyed
    Stranded: 0.11*, as a handover from a was lost
    Lost edits: a#1

    """
  check_script(input, output)
}

test "a pool's clones are made from each other, and all retire" with scenarios {
  input = """
    clone 0 a
    clone 0 b
    clone a c
    set c k one
    retire a
    clone c d
    set d k two
    retire c
    clone b e
    set e k three
    retire b
    compare c#1 d#1
    compare d#1 e#1
    retire d
    retire e
    show 0

    """
  output = """
    0 makes clone a, and sends it 0.1*
    a accepts 0.1*
    0 makes clone b, and sends it 0.01*
    b accepts 0.01*
    a makes clone c, and sends it 0.11*
    c accepts 0.11*
    c#1 sets k to one
    a retires, and sends 0.10* to 0
    0 accepts 0.10*
    c makes clone d, and sends it 0.111*
    d accepts 0.111*
    d#1 sets k to two
    c retires, and sends 0.110* to 0
    0 accepts 0.110*
    b makes clone e, and sends it 0.011*
    e accepts 0.011*
    e#1 sets k to three
    b retires, and sends 0.010* to 0
    0 accepts 0.010*
    c#1 is before d#1
    d#1 is concurrent with e#1
    d retires, and sends 0.111* to 0
    0 accepts 0.111*
    e retires, and sends 0.011* to 0
    0 accepts 0.011*
    0 has 0.*, and a clock of 1 counter
      k: two (d#1) or three (e#1)
    Stranded: none
    Lost edits: none

    """
  check_script(input, output)
}

test "each clone in a chain makes the next, and retires" with scenarios {
  input = """
    clone 0 a
    set a k one
    clone a b
    set a k two
    retire a
    set b k three
    set b j four
    clone b c
    retire b
    compare a#1 b#1
    compare a#2 b#2
    show c

    """
  output = """
    0 makes clone a, and sends it 0.1*
    a accepts 0.1*
    a#1 sets k to one
    a makes clone b, and sends it 0.11*
    b accepts 0.11*
    a#2 sets k to two
    a retires, and sends 0.10* to 0
    0 accepts 0.10*
    b#1 sets k to three
    b#2 sets j to four
    b makes clone c, and sends it 0.111*
    c accepts 0.111*
    b retires, and sends 0.110* to 0
    0 accepts 0.110*
    a#1 is before b#1
    a#2 is concurrent with b#2
    c has 0.111*, and a clock of 4 counters
      j: four (b#2)
      k: three (b#1)
    Stranded: none
    Lost edits: none

    """
  check_script(input, output)
}

// The device and the label are both named `as`, and the last line has no LF.
test "a slice that's in three pieces is stranded whole" with scenarios {
  input = """
    clone 0 as
    clone as b
    clone b c
    clone c d
    clone d e
    destroy b
    destroy d
    set e k v
    retire e
    retire c
    show as
    retire as as as
    """
  output = """
    0 makes clone as, and sends it 0.1*
    as accepts 0.1*
    as makes clone b, and sends it 0.11*
    b accepts 0.11*
    b makes clone c, and sends it 0.111*
    c accepts 0.111*
    c makes clone d, and sends it 0.1111*
    d accepts 0.1111*
    d makes clone e, and sends it 0.11111*
    e accepts 0.11111*
    b is destroyed
    d is destroyed
    e#1 sets k to v
    e retires, and sends 0.11111* to c
    c accepts 0.11111*
    c retires, and sends 0.1110* 0.11111* to as
    as accepts 0.1110* 0.11111*
    as has 0.10* 0.1110* 0.11111*, and a clock of 6 counters
      k: v (e#1)
    as retires, and sends 0.10* 0.1110* 0.11111* to 0
    Stranded: 0.10* 0.1110* 0.11111*, as a handover from as was lost
    Stranded: 0.110*, as b was destroyed
    Stranded: 0.11110*, as d was destroyed
    Lost edits: none

    """
  check_script(input, output)
}
