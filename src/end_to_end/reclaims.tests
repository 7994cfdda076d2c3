// Whole scripts that reclaim destroyed devices' slices.
import server/scenarios
import /src/main { check_script }

test "a script reclaims a destroyed device's slice" with scenarios {
  input = """
    clone 0 a
    destroy a
    reclaim a
    show 0

    """
  output = """
    0 makes clone a, and sends it 0.1*
    a accepts 0.1*
    a is destroyed
    0 reclaims 0.1* from a
    0 has 0.*, and a clock of 1 counter
    Stranded: none
    Lost edits: none

    """
  check_script(input, output)
}

test "a reclaimed slice goes to a new clone, whose edit settles a conflict" with scenarios {
  input = """
    clone 0 a
    set a theme dark
    set 0 theme light
    gossip a 0
    crash a
    destroy a
    reclaim a
    show 0
    clone 0 b
    set b theme blue
    compare a#1 0#1
    compare a#1 b#1
    retire b
    show 0

    """
  output = """
    0 makes clone a, and sends it 0.1*
    a accepts 0.1*
    a#1 sets theme to dark
    0#1 sets theme to light
    a gossips to 0
    0 hears from a
    a crashes
    a is destroyed
    0 reclaims 0.1* from a
    0 has 0.*, and a clock of 1 counter
      theme: dark (a#1) or light (0#1)
    0 makes clone b, and sends it 0.1*
    b accepts 0.1*
    b#1 sets theme to blue
    a#1 is concurrent with 0#1
    a#1 is before b#1
    b retires, and sends 0.1* to 0
    0 accepts 0.1*
    0 has 0.*, and a clock of 1 counter
      theme: blue (b#1)
    Stranded: none
    Lost edits: none

    """
  check_script(input, output)
}

test "a script reclaims only the slice that it names" with scenarios {
  input = """
    clone 0 a
    clone 0 b
    clone 0 c as never
    set b retries 3
    destroy a
    destroy b
    destroy c
    reclaim a

    """
  output = """
    0 makes clone a, and sends it 0.1*
    a accepts 0.1*
    0 makes clone b, and sends it 0.01*
    b accepts 0.01*
    0 makes clone c, and sends it 0.001*
    b#1 sets retries to 3
    a is destroyed
    b is destroyed
    c is destroyed
    0 reclaims 0.1* from a
    Stranded: 0.001*, as a handover from 0 was lost
    Stranded: 0.01*, as b was destroyed
    Lost edits: b#1

    """
  check_script(input, output)
}

test "a return that's addressed to a reclaimed slice reaches device 0" with scenarios {
  input = """
    clone 0 a
    clone a b
    set b api v2
    retire b as late
    gossip a 0
    destroy a
    deliver late
    reclaim a
    deliver late
    deliver late
    show 0

    """
  output = """
    0 makes clone a, and sends it 0.1*
    a accepts 0.1*
    a makes clone b, and sends it 0.11*
    b accepts 0.11*
    b#1 sets api to v2
    b retires, and sends 0.11* to a
    a gossips to 0
    0 hears from a
    a is destroyed
    nobody receives it
    0 reclaims 0.10* from a
    0 accepts 0.11*
    0 ignores a repeated handover of 0.11*
    0 has 0.*, and a clock of 1 counter
      api: v2 (b#1)
    Stranded: none
    Lost edits: none

    """
  check_script(input, output)
}

test "a base image's clones are wiped and reclaimed" with scenarios {
  input = """
    clone 0 base
    clone base d0
    set d0 k v0
    gossip d0 0
    destroy d0
    reclaim d0
    clone base d1
    set d1 k v1
    gossip d1 0
    destroy d1
    reclaim d1
    compare d0#1 d1#1
    retire base
    show 0

    """
  output = """
    0 makes clone base, and sends it 0.1*
    base accepts 0.1*
    base makes clone d0, and sends it 0.11*
    d0 accepts 0.11*
    d0#1 sets k to v0
    d0 gossips to 0
    0 hears from d0
    d0 is destroyed
    0 reclaims 0.11* from d0
    base makes clone d1, and sends it 0.101*
    d1 accepts 0.101*
    d1#1 sets k to v1
    d1 gossips to 0
    0 hears from d1
    d1 is destroyed
    0 reclaims 0.101* from d1
    d0#1 is concurrent with d1#1
    base retires, and sends 0.100* to 0
    0 accepts 0.100*
    0 has 0.*, and a clock of 1 counter
      k: v0 (d0#1) or v1 (d1#1)
    Stranded: none
    Lost edits: none

    """
  check_script(input, output)
}
