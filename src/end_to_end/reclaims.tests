// Whole scripts that reclaim destroyed devices' slices.
import server/scenarios
import /src/main { check_script }

test "a script reclaims a destroyed device's slice" with scenarios {
  input = """
    clone 0 a
    destroy a
    reclaim a
    show 0

    """
  output = """
    0 makes clone a, and sends it 0.1*
    a accepts 0.1*
    a is destroyed
    0 reclaims 0.1* from a
    0 has 0.*, and a clock of 1 counter
    Stranded: none
    Lost edits: none

    """
  check_script(input, output)
}

test "a reclaimed slice goes to a new clone, whose edit settles a conflict" with scenarios {
  input = """
    clone 0 a
    set a theme dark
    set 0 theme light
    gossip a 0
    crash a
    destroy a
    reclaim a
    show 0
    clone 0 b
    set b theme blue
    compare a#1 0#1
    compare a#1 b#1
    retire b
    show 0

    """
  output = """
    0 makes clone a, and sends it 0.1*
    a accepts 0.1*
    a#1 sets theme to dark
    0#1 sets theme to light
    a gossips to 0
    0 hears from a
    a crashes
    a is destroyed
    0 reclaims 0.1* from a
    0 has 0.*, and a clock of 1 counter
      theme: dark (a#1) or light (0#1)
    0 makes clone b, and sends it 0.1*
    b accepts 0.1*
    b#1 sets theme to blue
    a#1 is concurrent with 0#1
    a#1 is before b#1
    b retires, and sends 0.1* to 0
    0 accepts 0.1*
    0 has 0.*, and a clock of 1 counter
      theme: blue (b#1)
    Stranded: none
    Lost edits: none

    """
  check_script(input, output)
}

test "a script reclaims only the slice that it names" with scenarios {
  input = """
    clone 0 a
    clone 0 b
    clone 0 c as never
    set b retries 3
    destroy a
    destroy b
    destroy c
    reclaim a

    """
  output = """
    0 makes clone a, and sends it 0.1*
    a accepts 0.1*
    0 makes clone b, and sends it 0.01*
    b accepts 0.01*
    0 makes clone c, and sends it 0.001*
    b#1 sets retries to 3
    a is destroyed
    b is destroyed
    c is destroyed
    0 reclaims 0.1* from a
    Stranded: 0.001*, as a handover from 0 was lost
    Stranded: 0.01*, as b was destroyed
    Lost edits: b#1

    """
  check_script(input, output)
}

test "a return that's addressed to a reclaimed slice reaches device 0" with scenarios {
  input = """
    clone 0 a
    clone a b
    set b api v2
    retire b as late
    gossip a 0
    destroy a
    deliver late
    reclaim a
    deliver late
    deliver late
    show 0

    """
  output = """
    0 makes clone a, and sends it 0.1*
    a accepts 0.1*
    a makes clone b, and sends it 0.11*
    b accepts 0.11*
    b#1 sets api to v2
    b retires, and sends 0.11* to a
    a gossips to 0
    0 hears from a
    a is destroyed
    nobody receives it
    0 reclaims 0.10* from a
    0 accepts 0.11*
    0 ignores a repeated handover of 0.11*
    0 has 0.*, and a clock of 1 counter
      api: v2 (b#1)
    Stranded: none
    Lost edits: none

    """
  check_script(input, output)
}

test "a base image's clones are wiped and reclaimed" with scenarios {
  input = """
    clone 0 base
    clone base d0
    set d0 k v0
    gossip d0 0
    destroy d0
    reclaim d0
    clone base d1
    set d1 k v1
    gossip d1 0
    destroy d1
    reclaim d1
    compare d0#1 d1#1
    retire base
    show 0

    """
  output = """
    0 makes clone base, and sends it 0.1*
    base accepts 0.1*
    base makes clone d0, and sends it 0.11*
    d0 accepts 0.11*
    d0#1 sets k to v0
    d0 gossips to 0
    0 hears from d0
    d0 is destroyed
    0 reclaims 0.11* from d0
    base makes clone d1, and sends it 0.101*
    d1 accepts 0.101*
    d1#1 sets k to v1
    d1 gossips to 0
    0 hears from d1
    d1 is destroyed
    0 reclaims 0.101* from d1
    d0#1 is concurrent with d1#1
    base retires, and sends 0.100* to 0
    0 accepts 0.100*
    0 has 0.*, and a clock of 1 counter
      k: v0 (d0#1) or v1 (d1#1)
    Stranded: none
    Lost edits: none

    """
  check_script(input, output)
}

test "a return that a destroyed device had accepted stays spent as its slice moves on"
    with scenarios {
  input = """
    clone 0 a
    clone a b
    set b k v
    retire b as x
    deliver x
    clone a c
    destroy a
    reclaim a
    clone 0 d
    deliver x
    retire d
    retire c
    deliver x
    show 0

    """
  output = """
    0 makes clone a, and sends it 0.1*
    a accepts 0.1*
    a makes clone b, and sends it 0.11*
    b accepts 0.11*
    b#1 sets k to v
    b retires, and sends 0.11* to a
    a accepts 0.11*
    a makes clone c, and sends it 0.11*
    c accepts 0.11*
    a is destroyed
    0 reclaims 0.10* from a
    0 makes clone d, and sends it 0.10*
    d accepts 0.10*
    d ignores a repeated handover of 0.11*
    d retires, and sends 0.10* to 0
    0 accepts 0.10*
    c retires, and sends 0.11* to 0
    0 accepts 0.11*
    0 ignores a repeated handover of 0.11*
    0 has 0.*, and a clock of 1 counter
      k: v (b#1)
    Stranded: none
    Lost edits: none

    """
  check_script(input, output)
}

test "a reclaim doesn't make device 0 seem to have seen an edit that's recorded elsewhere"
    with scenarios {
  input = """
    clone 0 a
    set a k one
    clone a b
    destroy b
    reclaim b
    set 0 k two
    compare a#1 0#1
    retire a
    show 0

    """
  output = """
    0 makes clone a, and sends it 0.1*
    a accepts 0.1*
    a#1 sets k to one
    a makes clone b, and sends it 0.11*
    b accepts 0.11*
    b is destroyed
    0 reclaims 0.11* from b
    0#1 sets k to two
    a#1 is concurrent with 0#1
    a retires, and sends 0.10* to 0
    0 accepts 0.10*
    0 has 0.*, and a clock of 1 counter
      k: one (a#1) or two (0#1)
    Stranded: none
    Lost edits: none

    """
  check_script(input, output)
}

test "a held message lets one slice be reclaimed, and lost edits stop another" with scenarios {
  input = """
    clone 0 a
    clone 0 b
    set a k one
    gossip a 0 as slow
    set b k two
    set b j three
    destroy a
    destroy b
    deliver slow
    reclaim a
    reclaim b

    """
  output = """
    0 makes clone a, and sends it 0.1*
    a accepts 0.1*
    0 makes clone b, and sends it 0.01*
    b accepts 0.01*
    a#1 sets k to one
    a gossips to 0
    b#1 sets k to two
    b#2 sets j to three
    a is destroyed
    b is destroyed
    0 hears from a
    0 reclaims 0.1* from a

    """
  check_script(input, output, "line 11: 0 hasn't seen b#2, which is recorded in b's slice\n")
}

// The slice that a base image gives to a clone, after it has made `earlier` others.
fn slice_from_base(earlier: Size) -> Text { "0.1{"0".repeat(earlier)}1*" }

// That's enough clones for a clock to have a trunk, and for a merge to cut up its lists.
test "70 clones of a base image leave rivals, and are all reclaimed" with scenarios {
  var input = "clone 0 base\n"
  var output = "0 makes clone base, and sends it 0.1*\nbase accepts 0.1*\n"
  for n in 0..70 {
    input.add("clone base d{n}\nset d{n} k v{n}\ngossip d{n} 0\n")
    output.add("""
      base makes clone d{n}, and sends it {slice_from_base(n)}
      d{n} accepts {slice_from_base(n)}
      d{n}#1 sets k to v{n}
      d{n} gossips to 0
      0 hears from d{n}

      """)
    if n == 69 {
      input.add("gossip d69 base\n")
      output.add("d69 gossips to base\nbase hears from d69\n")
    }

    input.add("destroy d{n}\n")
    output.add("d{n} is destroyed\n")
  }

  input.add("set base k last\ngossip base 0\ncompare d68#1 base#1\ncompare d69#1 base#1\nshow 0\n")
  output.add("""
    base#1 sets k to last
    base gossips to 0
    0 hears from base
    d68#1 is concurrent with base#1
    d69#1 is before base#1
    0 has 0.0*, and a clock of 2 counters
      k: {List.filled_by(69, n => "v{n} (d{n}#1)").join(" or ")} or last (base#1)

    """)
  for n in 0..70 {
    input.add("reclaim d{n}\n")
    output.add("0 reclaims {slice_from_base(n)} from d{n}\n")
  }

  input.add("retire base\nset 0 k settled\nshow 0\n")
  output.add("""
    base retires, and sends 0.1{"0".repeat(70)}* to 0
    0 accepts 0.1{"0".repeat(70)}*
    0#1 sets k to settled
    0 has 0.*, and a clock of 1 counter
      k: settled (0#1)
    Stranded: none
    Lost edits: none

    """)
  check_script(input, output)
}
