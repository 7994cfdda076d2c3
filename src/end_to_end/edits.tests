// Whole scripts in which edits conflict, are replaced and are lost.
import server/scenarios
import /src/main { check_script }

test "a script's conflict is shown, and then settled" with scenarios {
  input = """
    # Two emulators edit the theme, and one settles it.
    set 0 theme plain
    clone 0 pixel
    clone 0 galaxy

    set pixel theme dark
    set galaxy theme light
    set\tgalaxy   Zone UTC
    gossip galaxy pixel
    show pixel
    compare 0#1 pixel#1
    compare pixel#1 galaxy#1
    set pixel theme dark
    compare pixel#2 galaxy#1
    compare galaxy#2 galaxy#2
    retire galaxy
    retire pixel
    show 0

    """
  output = """
    0#1 sets theme to plain
    0 makes clone pixel, and sends it 0.1*
    pixel accepts 0.1*
    0 makes clone galaxy, and sends it 0.01*
    galaxy accepts 0.01*
    pixel#1 sets theme to dark
    galaxy#1 sets theme to light
    galaxy#2 sets Zone to UTC
    galaxy gossips to pixel
    pixel hears from galaxy
    pixel has 0.1*, and a clock of 3 counters
      Zone: UTC (galaxy#2)
      theme: dark (pixel#1) or light (galaxy#1)
    0#1 is before pixel#1
    pixel#1 is concurrent with galaxy#1
    pixel#2 sets theme to dark
    pixel#2 is after galaxy#1
    galaxy#2 is the same as galaxy#2
    galaxy retires, and sends 0.01* to 0
    0 accepts 0.01*
    pixel retires, and sends 0.1* to 0
    0 accepts 0.1*
    0 has 0.*, and a clock of 1 counter
      Zone: UTC (galaxy#2)
      theme: dark (pixel#2)
    Stranded: none
    Lost edits: none

    """
  check_script(input, output)
}

test "a script's edit is lost with its device" with scenarios {
  input = """
    clone 0 a
    set a retries 3
    gossip a 0 as slow
    set a retries 5
    set 0 retries 3
    gossip a 0 as never
    destroy a
    deliver slow
    show 0
    compare a#2 0#1
    set 0 retries 4
    compare a#1 0#2
    compare a#2 0#2

    """
  output = """
    0 makes clone a, and sends it 0.1*
    a accepts 0.1*
    a#1 sets retries to 3
    a gossips to 0
    a#2 sets retries to 5
    0#1 sets retries to 3
    a gossips to 0
    a is destroyed
    0 hears from a
    0 has 0.0*, and a clock of 2 counters
      retries: 3 (a#1) or 3 (0#1)
    a#2 is concurrent with 0#1
    0#2 sets retries to 4
    a#1 is before 0#2
    a#2 is concurrent with 0#2
    Stranded: 0.1*, as a was destroyed
    Lost edits: a#2

    """
  check_script(input, output)
}

test "clones make several edits, and are wiped" with scenarios {
  input = """
    clone 0 a
    set a k one
    set a k two
    gossip a 0
    set a k three
    destroy a
    clone 0 b
    set b k four
    set b k five
    gossip b 0
    destroy b
    compare a#1 a#2
    compare a#2 b#1
    compare a#3 b#2
    compare b#2 b#1
    show 0

    """
  output = """
    0 makes clone a, and sends it 0.1*
    a accepts 0.1*
    a#1 sets k to one
    a#2 sets k to two
    a gossips to 0
    0 hears from a
    a#3 sets k to three
    a is destroyed
    0 makes clone b, and sends it 0.01*
    b accepts 0.01*
    b#1 sets k to four
    b#2 sets k to five
    b gossips to 0
    0 hears from b
    b is destroyed
    a#1 is before a#2
    a#2 is before b#1
    a#3 is concurrent with b#2
    b#2 is after b#1
    0 has 0.00*, and a clock of 3 counters
      k: five (b#2)
    Stranded: 0.01*, as b was destroyed
    Stranded: 0.1*, as a was destroyed
    Lost edits: a#3

    """
  check_script(input, output)
}
