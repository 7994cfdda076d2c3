// The ways of running a lab that make clocks grow, and README.md's advice on keeping them small.
import random
import ./script { first_clock_size }

// The clone makes an edit, tells device 0, and ends by the given commands.
fn short_life(parent: Str, clone: Str, ending: [Str]) -> Text {
  last = ending.map(verb => "{verb} {clone}").join("; ")
  "clone {parent} {clone}; set {clone} k v; gossip {clone} 0; {last}"
}

fn size_after_clones(count: Size, parent: Str, ending: [Str]) -> Int {
  var lab: List<Text> = ["clone 0 base"]
  for at in 0..count { lab.push(short_life(parent, "d{at}", ending)) }
  first_clock_size(lab)
}

test "a clock grows with each slice that's stranded, or that doesn't go back to its parent" {
  clones = each(100, 200)
  expect size_after_clones(clones, "0", ["destroy"]) == clones + 2
  expect size_after_clones(clones, "base", ["destroy", "reclaim"]) == clones + 2
  expect size_after_clones(clones, "base", ["retire"]) == 3
  expect size_after_clones(clones, "0", ["destroy", "reclaim"]) == 2
}

test "replacing a base image after every 20 clones keeps a clock to 22 counters" {
  var lab = List<Text>()
  for base in 0..10 {
    lab.push("clone 0 b{base}")
    for at in 0..20 {
      lab.push(short_life("b{base}", "d{base}-{at}", ["destroy", "reclaim"]))
    }

    expect first_clock_size(lab) == 22
    lab.push("retire b{base}")
    expect first_clock_size(lab) == 1
  }
}

// Each new clone takes the place of one in the pool. A pool of one is a chain.
fn size_after_pool(pool: Size, clones: Size, from_first_every: Int) -> Int {
  var rng = random.new(1), live = List.filled_by(pool, at => "d{at}")
  var lab = live.map(word => "clone 0 {word}")
  for at in pool..clones {
    parent = if at % from_first_every == 0 { "0" } else { live[rng.below(pool)] }
    done = rng.below(pool)
    lab.push("clone {parent} d{at}; set d{at} k v; retire {live[done]}")
    live[done] = "d{at}"
  }

  first_clock_size(lab)
}

test "a chain makes a clock grow, unless it starts again from device 0" {
  clones = each(100, 200)
  expect size_after_pool(1, clones, clones) == clones + 1
  expect size_after_pool(1, clones, 20) == 21
}

test "a pool makes a clock grow, unless its clones are made from device 0" {
  expect size_after_pool(4, 600, 600) >= size_after_pool(4, 300, 300) + 50
  expect size_after_pool(4, each(300, 600), 1) <= 6
  expect size_after_pool(4, each(300, 600), 5) <= 30
}
