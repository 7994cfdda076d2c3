// Why clocks, and the edits that devices hold, agree with the true history. This is only for
// proofs. Edits are numbered in the order that they're made, and the `seen` lists follow the
// messages without looking at any clock.
import ./clock { TreeClock, count_at, is_ahead, is_at_most, is_maximum, is_raised_within }
import ./ledger { maximum }
import ./replica { Edit, Replica, is_merge, is_replacement }
import ./slice { Slice }

// At its mark, the edit raised the count higher than it had ever been. It has seen itself.
pub spec data PastEdit { made: Edit, seen: List<Int> }

pub spec data History {
  edits: List<PastEdit>,
  seen_by_device: List<List<Int>>,
  seen_by_message: List<List<Int>>,
}

pub spec fn first_history() -> History {
  History { edits: [], seen_by_device: [[]], seen_by_message: [] }
}

// A new device has seen nothing.
pub spec fn History.with_newcomer(self) -> History {
  History { ..self, seen_by_device: @seen_by_device + [[]] }
}

// A message has seen what its sender had.
pub spec fn History.with_message(self, sender: Int) -> History {
  require 0 <= sender < @seen_by_device.size

  History { ..self, seen_by_message: @seen_by_message + [@seen_by_device[sender]] }
}

// A device sees what each message that it gets had seen.
pub spec fn History.with_delivery(self, message: Int, name: Int) -> History {
  require 0 <= message < @seen_by_message.size and 0 <= name < @seen_by_device.size

  seen = @seen_by_device[name] + @seen_by_message[message]
  History { ..self, seen_by_device: @seen_by_device.with_item_at(name, seen) }
}

// An edit has seen what its device had.
pub spec fn History.with_edit(self, name: Int, made: Edit) -> History {
  require 0 <= name < @seen_by_device.size

  seen = @seen_by_device[name] + [@edits.size]
  History {
    ..self,
    edits: @edits + [PastEdit { made, seen }],
    seen_by_device: @seen_by_device.with_item_at(name, seen),
  }
}

// Whether one edit replaces another, by what really happened and not by their clocks.
pub spec fn supersedes(edits: [PastEdit], later: Int, earlier: Int) -> Bool {
  require 0 <= later < edits.size and 0 <= earlier < edits.size

  later != earlier
    and edits[later].made.setting == edits[earlier].made.setting
    and edits[later].seen.has(earlier)
}

// The clock covers each edit that has been seen, and falls short of the mark of each other one.
pub spec fn is_exact(clock: TreeClock, seen: [Int], edits: [PastEdit]) -> Bool {
  opaque
  (every number in seen { number < edits.size }) and every number, past in edits {
    if seen.has(number) {
      is_at_most(past.made.clock, clock)
    } else {
      count_at(clock, past.made.mark) < count_at(past.made.clock, past.made.mark)
    }
  }
}

// `peak` has the highest count that each point has reached.
pub spec fn are_sound(edits: [PastEdit], peak: TreeClock) -> Bool {
  every past in edits {
    is_exact(past.made.clock, past.seen, edits)
      and is_at_most(past.made.clock, peak)
      and count_at(past.made.clock, past.made.mark) > 0
  }
}

// An edit has seen itself, and none that came after it.
pub spec fn are_in_order(edits: [PastEdit]) -> Bool {
  every number, past in edits {
    past.seen.has(number) and every earlier in past.seen { earlier <= number }
  }
}

pub proof fn merging_is_exact(
  edits: [PastEdit],
  a: TreeClock,
  a_seen: [Int],
  b: TreeClock,
  b_seen: [Int],
  merged: TreeClock,
) {
  require is_exact(a, a_seen, edits) and is_exact(b, b_seen, edits) and is_maximum(merged, a, b)
  claim is_exact(merged, a_seen + b_seen, edits)
}

// An owner has seen every edit that has its mark in the slice, so raising counts there is harmless.
pub proof fn raising_is_exact(
  edits: [PastEdit],
  peak: TreeClock,
  slice: Slice,
  was: TreeClock,
  seen: [Int],
  now: TreeClock,
) {
  require are_sound(edits, peak) and is_exact(was, seen, edits)
  require not is_ahead(peak, was, slice) and is_raised_within(now, was, slice)
  claim is_exact(now, seen, edits)
}

// A new edit's mark is above the peak, so no clock from before it can seem to have seen it.
pub proof fn editing_is_exact(
  history: History,
  peak: TreeClock,
  name: Int,
  slice: Slice,
  was: TreeClock,
  made: Edit,
) {
  require 0 <= name < history.seen_by_device.size and is_at_most(:flat(0), peak)
  require are_sound(history.edits, peak)
    and are_in_order(history.edits)
    and is_exact(was, history.seen_by_device[name], history.edits)
  require not is_ahead(peak, was, slice) and is_raised_within(made.clock, was, slice)
  require count_at(made.clock, made.mark) > count_at(was, made.mark)

  spec next = history.with_edit(name, made)
  claim is_exact(made.clock, next.seen_by_device[name], next.edits)
  claim are_sound(next.edits, maximum(peak, made.clock)) and are_in_order(next.edits)
  claim count_at(peak, made.mark) < count_at(made.clock, made.mark)
}

pub spec fn has_seen(seen: [Int], edits: [PastEdit], made: Edit) -> Bool {
  any number, past in edits { seen.has(number) and past.made == made }
}

// Each edit that's held has been seen, and each that's been seen is held or replaced by one that
// is.
pub spec fn accounts_for(held: [Edit], seen: [Int], edits: [PastEdit]) -> Bool {
  opaque
  (every number in seen { number < edits.size })
    and (every kept in held { has_seen(seen, edits, kept) })
    and every number, past in edits {
      if seen.has(number) { holds_or_replaces(held, past.made) }
    }
}

spec fn holds_or_replaces(held: [Edit], made: Edit) -> Bool {
  held.has(made) or any kept in held { is_replacement(kept, made) }
}

pub proof fn merging_accounts_for_all(
  edits: [PastEdit],
  a: Replica,
  a_seen: [Int],
  b: Replica,
  b_seen: [Int],
  merged: [Edit],
) {
  require accounts_for(a.edits, a_seen, edits) and accounts_for(b.edits, b_seen, edits)
  require is_merge(merged, a.edits, b.edits)
  claim accounts_for(merged, a_seen + b_seen, edits)
}

// A new edit replaces all that its device held for that setting, since it has seen them.
pub proof fn editing_accounts_for_all(
  history: History,
  name: Int,
  was: Replica,
  made: Edit,
  now: [Edit],
) {
  require 0 <= name < history.seen_by_device.size
  require accounts_for(was.edits, history.seen_by_device[name], history.edits)
  require is_exact(was.clock, history.seen_by_device[name], history.edits)
  require is_at_most(was.clock, made.clock) and not is_at_most(made.clock, was.clock)
  require now == was.edits.filter(kept => kept.setting != made.setting) + [made]

  spec next = history.with_edit(name, made)
  claim accounts_for(now, next.seen_by_device[name], next.edits)
}

// A new edit makes no difference to those who haven't seen it.
pub proof fn unseen_edit_is_harmless(held: [Edit], seen: [Int], edits: [PastEdit], new: PastEdit) {
  about accounts_for(held, seen, edits + [new])

  require accounts_for(held, seen, edits)

  claim accounts_for(held, seen, edits + [new])
}

// An edit is held exactly if it's been seen, and nothing that's been seen supersedes it.
pub proof fn latest_are_held(
  replica: Replica,
  seen: [Int],
  edits: [PastEdit],
  peak: TreeClock,
  number: Int,
) {
  require are_sound(edits, peak)
    and are_in_order(edits)
    and accounts_for(replica.edits, seen, edits)
  require 0 <= number < edits.size
  claim replica.edits.has(edits[number].made)
    == (seen.has(number)
      and not any later in 0..edits.size { seen.has(later) and supersedes(edits, later, number) })

  made = edits[number].made
  prove every later in 0..edits.size {
    is_replacement(edits[later].made, made) == supersedes(edits, later, number)
  }

  // The later edit is held, or is replaced by one that is, and that replaces this one too.
  prove every later in 0..edits.size {
    if seen.has(later) and is_replacement(edits[later].made, made) { not replica.edits.has(made) }
  }
}
