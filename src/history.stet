// Why clocks, and the edits that devices hold, agree with the true history. This is only for
// proofs. Edits are numbered in the order that they're made, and the `seen` lists follow the
// messages without looking at any clock.
import ./clock {
  Order, TreeClock, count_at, is_ahead, is_at_most, is_maximum, is_raised_within, maximum,
}
import ./edits { Edit, has_setting, reaches }
import ./point { point_at }
import ./replica { Replica, holds_known_settings, is_merge, is_replacement }
import ./slice { Slice, has_point, is_union }

// No clock had reached the edit's mark before it was made. It has seen itself.
pub spec data PastEdit { made: Edit, seen: List<Int> }

pub spec data History {
  edits: List<PastEdit>,
  seen_by_device: List<List<Int>>,
  seen_by_message: List<List<Int>>,
}

pub spec fn first_history() -> History {
  History { edits: [], seen_by_device: [[]], seen_by_message: [] }
}

// A new device has seen nothing.
pub spec fn History.with_newcomer(self) -> History {
  History { ..self, seen_by_device: @seen_by_device + [[]] }
}

// A message has seen what its sender had.
pub spec fn History.with_message(self, sender: Int) -> History {
  require 0 <= sender < @seen_by_device.size

  History { ..self, seen_by_message: @seen_by_message + [@seen_by_device[sender]] }
}

// A device sees what each message that it gets had seen.
pub spec fn History.with_delivery(self, message: Int, name: Int) -> History {
  require 0 <= message < @seen_by_message.size and 0 <= name < @seen_by_device.size

  seen = @seen_by_device[name] + @seen_by_message[message]
  History { ..self, seen_by_device: @seen_by_device.with_item_at(name, seen) }
}

// An edit has seen what its device had.
pub spec fn History.with_edit(self, name: Int, made: Edit) -> History {
  require 0 <= name < @seen_by_device.size

  seen = @seen_by_device[name] + [@edits.size]
  History {
    ..self,
    edits: @edits + [PastEdit { made, seen }],
    seen_by_device: @seen_by_device.with_item_at(name, seen),
  }
}

// Whether one edit replaces another, by what really happened and not by their clocks.
pub spec fn supersedes(edits: [PastEdit], later: Int, earlier: Int) -> Bool {
  require 0 <= later < edits.size and 0 <= earlier < edits.size

  later != earlier
    and edits[later].made.setting == edits[earlier].made.setting
    and edits[later].seen.has(earlier)
}

// How two edits really stand to each other.
pub spec fn is_true_order(order: Order, edits: [PastEdit], a: Int, b: Int) -> Bool {
  require 0 <= a < edits.size and 0 <= b < edits.size

  match order {
    :same => a == b
    :before => edits[b].seen.has(a) and not edits[a].seen.has(b)
    :after => edits[a].seen.has(b) and not edits[b].seen.has(a)
    :concurrent => a != b and not edits[a].seen.has(b) and not edits[b].seen.has(a)
  }
}

// Each edit that has its mark in the slice has been seen.
pub spec fn has_seen_all_in(slice: Slice, seen: [Int], edits: [PastEdit]) -> Bool {
  every number, past in edits {
    if has_point(slice, point_at(past.made.mark.digits)) { seen.has(number) }
  }
}

// The clock covers each edit that has been seen, and falls short of the mark of each other one.
pub spec fn is_exact(clock: TreeClock, seen: [Int], edits: [PastEdit]) -> Bool {
  opaque
  (every number in seen { number < edits.size }) and every number, past in edits {
    if seen.has(number) {
      is_at_most(past.made.clock, clock)
    } else {
      not reaches(clock, past.made.mark)
    }
  }
}

// `peak` has the highest count that each point has reached.
pub spec fn are_sound(edits: [PastEdit], peak: TreeClock) -> Bool {
  every past in edits {
    is_exact(past.made.clock, past.seen, edits)
      and is_at_most(past.made.clock, peak)
      and reaches(past.made.clock, past.made.mark)
      and past.made.mark.count > 0
  }
}

// An edit has seen itself, and none that came after it.
pub spec fn are_in_order(edits: [PastEdit]) -> Bool {
  every number, past in edits {
    past.seen.has(number) and every earlier in past.seen { earlier <= number }
  }
}

pub proof fn merging_is_exact(
  edits: [PastEdit],
  a: TreeClock,
  a_seen: [Int],
  b: TreeClock,
  b_seen: [Int],
  merged: TreeClock,
) {
  require is_exact(a, a_seen, edits) and is_exact(b, b_seen, edits) and is_maximum(merged, a, b)
  claim is_exact(merged, a_seen + b_seen, edits)
}

// An owner has seen every edit that has its mark in the slice, so raising counts there is harmless.
pub proof fn raising_is_exact(
  edits: [PastEdit],
  peak: TreeClock,
  slice: Slice,
  was: TreeClock,
  seen: [Int],
  now: TreeClock,
) {
  require are_sound(edits, peak) and is_exact(was, seen, edits)
  require not is_ahead(peak, was, slice) and is_raised_within(now, was, slice)
  claim is_exact(now, seen, edits)
}

// It's harmless in a reclaimed slice too, if that slice's edits have been seen.
pub proof fn reclaiming_is_exact(
  edits: [PastEdit],
  peak: TreeClock,
  own: Slice,
  reclaimed: Slice,
  both: Slice,
  was: TreeClock,
  seen: [Int],
  now: TreeClock,
) {
  require are_sound(edits, peak) and is_exact(was, seen, edits)
  require not is_ahead(peak, was, own) and has_seen_all_in(reclaimed, seen, edits)
  require is_union(both, own, reclaimed) and is_raised_within(now, was, both)
  claim is_exact(now, seen, edits)
}

// A new edit's mark is above the peak, so no clock from before it can seem to have seen it.
pub proof fn editing_is_exact(
  history: History,
  peak: TreeClock,
  name: Int,
  slice: Slice,
  was: TreeClock,
  made: Edit,
) {
  require 0 <= name < history.seen_by_device.size and is_at_most(:flat(0), peak)
  require are_sound(history.edits, peak)
    and are_in_order(history.edits)
    and is_exact(was, history.seen_by_device[name], history.edits)
  require not is_ahead(peak, was, slice) and is_raised_within(made.clock, was, slice)
  require reaches(made.clock, made.mark) and not reaches(was, made.mark)

  spec next = history.with_edit(name, made)
  claim is_exact(made.clock, next.seen_by_device[name], next.edits)
  claim are_sound(next.edits, maximum(peak, made.clock)) and are_in_order(next.edits)
  claim not reaches(peak, made.mark)
}

// Whether an edit has been seen, and nothing that's been seen supersedes it.
spec fn is_latest(seen: [Int], edits: [PastEdit], number: Int) -> Bool {
  require 0 <= number < edits.size

  seen.has(number)
    and not any later in 0..edits.size { seen.has(later) and supersedes(edits, later, number) }
}

// Just the latest edits are held.
pub spec fn accounts_for(held: [Edit], seen: [Int], edits: [PastEdit]) -> Bool {
  opaque
  (every number in seen { number < edits.size })
    and (every kept in held {
      any past in edits { past.made == kept }
    })
    and every number, past in edits { held.has(past.made) == is_latest(seen, edits, number) }
}

// Whoever has seen an edit holds either that or a later one for the same setting.
proof fn setting_is_held(held: [Edit], seen: [Int], edits: [PastEdit], number: Int) {
  require are_in_order(edits) and accounts_for(held, seen, edits) and 0 <= number < edits.size
  claim if seen.has(number) { has_setting(held, edits[number].made.setting) }
  decreases edits.size - number

  prove every later in number + 1..edits.size {
    if seen.has(later) { has_setting(held, edits[later].made.setting) }
  } by {
    setting_is_held(held, seen, edits, later)
  }
}

pub proof fn merging_accounts_for_all(
  edits: [PastEdit],
  peak: TreeClock,
  a: Replica,
  a_seen: [Int],
  b: Replica,
  b_seen: [Int],
  merged: [Edit],
) {
  require are_sound(edits, peak) and are_in_order(edits)
  require is_exact(a.clock, a_seen, edits) and is_exact(b.clock, b_seen, edits)
  require accounts_for(a.edits, a_seen, edits) and accounts_for(b.edits, b_seen, edits)
  require is_merge(merged, a, b)
  claim accounts_for(merged, a_seen + b_seen, edits)

  // Each side holds some edit for each setting that it has seen edited.
  prove every number, past in edits {
    (not a_seen.has(number) or has_setting(a.edits, past.made.setting))
      and (not b_seen.has(number) or has_setting(b.edits, past.made.setting))
  } by {
    setting_is_held(a.edits, a_seen, edits, number)
    setting_is_held(b.edits, b_seen, edits, number)  // The reason is the same for each side.
  }

  prove holds_known_settings(a, b.edits) and holds_known_settings(b, a.edits)

  // A side whose clock covers the other's has seen all that there is to merge.
  if is_at_most(a.clock, b.clock) and merged == b.edits {
    prove every number in 0..edits.size { (a_seen + b_seen).has(number) == b_seen.has(number) }
  }
}

// A new edit replaces all that its device held for that setting, since it has seen them.
pub proof fn editing_accounts_for_all(
  history: History,
  name: Int,
  was: [Edit],
  made: Edit,
  now: [Edit],
) {
  require 0 <= name < history.seen_by_device.size and are_in_order(history.edits)
  require accounts_for(was, history.seen_by_device[name], history.edits)
  require every past in history.edits { past.made != made }
  require is_replacement(now, was, made)

  spec next = history.with_edit(name, made)
  claim accounts_for(now, next.seen_by_device[name], next.edits)
}

// A new edit makes no difference to those who haven't seen it.
pub proof fn unseen_edit_is_harmless(held: [Edit], seen: [Int], edits: [PastEdit], new: PastEdit) {
  about accounts_for(held, seen, edits + [new])

  require accounts_for(held, seen, edits)
  require every past in edits { past.made != new.made }

  claim accounts_for(held, seen, edits + [new])
}
