// How a replica takes in what another has seen. Each side's edits stay, unless the other side has
// seen them replaced.
part of replica

// A replica that has seen an edit and doesn't hold it has seen it replaced.
spec fn has_dropped(replica: Replica, made: Edit) -> Bool {
  reaches(replica.clock, made.mark) and not holds(replica.edits, made)
}

// A replica holds some edit for each setting that it has seen edited.
pub spec fn holds_known_settings(replica: Replica, edits: [Edit]) -> Bool {
  every made in edits {
    if reaches(replica.clock, made.mark) { has_setting(replica.edits, made.setting) }
  }
}

// Either `theirs` had seen all that `mine` had, or each side's edits are kept unless the other has
// seen them replaced. The condition holds of any two replicas in a fleet.
pub spec fn is_merge(merged: [Edit], mine: Replica, theirs: Replica) -> Bool {
  opaque
  (is_at_most(mine.clock, theirs.clock) and merged == theirs.edits)
    or if holds_known_settings(mine, theirs.edits) and holds_known_settings(theirs, mine.edits) {
      every made: Edit {
        merged.has(made)
          == ((mine.edits.has(made) and not has_dropped(theirs, made))
            or (theirs.edits.has(made) and not reaches(mine.clock, made.mark)))
      }
    }
}

// Comparing two clocks may read all of both, so it's quicker to merge a list of this many edits
// than to find out whether it could be shared.
const max_edits_to_copy = 64

// Takes in all that another replica in the fleet has seen.
pub fn Replica.merge(edit self, other: Replica) {
  claim is_maximum(@clock, old @clock, other.clock)
  claim if old @clock is :flat(_) and is_at_most(other.clock, old @clock) { @clock == old @clock }
  claim is_merge(@edits, old self, other)

  // If the other has seen all that this one has, its list is the answer, and can be shared.
  @edits = if other.edits.size > max_edits_to_copy and @clock.is_covered_by(other.clock) {
    other.edits
  } else {
    Frozen.of(merge_edits(@edits, @clock, other.edits, other.clock))
  }

  @clock = @clock.merge(other.clock)
}

fn merge_edits(
  mine: [Edit],
  my_clock: TreeClock,
  theirs: [Edit],
  their_clock: TreeClock,
) -> List<Edit> {
  proved require are_sorted(mine) and are_sorted(theirs)
  spec whole = Batch { mine, theirs, my_clock, their_clock }
  claim whole.adds_its_own([], result)
  claim if whole.has_known_settings() { whole.adds_what_it_keeps([], result) }

  var merged = List<Edit>()
  merged.reserve(max(mine.size, theirs.size))
  Batch { mine, theirs, my_clock, their_clock }.merge_settings(edit merged)
  merged
}

// --- Batches ---
//
// An edit that only one side holds is looked up in the other's clock, as `merge_side_by_side` does.
// There may be thousands of those, each thousands of digits deep. So long lists are first cut into
// batches, by setting and then by the digits of their marks, and a clock is only walked once for
// the digits that a batch's marks share.

// A stretch of each list. The marks in both have the same first `depth` digits, and the clocks are
// just for the interval that those digits pick.
type Batch {
  mine: [Edit],
  theirs: [Edit],
  my_clock: read TreeClock,
  their_clock: read TreeClock,
  depth: Size = 0,
}

spec fn Batch.has(self, made: Edit) -> Bool { @mine.has(made) or @theirs.has(made) }

// Like `reaches`, for a clock that's been narrowed to the mark's first `depth` digits.
spec fn reaches_narrowed(clock: TreeClock, mark: Mark, depth: Int) -> Bool {
  count_at(clock, point_at(mark.digits).below(depth)) >= mark.count
}

fn is_new_to(clock: TreeClock, made: Edit, depth: Size) -> Bool {
  claim result == not reaches_narrowed(clock, made.mark, depth)

  clock.count(after(made.mark.digits, depth)) < made.mark.count
}

spec fn Batch.keeps(self, made: Edit) -> Bool {
  (@mine.has(made)
      and (holds(@theirs, made) or not reaches_narrowed(@their_clock, made.mark, @depth)))
    or (@theirs.has(made)
      and not holds(@mine, made)
      and not reaches_narrowed(@my_clock, made.mark, @depth))
}

// Neither clock has seen an edit to a setting that its list lacks.
spec fn Batch.has_known_settings(self) -> Bool {
  (every made in @mine {
    has_setting(@theirs, made.setting) or not reaches_narrowed(@their_clock, made.mark, @depth)
  })
    and every made in @theirs {
      has_setting(@mine, made.setting) or not reaches_narrowed(@my_clock, made.mark, @depth)
    }
}

spec fn all_come_before(first: [Edit], second: [Edit]) -> Bool {
  every a in first {
    every b in second { comes_before(a, b) }
  }
}

// The batch is in order, and comes after all that's been merged.
spec fn Batch.is_next(self, merged: [Edit]) -> Bool {
  are_sorted(@mine)
    and are_sorted(@theirs)
    and are_sorted(merged)
    and all_come_before(merged, @mine)
    and all_come_before(merged, @theirs)
}

spec fn Batch.adds_its_own(self, was: [Edit], now: [Edit]) -> Bool {
  are_sorted(now) and every made in now { was.has(made) or @has(made) }
}

spec fn Batch.adds_what_it_keeps(self, was: [Edit], now: [Edit]) -> Bool {
  every made: Edit { now.has(made) == (was.has(made) or @keeps(made)) }
}

// Reads the two lists side by side, and looks at each edit once.
fn Batch.merge_side_by_side(self, edit merged: List<Edit>) {
  proved require @is_next(merged)
  claim @adds_its_own(old merged, merged) and @adds_what_it_keeps(old merged, merged)

  mine = @mine
  theirs = @theirs
  var i = 0, j = 0
  while i < mine.size or j < theirs.size {
    invariant all_come_before(mine[..i], theirs[j..]) and all_come_before(theirs[..j], mine[i..])
    invariant every made: Edit {
      merged.has(made)
        == ((old merged).has(made)
          or ((mine[..i].has(made) or theirs[..j].has(made)) and @keeps(made)))
    }

    if i < mine.size and j < theirs.size and is_same_edit(mine[i], theirs[j]) {
      merged.push(mine[i])
      i += 1
      j += 1
    } else if j == theirs.size or (i < mine.size and comes_before(mine[i], theirs[j])) {
      if is_new_to(@their_clock, mine[i], @depth) { merged.push(mine[i]) }
      i += 1
    } else {
      if is_new_to(@my_clock, theirs[j], @depth) { merged.push(theirs[j]) }
      j += 1
    }
  }
}

// --- Cutting a batch by setting ---

// It doesn't pay to cut up a batch whose lists have this many edits.
const max_uncut_edits = 64

// The batch must have all of each of its settings' edits. A setting that only one list has needs no
// clock, since the other side can't have seen it edited.
fn Batch.merge_settings(self, edit merged: List<Edit>) {
  proved require @is_next(merged) and @depth == 0
  claim @adds_its_own(old merged, merged)
  claim if @has_known_settings() { @adds_what_it_keeps(old merged, merged) }

  if @mine.is_empty() { return merged.extend(@theirs) }
  if @theirs.is_empty() or @mine == @theirs { return merged.extend(@mine) }
  if is_all_for(@mine, @mine[0].setting) and is_all_for(@theirs, @mine[0].setting) {
    return @merge_rivals(edit merged)
  }

  if @longer().size <= max_uncut_edits { return @merge_side_by_side(edit merged) }
  setting = @longer()[@longer().size / 2].setting
  (first, middle, last) = @cut(around_setting(@mine, setting), around_setting(@theirs, setting))
  first.merge_settings(edit merged)
  middle.merge_settings(edit merged)
  last.merge_settings(edit merged)
}

fn is_all_for(sorted: [Edit], setting: Str) -> Bool {
  sorted[0].setting == setting and sorted[sorted.size - 1].setting == setting
}

fn Batch.longer(self) -> [Edit] {
  if @mine.size < @theirs.size { @theirs } else { @mine }
}

fn Batch.cut(self, mine: Span, theirs: Span) -> (Batch, Batch, Batch) {
  (
    Batch { ..self, mine: @mine[..mine.from], theirs: @theirs[..theirs.from] },
    Batch { ..self, mine: @mine[mine.from..mine.to], theirs: @theirs[theirs.from..theirs.to] },
    Batch { ..self, mine: @mine[mine.to..], theirs: @theirs[theirs.to..] },
  )
}

// --- Cutting a batch of rivals by their marks ---

// The two are for one setting, and their marks have the same first digits.
spec fn are_neighbors(a: Edit, b: Edit, depth: Int) -> Bool {
  a.setting == b.setting
    and 0 <= depth <= a.mark.digits.size
    and depth <= b.mark.digits.size
    and a.mark.digits[..depth] == b.mark.digits[..depth]
}

fn next_digits(made: Edit, depth: Size) -> [u8] {
  after(made.mark.digits, depth).first_items(stride)
}

// Neighbors are in order of their next digits.
proof fn next_digits_are_in_order(depth: Size) {
  claim every a: Edit, b: Edit {
    if are_neighbors(a, b, depth) and next_digits(a, depth) < next_digits(b, depth) {
      comes_before(a, b)
    }
  } by {
    order_by_a_stretch(a.mark.digits, b.mark.digits, depth, stride)
  }
}

proof fn order_by_a_stretch(a: [u8], b: [u8], from: Size, size: Size) {
  claim if from <= min(a.size, b.size) and a[..from] == b[..from] {
    a < b or not (a[from..].first_items(size) < b[from..].first_items(size))
  }

  if from > min(a.size, b.size) or a[..from] != b[..from] { return }
  shared = a[from..].first_items(size).common_prefix(b[from..].first_items(size)).size
  less_past(a[from..].first_items(size), b[from..].first_items(size), shared)
  less_past(a, b, from + shared)
}

spec fn Batch.has_only_neighbors(self) -> Bool {
  every a: Edit, b: Edit {
    if @has(a) and @has(b) { are_neighbors(a, b, @depth) }
  }
}

// Cuts one setting's edits around the next digits of the middle one.
fn Batch.merge_rivals(self, edit merged: List<Edit>) {
  proved require @is_next(merged) and @has_only_neighbors()
  claim @adds_its_own(old merged, merged) and @adds_what_it_keeps(old merged, merged)

  if @longer().size <= max_uncut_edits { return @merge_side_by_side(edit merged) }
  path = next_digits(@longer()[@longer().size / 2], @depth)
  (first, middle, last) = @cut_around(path)
  first.merge_rivals(edit merged)
  middle.merge_rivals_on(path, edit merged)
  last.merge_rivals(edit merged)
}

// The three pieces can be merged in turn, in place of the batch.
spec fn Batch.is_cut_into(self, first: Batch, middle: Batch, last: Batch) -> Bool {
  [first, middle, last].all(
    piece => are_sorted(piece.mine) and are_sorted(piece.theirs) and piece.depth == @depth
  )
    and (every made: Edit {
      @mine.has(made) == (first.mine.has(made) or middle.mine.has(made) or last.mine.has(made))
        and @theirs.has(made)
          == (first.theirs.has(made) or middle.theirs.has(made) or last.theirs.has(made))
    })
    and (every made: Edit {
      @keeps(made) == (first.keeps(made) or middle.keeps(made) or last.keeps(made))
    })
    and first.precedes(middle)
    and first.precedes(last)
    and middle.precedes(last)
}

spec fn Batch.precedes(self, other: Batch) -> Bool {
  every a: Edit, b: Edit {
    if @has(a) and other.has(b) { comes_before(a, b) }
  }
}

fn Batch.cut_around(self, path: [u8]) -> (Batch, Batch, Batch) {
  proved require are_sorted(@mine) and are_sorted(@theirs) and @has_only_neighbors()
  claim @is_cut_into(result.0, result.1, result.2)
  claim every made: Edit {
    if result.1.has(made) { next_digits(made, @depth) == path }
  }

  proof next_digits_are_in_order(@depth)
  @cut(around_path(@mine, path, @depth), around_path(@theirs, path, @depth))
}

// Merges rivals that all have the path as their next digits.
fn Batch.merge_rivals_on(self, path: [u8], edit merged: List<Edit>) {
  proved require @is_next(merged) and @has_only_neighbors()
  proved require every made: Edit {
    if @has(made) { next_digits(made, @depth) == path }
  }

  claim @adds_its_own(old merged, merged) and @adds_what_it_keeps(old merged, merged)

  // Marks that end here are all at one point.
  if path.size < stride { return @merge_side_by_side(edit merged) }
  my_clock = @my_clock.narrowed_to(path)
  their_clock = @their_clock.narrowed_to(path)
  deeper = Batch { ..self, my_clock, their_clock, depth: @depth + path.size }
  prove every made: Edit {
    if @has(made) {
      point_at(made.mark.digits).below(@depth).steps_along(path) == path.size
        and point_at(made.mark.digits).below(@depth).below(path.size)
          == point_at(made.mark.digits).below(deeper.depth)
        and made.mark.digits[..deeper.depth] == made.mark.digits[..@depth] + path
    }
  } by {
    next_digits_are_steps(made.mark.digits, @depth, path)
  }

  deeper.merge_rivals(edit merged)
}

proof fn next_digits_are_steps(digits: [u8], depth: Size, path: [u8]) {
  spec point = point_at(digits).below(depth)
  claim if depth + path.size <= digits.size and digits[depth..depth + path.size] == path {
    point.steps_along(path) == path.size
      and point.below(path.size) == point_at(digits).below(depth + path.size)
  }
}

fn around_path(edits: [Edit], path: [u8], depth: Size) -> Span {
  proved require are_sorted(edits)
  proved require every a in edits {
    every b in edits { are_neighbors(a, b, depth) }
  }

  claim result.from <= result.to <= edits.size
  claim every at, made in edits {
    (at < result.from) == (next_digits(made, depth) < path)
      and (at < result.to) == (next_digits(made, depth) <= path)
  }

  proof next_digits_are_in_order(depth)
  Span {
    from: edits.partition_point(made => next_digits(made, depth) < path),
    to: edits.partition_point(made => next_digits(made, depth) <= path),
  }
}
