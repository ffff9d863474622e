// Where the two images are partway through a swap, and why no step loses any of them.

part of swap

// The journal can be written to, this swap is under way, and no sector's marks are out of order.
pub spec fn Swap.can_resume(self, journal: Journal, contents: Contents) -> Bool {
  journal.entries(contents).is_sturdy
    and journal.entries(contents).is_swapping(@direction)
    and every count in @marks(journal, contents) { 0 <= count <= 3 }
}

// The journals have gained nothing but this swap's marks, and neither image has changed. If no
// image is going out, nor has the spare slot.
pub spec fn Swap.loses_nothing(self, journal: Journal, was: Contents, now: Contents) -> Bool {
  now[1 - journal.sector()] == was[1 - journal.sector()]
    and journal.entries(now) == journal.entries(was).with_steps(@direction, @marks(journal, now))
    and @can_resume(journal, now)
    and @incoming_sectors(@marks(journal, now), now) == @incoming_sectors(@marks(journal, was), was)
    and @outgoing_sectors(@marks(journal, now), now) == @outgoing_sectors(@marks(journal, was), was)
    and if @outgoing == 0 {
      slot_sectors(now, @layout, :spare, @incoming) == slot_sectors(was, @layout, :spare, @incoming)
    }
}

pub spec fn Swap.is_finished(self, journal: Journal, contents: Contents) -> Bool {
  marks = @marks(journal, contents)
  @incoming_sectors(marks, contents) == slot_sectors(contents, @layout, :running, @incoming)
    and @outgoing_sectors(marks, contents) == slot_sectors(contents, @layout, :spare, @outgoing)
}

pub spec fn changes_only_the_running_slot(layout: Layout, was: Contents, now: Contents) -> Bool {
  every sector in 0..was.size {
    layout.sector(:running, 0) <= sector < layout.sector(:spare, 0) or now[sector] == was[sector]
  }
}

// How many marks each sector has.
pub spec fn Swap.marks(self, journal: Journal, contents: Contents) -> [Int] {
  journal.entries(contents).steps(@direction)
}

// Each image's sectors, gathered from where the marks say they are.
pub spec fn Swap.incoming_sectors(self, marks: [Int], contents: Contents) -> [Buffer] {
  opaque

  require marks.size >= @sectors()

  claim result.size == @incoming
  claim every i in 0..@incoming {
    result[i] == contents[@incoming_home(i, @steps_done(marks, i))].bytes
  }

  range_list(0, @incoming).map(i => contents[@incoming_home(i, @steps_done(marks, i))].bytes)
}

pub spec fn Swap.outgoing_sectors(self, marks: [Int], contents: Contents) -> [Buffer] {
  opaque

  require marks.size >= @sectors()

  claim result.size == @outgoing
  claim every i in 0..@outgoing {
    result[i] == contents[@outgoing_home(i, @steps_done(marks, i))].bytes
  }

  range_list(0, @outgoing).map(i => contents[@outgoing_home(i, @steps_done(marks, i))].bytes)
}

spec fn Swap.incoming_home(self, i: Int, steps: Int) -> Int {
  if steps < 2 { @spare(i) } else { @running(i) }
}

spec fn Swap.outgoing_home(self, i: Int, steps: Int) -> Int {
  if steps == 3 { return @spare(i) }
  if steps == 0 or i >= @incoming { @running(i) } else { scratch_sector }
}

spec fn Swap.running(self, i: Int) -> Int { scratch_sector + 1 + i }
spec fn Swap.spare(self, i: Int) -> Int { scratch_sector + 1 + @layout.slot_sectors + i }

// A sector that was skipped counts as exchanged, once a later one has a mark.
spec fn Swap.steps_done(self, marks: [Int], i: Int) -> Int {
  require 0 <= i < @sectors() <= marks.size

  if i < last_marked(marks, @sectors()) { 3 } else { marks[i] }
}

// The last of the first `count` sectors that has a mark, or else 0.
spec fn last_marked(marks: [Int], count: Int) -> Int {
  opaque

  require 0 <= count <= marks.size

  claim result == 0 or (0 < result < count and marks[result] != 0)
  claim every later in result + 1..count { marks[later] == 0 }

  if count <= 1 { return 0 }
  if marks[count - 1] != 0 { count - 1 } else { last_marked(marks, count - 1) }
}

// Each sector before this one has been exchanged or is the same in both slots, and none after it
// has been begun.
spec fn Swap.has_reached(self, journal: Journal, contents: Contents, index: Int) -> Bool {
  marks = @marks(journal, contents)
  0 <= last_marked(marks, @sectors()) <= index <= @sectors()
    and every i in last_marked(marks, @sectors())..index {
      marks[i] == 3 or (marks[i] == 0 and contents[@running(i)].bytes == contents[@spare(i)].bytes)
    }
}

spec fn Swap.is_next(self, journal: Journal, contents: Contents, index: Int, step: Step) -> Bool {
  0 <= index < @sectors()
    and @can_resume(journal, contents)
    and @has_reached(journal, contents, index)
    and @marks(journal, contents)[index] == Int(step)
}

// Whatever is left in the sector that the next step copies to, that step can be done again.
proof fn a_step_overwrites_nothing_needed(
  swap: Swap,
  journal: Journal,
  was: Contents,
  index: SectorCount,
  step: Step,
  transfer: Transfer,
) {
  require swap.is_next(journal, was, index, step) and swap.transfer(index, step) == transfer

  claim every now: Contents {
    if changes_only(transfer.to, was, now) {
      swap.loses_nothing(journal, was, now) and swap.is_next(journal, now, index, step)
    }
  }
}

// Once its copy is made, nothing is lost whether or not a step gets its mark.
proof fn a_copied_step_can_be_marked(
  swap: Swap,
  journal: Journal,
  was: Contents,
  index: SectorCount,
  step: Step,
) {
  spec marks = swap.marks(journal, was)
  spec more = marks.with_item_at(index, Int(step) + 1)

  require swap.is_next(journal, was, index, step)
  require if swap.transfer(index, step) is some(transfer) {
    was[transfer.to].bytes == was[transfer.from].bytes
  }

  claim every now: Contents {
    if changes_only(journal.sector(), was, now) and journal.entries(now) == journal.entries(was) {
      swap.loses_nothing(journal, was, now)
    }
  }

  claim every now: Contents {
    if changes_only(journal.sector(), was, now)
        and journal.entries(now) == journal.entries(was).with_steps(swap.direction, more) {
      swap.loses_nothing(journal, was, now) and swap.has_reached(journal, now, index)
    }
  }
}

pub proof fn journals_hold_no_image(
  swap: Swap,
  marks: [Int],
  sector: Int,
  was: Contents,
  now: Contents,
) {
  require marks.size >= swap.sectors()
    and sector < scratch_sector
    and changes_only(sector, was, now)

  claim swap.incoming_sectors(marks, now) == swap.incoming_sectors(marks, was)
  claim swap.outgoing_sectors(marks, now) == swap.outgoing_sectors(marks, was)
}

proof fn reaching_the_end_finishes(swap: Swap, journal: Journal, contents: Contents) {
  require swap.has_reached(journal, contents, swap.sectors())

  claim swap.is_finished(journal, contents)
}

pub proof fn nothing_moves_before_a_mark(swap: Swap, marks: [Int], contents: Contents) {
  require marks.size >= swap.sectors()

  claim if journal.has_no_marks(marks) {
    swap.incoming_sectors(marks, contents)
        == slot_sectors(contents, swap.layout, :spare, swap.incoming)
      and swap.outgoing_sectors(marks, contents)
        == slot_sectors(contents, swap.layout, :running, swap.outgoing)
  }
}
