// The record of an update's progress, which survives a power cut at any point, and a flipped bit.
//
// Each update gets one journal sector, which is erased once and then only added to. A download
// that's resumed gets a new one, which takes over the last mark of a filled sector.
//
//     0     a record of the update's generation, written when its download begins
//     32    a record of how many sectors each image takes, written when the download is complete
//     64    where that record goes instead, if a bit of its first place has flipped by then
//     96    a mark for each status that the update has reached
//     112   a mark for each finished step of the install, and then the same for the revert
//     3520  a mark for each sector that the download has filled, of which only the last counts
//     4088  a mark that discards those sectors, since their image didn't match its checksum
//
// A record holds a number, which one flipped bit can't change. record.stet reads and builds them.
//
// A mark is two bytes, and counts if at least two of its bits are zero. One flipped bit can neither
// make a mark nor undo one, and a mark that doesn't count always has an erased byte left to write.
// It's only written once what it says is true, so a torn one is right whether it counts or not.
//
// A write that was cut has no bit to spare, so a flip may change whether it counts. Once sectors
// have moved on the strength of it, the marks that came later decide instead, and a request is read
// through one wrong bit.
//
// Updates take turns with two sectors, since a cut erase could wipe some marks and leave others.
// With two, the one being erased is already out of date, and nothing reads its marks.

part proofs/flips, proofs/journal

import ./device { Bit, Contents, Debris, Device, Sector, blank_sector, changes_only, torn }
import ./device { differs_only_in, is_unwritten }
import ./flash { Interrupted, Layout, SectorCount, erased, max_slot_sectors }
import ./record { read_mended_record, read_record, record_of, record_size }
import ./record { is_sturdy_record, mended_record_in, record_in, with_record }

const mark_size = 2
const steps_per_swap = Step.all.size * max_slot_sectors

const generation_at = 0
const request_at = 32
const spare_request_at = 64
const milestones_at = 96
const steps_at = 112
const filled_at = steps_at + mark_size * Direction.all.size * steps_per_swap
const discarded_at = filled_at + mark_size * max_slot_sectors

// How far the latest update has got. An update reaches its statuses in this order.
pub type Status =
  | idle    // There's been no update, or the latest download wasn't completed.
  | staged  // The next boot will check it and install it.
  | installing
  | on_trial  // It has had its one boot, and the next will revert it unless it's confirmed.
  | reverting
  | restoring  // The old firmware was damaged during the revert, so the update is coming back.
  | refused    // It was damaged when boot checked it, and nothing moved.
  | confirmed
  | reverted
  | stranded  // It wasn't confirmed, but it stays, as there was no old firmware to go back to.

// The statuses that have marks, in their order on the chip. A machine's bootloader may be older
// than its firmware, so no mark can move.
const milestones: [Status; 8] = [
  :installing,
  :on_trial,
  :reverting,
  :restoring,
  :refused,
  :confirmed,
  :reverted,
  :stranded,
]

// How many sectors each image takes. There are no old ones if the running slot had no firmware.
pub data Request { new_sectors: SectorCount, old_sectors: SectorCount }

pub fn Request.fits(self, layout: Layout) -> Bool {
  @new_sectors <= layout.slot_sectors and @old_sectors <= layout.slot_sectors
}

// A request's record has the new sectors in its low half, and the old ones in its high half.
const half_bits = 16

fn Request.pack(self) -> u32 { u32(@new_sectors + (@old_sectors << half_bits)) }

// Returns none if it's for larger slots than this layout's.
fn Request.unpack(value: u32, layout: Layout) -> Request? {
  (new_sectors, old_sectors) = (Int(u16.wrap(value)), Int(value >> half_bits))
  if max(new_sectors, old_sectors) > layout.slot_sectors { return none }
  Request { new_sectors, old_sectors }
}

pub type Direction = install | revert

// The steps that exchange one sector, in order.
pub type Step = save | load | store

pub data Journal { generation: u32 }

// What a journal sector says.
pub spec data Entries {
  generation: u32?,
  request: Request?,
  status: Status,
  // How many of each sector's steps are marked, or -1 if its marks are out of order.
  install_steps: List<Int>,
  revert_steps: List<Int>,
  filled_sectors: Int,
  is_discarded: Bool,
  // It was properly erased, and one flipped bit can't change any of the above.
  is_sturdy: Bool,
}

pub spec fn Journal.entries(self, contents: Contents) -> Entries { entries_in(contents[@sector()]) }

pub spec fn Entries.kept_sectors(self) -> Int {
  if @is_discarded { 0 } else { @filled_sectors }
}

pub spec fn Entries.is_swapping(self, direction: Direction) -> Bool {
  @status == if direction == :install { Status.installing } else { Status.reverting }
}

pub spec fn Entries.may_reach(self, next: Status) -> Bool {
  match @status {
    :staged => @request is not none and next is :installing | :refused
    :installing => next == :on_trial
    :on_trial => next is :reverting | :confirmed | :stranded
    :reverting => next is :restoring | :reverted
    :restoring => next == :stranded
    else => false
  }
}

pub spec fn Entries.steps(self, direction: Direction) -> [Int] {
  if direction == :install { @install_steps } else { @revert_steps }
}

pub spec fn Entries.with_steps(self, direction: Direction, steps: [Int]) -> Entries {
  match direction {
    :install => Entries { ..self, install_steps: steps }
    :revert => Entries { ..self, revert_steps: steps }
  }
}

// Returns the journal of the latest update, if there's been one.
pub fn Journal.latest(edit device: Device) -> Journal? fails Interrupted {
  claim if device.is_accurate() { old device.is_accurate() }
  claim if device.is_accurate() and succeeds { result == latest_in(device.contents) }

  even = read_record(edit device, 0, generation_at)
  odd = read_record(edit device, 1, generation_at)
  generation = match (even, odd) {
    // Generations wrap around, and these two are always one apart.
    (some(a), some(b)) => if b == a +% 1 { b } else { a }
    else => try (even else odd)
  }

  Journal { generation }
}

// Begins the journal of a download that has `filled` sectors already. It replaces `latest` once
// this has finished.
pub fn Journal.start(edit device: Device, latest: Journal?, filled: SectorCount = 0) -> Journal
    fails Interrupted {
  spec next = successor(latest)

  proved require if device.is_accurate() {
    journals_are_sound(device.contents)
      and latest == latest_in(device.contents)
      and not forges_a_journal(device.debris, device.contents)
  }

  claim changes_only(next.sector(), old device.contents, device.contents)
  claim if succeeds { result == next }

  // Either the latest journal still counts, or a new one with just those sectors in it does.
  claim if device.is_accurate() {
    journals_are_sound(device.contents)
      and ((fails and latest_in(device.contents) == latest)
        or (latest_in(device.contents) == next
          and next.is_fresh(device.contents)
          and next.has_filled(device.contents, filled)))
  }

  journal = Journal { generation: if latest is some(last) { last.generation +% 1 } else { 0 } }
  proof a_blank_sector_has_no_journal()
  proof if device.is_accurate() { starting_a_journal(device.contents) }
  device.erase(journal.sector())

  // The generation comes last, so that the journal never counts without what it takes over.
  if filled > 0 { journal.mark_filled(edit device, filled) }
  spec prepared = device.contents[journal.sector()]
  proof if device.is_accurate() {
    writing_a_generation(prepared, journal.generation, device.debris, is_cut: false)
    writing_a_generation(prepared, journal.generation, device.debris, is_cut: true)
  }

  device.write(journal.sector(), generation_at, record_of(journal.generation))
  prove journal == next
  prove device.contents[journal.sector()]
    == with_record(prepared, generation_at, journal.generation, device.debris, false)
  prove if device.is_accurate() { next.entries(device.contents).generation == next.generation }
  prove if device.is_accurate() { next.is_fresh(device.contents) }
  journal
}

pub fn Journal.sector(self) -> Size { Int(@generation % 2) }

pub fn Journal.write_request(self, edit device: Device, request: Request) fails Interrupted {
  spec was = @entries(old device.contents)

  proved require if device.is_accurate() { @is_fresh(device.contents) }

  claim changes_only(@sector(), old device.contents, device.contents)
  claim if device.is_accurate() { old device.is_accurate() }
  claim if device.is_accurate() {
    @entries(device.contents) == Entries { ..was, request }
      or (fails and @entries(device.contents) == was)
  }

  value = request.pack()

  // A flip leaves at least one of its two places erased.
  proof if device.is_accurate() { a_request_has_room(device.contents[@sector()]) }
  var found = [erased; record_size]
  device.read(@sector(), request_at, edit found)
  offset = if found == [erased; record_size] { request_at } else { spare_request_at }
  proof if device.is_accurate() {
    writing_a_request(device.contents[@sector()], offset, request, value, device.debris)
  }

  device.write(@sector(), offset, record_of(value))
}

// Returns none if no request was written in full, or if it's for larger slots than this layout's.
// It's inline since a frame of its own would take a boot past its limit on stack.
pub inline fn Journal.request(self, edit device: Device, layout: Layout) -> Request?
    fails Interrupted {
  claim if succeeds and result is some(request) { request.fits(layout) }
  claim if device.is_accurate() { old device.is_accurate() }
  claim if device.is_accurate() and succeeds {
    result
      == if @entries(device.contents).request is some(request) and request.fits(layout) {
        some(request)
      } else {
        none
      }
  }

  value = read_record(edit device, @sector(), request_at)
    else read_record(edit device, @sector(), spare_request_at)
    else @mended_request(edit device)
  Request.unpack(try value, layout)
}

// A cut may have left a request with just one whole copy. If its install has begun, it has to
// outlast a flip in that one. Until then, a copy that's one bit short doesn't count. The request's
// other place isn't tried, since it's only used once a bit has flipped already.
fn Journal.mended_request(self, edit device: Device) -> u32? fails Interrupted {
  spec bytes = (old device.contents)[@sector()].bytes

  claim if device.is_accurate() { old device.is_accurate() }
  claim if device.is_accurate() and succeeds { result == mended_request_in(bytes) }

  if not @has_reached(edit device, :installing) { return none }
  read_mended_record(edit device, @sector(), request_at)
}

// Returns the status of an update whose request has been written. That's the first one below that
// the journal shows, so each has to outrank those that lead to it. A mark that was cut may also
// start to count after the machine has gone another way, if a bit flips, so that way outranks it.
pub fn Journal.status(self, edit device: Device) -> Status fails Interrupted {
  claim if device.is_accurate() { old device.is_accurate() }
  claim if device.is_accurate() and succeeds { result == @entries(device.contents).status }

  // This ends a trial or a restore, and nothing follows it.
  if @shows(edit device, :stranded) { return :stranded }

  // A restore may follow a cut mark of `reverted`, and has to finish changing the running slot.
  if @shows(edit device, :restoring) { return :restoring }

  // A revert may follow a cut mark of `confirmed`, and the old firmware is then back.
  if @shows(edit device, :reverted) { return :reverted }

  // A confirmation may follow a cut mark of `reverting`, and a refusal one of `installing`. Nothing
  // has moved by then. No update gets both of these, so their own order doesn't matter.
  if @shows(edit device, :confirmed) { return :confirmed }
  if @shows(edit device, :refused) { return :refused }

  // Each of these comes after the one below it.
  if @shows(edit device, :reverting) { return :reverting }
  if @shows(edit device, :on_trial) { return :on_trial }
  if @shows(edit device, :installing) { return :installing }
  :staged
}

// A status's own mark shows it, unless a swap's steps say otherwise. They're more to be trusted,
// since sectors have moved with them, and a flip may have changed a status mark that was cut.
inline fn Journal.shows(self, edit device: Device, status: Status) -> Bool fails Interrupted {
  require status is not (:idle | :staged)

  is_marked = @has_reached(edit device, status)
  match status {
    :installing => is_marked or @has_begun(edit device, :install)
    :reverting => is_marked or @has_begun(edit device, :revert)

    // A revert may follow a cut confirmation, and has to go on once it has marked a step. Its own
    // mark is read first, to save an ordinary boot from looking at every step.
    :confirmed =>
      is_marked and not (@has_reached(edit device, :reverting) and @has_begun(edit device, :revert))
    else => is_marked
  }
}

fn Journal.has_reached(self, edit device: Device, status: Status) -> Bool fails Interrupted {
  require status is not (:idle | :staged)

  claim if device.is_accurate() { old device.is_accurate() }
  claim if device.is_accurate() and succeeds {
    result == has_mark(device.contents[@sector()].bytes, place_of(status))
  }

  @is_marked(edit device, status_offset(status))
}

// Says whether a swap has marked the first step of any sector. Until then, neither slot changes.
fn Journal.has_begun(self, edit device: Device, direction: Direction) -> Bool fails Interrupted {
  spec bytes = (old device.contents)[@sector()].bytes

  claim if device.is_accurate() { old device.is_accurate() }
  claim if device.is_accurate() and succeeds { result == has_begun(bytes, direction) }

  for index in 0..max_slot_sectors {
    invariant if device.is_accurate() {
      old device.is_accurate()
        and every earlier in 0..index { not has_first_mark(bytes, direction, earlier) }
    }

    is_marked = @is_marked(edit device, step_offset(direction, index, :save))
    if is_marked { return true }
  }

  false
}

pub fn Journal.mark_status(self, edit device: Device, status: Status) fails Interrupted {
  spec was = @entries(old device.contents)

  require status is not (:idle | :staged)
  proved require if device.is_accurate() { was.may_reach(status) and was.is_sturdy }

  claim changes_only(@sector(), old device.contents, device.contents)
  claim if device.is_accurate() { old device.is_accurate() }
  claim if device.is_accurate() {
    @entries(device.contents) == Entries { ..was, status }
      or (fails and @entries(device.contents) == was)
  }

  proof if device.is_accurate() { marking_a_status(device.contents[@sector()], status) }
  @mark(edit device, status_offset(status))
}

pub fn Journal.is_step_done(
  self,
  edit device: Device,
  direction: Direction,
  index: SectorCount,
  step: Step,
) -> Bool fails Interrupted {
  spec steps = @entries(old device.contents).steps(direction)

  require index < max_slot_sectors

  claim if device.is_accurate() { old device.is_accurate() }
  claim if device.is_accurate() and succeeds and steps[index] >= 0 {
    result == (Int(step) < steps[index])
  }

  @is_marked(edit device, step_offset(direction, index, step))
}

pub fn Journal.mark_step(
  self,
  edit device: Device,
  direction: Direction,
  index: SectorCount,
  step: Step,
) fails Interrupted {
  spec was = @entries(old device.contents)

  require index < max_slot_sectors
  proved require if device.is_accurate() {
    was.is_swapping(direction) and was.steps(direction)[index] == Int(step) and was.is_sturdy
  }

  claim changes_only(@sector(), old device.contents, device.contents)
  claim if device.is_accurate() { old device.is_accurate() }
  claim if device.is_accurate() {
    @entries(device.contents)
        == was.with_steps(direction, was.steps(direction).with_item_at(index, Int(step) + 1))
      or (fails and @entries(device.contents) == was)
  }

  proof if device.is_accurate() {
    marking_a_step(device.contents[@sector()], direction, index, step)
  }

  @mark(edit device, step_offset(direction, index, step))
}

// Returns how many of the spare slot's first sectors the download has filled, and not discarded.
pub fn Journal.filled_sectors(self, edit device: Device) -> SectorCount fails Interrupted {
  spec entries = @entries(old device.contents)

  claim if device.is_accurate() { old device.is_accurate() }
  claim if device.is_accurate() and succeeds { result == entries.kept_sectors() }

  if @is_marked(edit device, discarded_at) { return 0 }
  for index in reverse 0..max_slot_sectors {
    invariant if device.is_accurate() {
      old device.is_accurate() and not entries.is_discarded and entries.filled_sectors <= index
    }

    if @is_marked(edit device, filled_offset(index + 1)) { return index + 1 }
  }

  0
}

pub fn Journal.mark_filled(self, edit device: Device, sectors: SectorCount) fails Interrupted {
  spec was = @entries(old device.contents)

  require sectors > 0
  proved require if device.is_accurate() { was.is_sturdy and was.filled_sectors < sectors }

  claim changes_only(@sector(), old device.contents, device.contents)
  claim if device.is_accurate() {
    old device.is_accurate() and @adds_only_progress(old device.contents, device.contents)
  }

  claim if device.is_accurate() {
    @entries(device.contents) == Entries { ..was, filled_sectors: sectors }
      or (fails and @entries(device.contents) == was)
  }

  proof if device.is_accurate() { marking_a_filled_sector(device.contents[@sector()], sectors) }
  @mark(edit device, filled_offset(sectors))
}

pub fn Journal.mark_discarded(self, edit device: Device) fails Interrupted {
  spec was = @entries(old device.contents)

  proved require if device.is_accurate() { was.is_sturdy and not was.is_discarded }

  claim changes_only(@sector(), old device.contents, device.contents)
  claim if device.is_accurate() {
    old device.is_accurate() and @adds_only_progress(old device.contents, device.contents)
  }

  claim if device.is_accurate() {
    @entries(device.contents) == Entries { ..was, is_discarded: true }
      or (fails and @entries(device.contents) == was)
  }

  proof if device.is_accurate() { marking_a_discard(device.contents[@sector()]) }
  @mark(edit device, discarded_at)
}

fn Journal.is_marked(self, edit device: Device, offset: Size) -> Bool fails Interrupted {
  require offset + mark_size <= flash.sector_size

  claim if device.is_accurate() { old device.is_accurate() }
  claim if device.is_accurate() and succeeds {
    result == has_mark(device.contents[@sector()].bytes, offset)
  }

  var mark = [erased; mark_size]
  device.read(@sector(), offset, edit mark)
  (~mark[0]).count_ones() + (~mark[1]).count_ones() >= 2
}

fn Journal.mark(self, edit device: Device, offset: Size) fails Interrupted {
  spec was = (old device.contents)[@sector()]

  require offset + mark_size <= flash.sector_size
  proved require if device.is_accurate() {
    not was.is_half_erased and is_sturdy_mark(was, offset) and not has_mark(was.bytes, offset)
  }

  claim changes_only(@sector(), old device.contents, device.contents)
  claim if device.is_accurate() {
    old device.is_accurate() and is_marking(was, device.contents[@sector()], offset)
  }

  claim if device.is_accurate() and succeeds { has_mark(device.contents[@sector()].bytes, offset) }

  // A flip or an earlier cut may have cleared one bit, and that byte can't be written again.
  var mark = [erased; mark_size]
  device.read(@sector(), offset, edit mark)
  from = if mark[0] == erased { 0 } else { 1 }
  to = if mark[1] == erased { 2 } else { 1 }
  zeros = [u8(0); mark_size]
  proof if device.is_accurate() {
    writing_a_mark(was, offset, from, zeros[from..to], is_cut: false)
    writing_a_mark(was, offset, from, torn(zeros[from..to], device.debris), is_cut: true)
  }

  device.write(@sector(), offset + from, zeros[from..to])
}

fn status_offset(status: Status) -> Size {
  require status is not (:idle | :staged)

  claim result == place_of(status)

  milestones_at + mark_size * (milestones.find(status) else never)
}

fn step_offset(direction: Direction, index: SectorCount, step: Step) -> Size {
  steps_at + mark_size * (Int(direction) * steps_per_swap + Step.all.size * index + Int(step))
}

fn filled_offset(sectors: SectorCount) -> Size { filled_at + mark_size * (sectors - 1) }
