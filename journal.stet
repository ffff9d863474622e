// The record of an update's progress, which survives a power cut at any point.
//
// Each update gets one journal sector, which is erased once and then only added to.
//
//     0   a record of the update's generation, written when its download begins
//     16  a record of how many sectors each image takes, written when the download is complete
//     32  a mark for each status that the update has reached
//     64  a mark for each finished step of the install, and then the same for the revert
//
// A mark is one byte, and it's only written once what it says is true. So a torn mark is as good as
// a whole one, and any cleared bit counts.
//
// Updates take turns with two sectors, since a cut erase could wipe some marks and leave others.
// With two, the one being erased is already out of date, and nothing reads its marks.

import ./checksum { crc64 }
import ./flash { Flash, Interrupted, Layout, SectorCount, erased, max_slot_sectors }

const record_size = 16
const generation_at = 0
const request_at = 16
const milestones_at = 32
const steps_at = 64

// How far the latest update has got.
pub type Status =
  | idle    // There's been no update, or the latest download wasn't completed.
  | staged  // The next boot will check it and install it.
  | installing
  | on_trial  // It has had its one boot, and the next will revert it unless it's confirmed.
  | reverting
  | refused  // It was damaged when boot checked it, and nothing moved.
  | confirmed
  | reverted
  | stranded  // It wasn't confirmed, but it stays, as there was no old firmware to go back to.

// The statuses that have marks. An update reaches its own in this order, so the last mark wins.
const milestones: [Status; 7] = [
  :installing,
  :on_trial,
  :reverting,
  :refused,
  :confirmed,
  :reverted,
  :stranded,
]

// How many sectors each image takes. There are no old ones if the running slot had no firmware.
pub data Request { new_sectors: SectorCount, old_sectors: SectorCount }

pub fn Request.fits(self, layout: Layout) -> Bool {
  @new_sectors <= layout.slot_sectors and @old_sectors <= layout.slot_sectors
}

pub type Direction = install | revert

// The steps that exchange one sector, in order.
pub type Step = save | load | store

pub data Journal { generation: u32 }

// Returns the journal of the latest update, if there's been one.
pub fn Journal.latest() -> Journal? fails Interrupted {
  even = read_record(0, generation_at)
  odd = read_record(1, generation_at)
  generation = match (even, odd) {
    // Generations wrap around, and these two are always one apart.
    (some(a), some(b)) => if b == a +% 1 { b } else { a }
    else => try (even else odd)
  }

  Journal { generation }
}

// Begins the journal of a new update, which replaces `latest` once this has finished.
pub fn Journal.start(latest: Journal?) -> Journal fails Interrupted {
  journal = Journal { generation: if latest is some(last) { last.generation +% 1 } else { 0 } }
  Flash.erase(journal.sector())
  Flash.write(journal.sector(), generation_at, seal(journal.generation))
  journal
}

pub fn Journal.sector(self) -> Size { Int(@generation % 2) }

pub fn Journal.write_request(self, request: Request) fails Interrupted {
  value = u32(request.new_sectors + (request.old_sectors << 16))
  Flash.write(@sector(), request_at, seal(value))
}

// Returns none if no request was written in full, or if it's for larger slots than this layout's.
pub fn Journal.request(self, layout: Layout) -> Request? fails Interrupted {
  claim if succeeds and result is some(request) { request.fits(layout) }

  value = Int(try read_record(@sector(), request_at))
  (new_sectors, old_sectors) = (value & 0xffff, value >> 16)
  if max(new_sectors, old_sectors) > layout.slot_sectors { return none }
  Request { new_sectors, old_sectors }
}

// Returns the status of an update whose request has been written.
pub fn Journal.status(self) -> Status fails Interrupted {
  var marks = [erased; 7], status = Status.staged
  Flash.read(@sector(), milestones_at, edit marks)
  for at, mark in marks {
    if mark != erased { status = milestones[at] }
  }

  status
}

pub fn Journal.mark_status(self, status: Status) fails Interrupted {
  require status is not (:idle | :staged)

  for at, milestone in milestones {
    if milestone == status { @mark(milestones_at + at) }
  }
}

pub fn Journal.is_step_done(self, direction: Direction, index: SectorCount, step: Step) -> Bool
    fails Interrupted {
  require index < max_slot_sectors

  var mark = [erased]
  Flash.read(@sector(), step_offset(direction, index, step), edit mark)
  mark[0] != erased
}

pub fn Journal.mark_step(self, direction: Direction, index: SectorCount, step: Step)
    fails Interrupted {
  require index < max_slot_sectors

  @mark(step_offset(direction, index, step))
}

fn Journal.mark(self, offset: Size) fails Interrupted {
  require offset < flash.sector_size

  Flash.write(@sector(), offset, [u8(0)])
}

fn step_offset(direction: Direction, index: SectorCount, step: Step) -> Size {
  steps_at + 3 * (Int(direction) * max_slot_sectors + index) + Int(step)
}

// A record is a value, its complement and their checksum. A cut write or erase usually leaves ones
// where there should be zeros, which the complement always shows. The checksum catches noise.
fn seal(value: u32) -> [u8; record_size] {
  var record = [u8(0); record_size]
  record.store_le32(0, value)
  record.store_le32(4, ~value)
  checksum = crc64(0, record[..8])
  record.store_le64(8, checksum)
  record
}

fn unseal(record: [u8; record_size]) -> u32? {
  value = record.load_le32(0)
  if record == seal(value) { value } else { none }
}

// A record that has only gained ones, or never got all its zeros, can't pass for another value.
pub proof fn a_torn_record_never_misleads(value: u32, torn: [u8; record_size]) {
  require (torn.load_le32(0) & value) == value
  require (torn.load_le32(4) & ~value) == ~value

  claim unseal(torn) is none or unseal(torn) == value
}

pub proof fn a_whole_record_reads_back(value: u32) { claim unseal(seal(value)) == value }

fn read_record(sector: Size, offset: Size) -> u32? fails Interrupted {
  require offset + record_size <= flash.sector_size

  var record = [erased; record_size]
  Flash.read(sector, offset, edit record)
  unseal(record)
}
