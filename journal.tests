import ./flash { Flash }
import ./record { seal_size }
import ./simulator { Chip, Cut, Tear }

const small = Layout { slot_sectors: 4 }

// This is how the chip stores a request for 3 new sectors and 4 old ones.
const packed_request: u32 = 0x4_0003

// One of the two copies in a record.
fn seal(value: u32) -> List<u8> { copy record_of(value)[..seal_size] }

fn start_next() -> Journal {
  var device = Device.unknown()
  latest = Journal.latest(edit device)
  Journal.start(edit device, latest)
}

test "a blank chip has no journal, and then the two sectors take turns" with Flash = Chip(small) {
  var device = Device.unknown()
  expect Journal.latest(edit device) is none
  for generation in 0..5 {
    journal = start_next()
    expect journal == Journal { generation: u32(generation) }
      and Journal.latest(edit device) == journal
  }

  expect Flash.erases_of(0) == 3 and Flash.erases_of(1) == 2
}

test "generations wrap around" with Flash = Chip(small) {
  var device = Device.unknown()
  _ = Journal.start(edit device, Journal { generation: 0xffff_fffe })
  expect start_next().generation == 0 and Journal.latest(edit device)?.generation == 0
}

test "a request reads back, unless it doesn't fit the layout" with Flash = Chip(small) {
  var device = Device.unknown()
  journal = start_next()
  expect journal.request(edit device, small) is none

  journal.write_request(edit device, Request { new_sectors: 3, old_sectors: 4 })
  expect journal.request(edit device, small) == Request { new_sectors: 3, old_sectors: 4 }
  expect journal.request(edit device, Layout { slot_sectors: 3 }) is none
}

test "a request reads back, whichever byte has a flip before or after it's written"
    with Flash = Chip(small) {
  var device = Device.unknown()
  journal = start_next()
  (at, is_flip_first) = (each(0..milestones_at), each(true, false))
  if is_flip_first { Flash.damage(0, at) }
  expect journal.request(edit device, small) is none

  journal.write_request(edit device, Request { new_sectors: 3, old_sectors: 4 })
  if not is_flip_first { Flash.damage(0, at) }
  expect journal.request(edit device, small) == Request { new_sectors: 3, old_sectors: 4 }
  expect Journal.latest(edit device) == journal
}

test "once an install has begun, a request with one whole copy outlasts any flip"
    with Flash = Chip(small) {
  var device = Device.unknown()
  journal = start_next()
  Flash.write(0, request_at + each(0, seal_size), seal(packed_request))
  bit = each(0..8 * record_size)
  journal.mark_status(edit device, :installing)
  Flash.damage(0, request_at + bit / 8, u8(1 << (bit % 8)))
  expect journal.request(edit device, small) == Request { new_sectors: 3, old_sectors: 4 }
}

test "until then, a copy that's one bit short isn't a request" with Flash = Chip(small) {
  var device = Device.unknown()
  journal = start_next()
  Flash.write(0, request_at, seal(packed_request))
  Flash.damage(0, request_at, 0x80)
  expect journal.request(edit device, small) is none
}

// A cut only leaves ones, so it takes a wrong bit to clear one that's in the request's seal. Each
// bit in which two values differ needs one, so only values that differ in one bit have to be tried.
test "no cut and flip can make a request's seal pass for another, whole or mended" {
  for new_sectors in 0..=max_slot_sectors {
    for old_sectors in 0..=max_slot_sectors {
      value = Request { new_sectors, old_sectors }.pack()
      checksum = seal(value).load_le64(8)
      expect every bit in 0..32 { (checksum & ~seal(value ^ u32(1 << bit)).load_le64(8)) != 0 }
    }
  }
}

test "with no cut or flip, each mark takes an update to its next status" with Flash = Chip(small) {
  var device = Device.unknown()
  paths: List<List<Status>> = [
    [:refused],
    [:installing, :on_trial, :confirmed],
    [:installing, :on_trial, :stranded],
    [:installing, :on_trial, :reverting, :reverted],
    [:installing, :on_trial, :reverting, :restoring, :stranded],
  ]

  for path in paths {
    journal = start_next()
    expect journal.status(edit device) == :staged
    for status in path {
      journal.mark_status(edit device, status)
      expect journal.status(edit device) == status
    }
  }
}

test "a cut mark that a flip completes doesn't outrank the way that the machine went instead"
    with Flash = Chip(small) {
  var device = Device.unknown()
  journal = start_next()
  (completed, instead) = each(
    (Status.reverted, Status.restoring),
    (Status.confirmed, Status.reverted),
    (Status.reverting, Status.confirmed),
    (Status.installing, Status.refused),
  )

  journal.mark_status(edit device, instead)
  journal.mark_status(edit device, completed)
  expect journal.status(edit device) == instead
}

test "every step of the largest slot has a mark of its own" with Flash = Chip(small) {
  var device = Device.unknown()
  journal = start_next()
  for direction in Direction.all {
    for index in 0..max_slot_sectors {
      for step in Step.all {
        expect not journal.is_step_done(edit device, direction, index, step)
        journal.mark_step(edit device, direction, index, step)
        expect journal.is_step_done(edit device, direction, index, step)
      }
    }
  }

  expect Flash.sector(0)[request_at..steps_at].all(byte => byte == erased)
  expect Journal.latest(edit device) == journal and journal.filled_sectors(edit device) == 0
}

test "a step of any sector shows that its swap has begun" with Flash = Chip(small) {
  var device = Device.unknown()
  journal = start_next()
  index = each(0, 1, max_slot_sectors - 1)
  journal.mark_step(edit device, :install, index, :save)
  expect journal.status(edit device) == :installing

  journal.mark_status(edit device, :on_trial)
  expect journal.status(edit device) == :on_trial
  journal.mark_step(edit device, :revert, index, :save)
  expect journal.status(edit device) == :reverting
}

test "a confirmation stands until a revert has marked a step" with Flash = Chip(small) {
  var device = Device.unknown()
  journal = start_next()
  for status in [Status.installing, :on_trial, :confirmed, :reverting] {
    journal.mark_status(edit device, status)
  }

  expect journal.status(edit device) == :confirmed
  journal.mark_step(edit device, :revert, 0, :save)
  expect journal.status(edit device) == :reverting
}

test "every sector of the largest slot can be marked as filled" with Flash = Chip(small) {
  var device = Device.unknown()
  journal = start_next()
  for sectors in 1..=max_slot_sectors {
    expect journal.filled_sectors(edit device) == sectors - 1
    journal.mark_filled(edit device, sectors)
  }

  expect journal.filled_sectors(edit device) == max_slot_sectors
  expect start_next().filled_sectors(edit device) == 0
}

test "one zero isn't a mark, and the mark is written around it" with Flash = Chip(small) {
  var device = Device.unknown()
  journal = start_next()
  Flash.damage(0, milestones_at + each(0, 1), u8(1 << each(0..8)))
  expect journal.status(edit device) == :staged
  journal.mark_status(edit device, :installing)
  expect journal.status(edit device) == :installing
}

test "two zeros are a mark, as two cuts may leave" with Flash = Chip(small) {
  var device = Device.unknown()
  journal = start_next()
  Flash.damage(0, milestones_at, 0x80)
  Flash.damage(0, milestones_at + each(0, 1))
  expect journal.status(edit device) == :installing
}

test "a cut never brings an older journal back" (after: Bool, tear: Tear, seed: u64) {
  var chip = Chip(small), device = Device.unknown()
  with Flash = edit chip {
    start_next().mark_status(edit device, :on_trial)
    start_next().mark_status(edit device, :confirmed)
  }

  chip.plug_in(Cut { after: Int(after), tear, seed })
  with Flash = edit chip { expect start_next() fails Interrupted {} }
  chip.plug_in()
  with Flash = edit chip {
    latest = try Journal.latest(edit device)
    expect (latest.generation, latest.status(edit device)) is (1, :confirmed) | (2, :staged)
  }
}
