import ./simulator { Chip, Cut, Tear }

const small = Layout { slot_sectors: 4 }

fn start_next() -> Journal { Journal.start(Journal.latest()) }

test "a blank chip has no journal, and then the two sectors take turns" with Flash = Chip(small) {
  expect Journal.latest() is none
  for generation in 0..5 {
    journal = start_next()
    expect journal == Journal { generation: u32(generation) } and Journal.latest() == journal
  }

  expect Flash.erases_of(0) == 3 and Flash.erases_of(1) == 2
}

test "generations wrap around" with Flash = Chip(small) {
  _ = Journal.start(Journal { generation: 0xffff_fffe })
  expect start_next().generation == 0 and Journal.latest()?.generation == 0
}

test "a request reads back, unless it doesn't fit the layout" with Flash = Chip(small) {
  journal = start_next()
  expect journal.request(small) is none

  journal.write_request(Request { new_sectors: 3, old_sectors: 4 })
  expect journal.request(small) == Request { new_sectors: 3, old_sectors: 4 }
  expect journal.request(Layout { slot_sectors: 3 }) is none
}

test "the status is the last one that was marked" with Flash = Chip(small) {
  paths: List<List<Status>> = [
    [:refused],
    [:installing, :on_trial, :confirmed],
    [:installing, :on_trial, :stranded],
    [:installing, :on_trial, :reverting, :reverted],
  ]

  for path in paths {
    journal = start_next()
    expect journal.status() == :staged
    for status in path {
      journal.mark_status(status)
      expect journal.status() == status
    }
  }
}

test "every step of the largest slot has a mark of its own" with Flash = Chip(small) {
  journal = start_next()
  for direction in Direction.all {
    for index in 0..max_slot_sectors {
      for step in Step.all {
        expect not journal.is_step_done(direction, index, step)
        journal.mark_step(direction, index, step)
        expect journal.is_step_done(direction, index, step)
      }
    }
  }

  expect journal.status() == :staged and Journal.latest() == journal
}

test "a cut never brings an older journal back" (after: Bool, tear: Tear, seed: u64) {
  var chip = Chip(small)
  with Flash = edit chip {
    start_next().mark_status(:on_trial)
    start_next().mark_status(:confirmed)
  }

  chip.plug_in(Cut { after: Int(after), tear, seed })
  with Flash = edit chip { expect start_next() fails Interrupted {} }
  chip.plug_in()
  with Flash = edit chip {
    latest = try Journal.latest()
    expect (latest.generation, latest.status()) is (1, :confirmed) | (2, :staged)
  }
}

expect unseal([erased; record_size]) is none and unseal([u8(0); record_size]) is none
