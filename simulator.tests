import sim
import tasks

const small = Layout { slot_sectors: 2 }

test "a write reads back, and an erase clears just its own sector" {
  var chip = Chip(small), out = [u8(0); 4]
  with Flash = edit chip {
    Flash.write(1, sector_size - 2, [1, 2])
    Flash.write(2, 0, [3])
    Flash.erase(2)
    Flash.read(1, sector_size - 4, edit out)
  }

  expect out == [0xff, 0xff, 1, 2]
  expect chip.sector(2).all(byte => byte == 0xff)
  expect chip.operations == 3 and chip.erases() == 1 and chip.erases_of(2) == 1
}

test "a new chip has its image in the running slot" {
  chip = Chip(small, "abc")
  expect chip.slot(:running).starts_with("abc") and chip.sector(3).starts_with("abc")
  expect chip.slot(:spare) == List.filled(2 * sector_size, erased)
}

test "nothing works between a cut and plugging in again" {
  var chip = Chip(small), out = [u8(0); 3]
  chip.plug_in(Cut { after: 1, tear: :nothing })
  with Flash = edit chip {
    Flash.write(0, 0, [1])
    expect Flash.write(0, 1, [2]) fails Interrupted {}
    expect Flash.write(0, 2, [3]) fails Interrupted {}
    expect Flash.erase(0) fails Interrupted {}
    expect Flash.read(0, 0, edit out) fails Interrupted {}
  }

  expect chip.torn_write == Span { sector: 0, offset: 1, size: 1 }
  chip.plug_in()
  expect chip.torn_write is none
  with Flash = edit chip { Flash.read(0, 0, edit out) }
  expect out == [1, 0xff, 0xff]
}

test "a torn write clears only bits that the whole write would" (how: Tear, seed: u64) {
  var chip = Chip(small)
  chip.plug_in(Cut { after: 0, tear: how, seed })
  with Flash = edit chip {
    expect Flash.write(0, 0, [u8(0x0f); 64]) fails Interrupted {}
  }

  expect chip.sector(0)[..64].all(byte => (byte & 0x0f) == 0x0f)
  expect is_erased(chip.sector(0)[64..])
}

test "each kind of torn erase leaves what it says" {
  how = each(Tear.all)
  var chip = Chip(small, [u8(0x0f); sector_size])
  chip.plug_in(Cut { after: 0, tear: how, seed: 1 })
  with Flash = edit chip { expect Flash.erase(3) fails Interrupted {} }

  left = chip.sector(3)
  runs = left.chunks_by(byte => byte).map(run => run[0])
  match how {
    :nothing => expect runs == [0x0f]
    :head => expect runs == [0xff, 0x0f]
    :tail => expect runs == [0x0f, 0xff]
    :bits => expect Set.of(runs).size == 16 and runs.all(byte => (byte & 0x0f) == 0x0f)
    :noise => expect Set.of(runs).size == 256
    :everything => expect runs == [0xff]
  }
}

fn write_panics(chip: Chip, sector: Size, offset: Size) -> Bool {
  sim.allow_panics(1)
  tasks.isolated(() => {
    var victim = copy chip
    with Flash = edit victim { Flash.write(sector, offset, [0]) }
    false
  }) catch tasks.StopReport(_) {
    true
  }
}

test "writing over data panics" {
  chip = Chip(small, "abc")
  expect write_panics(chip, 3, 2) and not write_panics(chip, 3, 3)
}

test "writing to a half-erased sector panics, even if it looks blank" {
  var chip = Chip(small)
  chip.plug_in(Cut { after: 0, tear: :everything })
  with Flash = edit chip { expect Flash.erase(0) fails Interrupted {} }
  chip.plug_in()
  expect write_panics(chip, 0, 0)

  with Flash = edit chip { Flash.erase(0) }
  expect not write_panics(chip, 0, 0)
}
