// Cuts the power in every operation of a clearing, in every way that the chip can tear one.

import ../flash { Flash, Interrupted, scratch_sector }
import ../fwswap { Download, DownloadError, clear_spare, progress, stage, status }
import ../simulator { Chip, Cut, Tear }
import ./cuts { every_cut, one_or_two_cuts }
import ./helpers { Past, booted, chip_after, cleared, layout, plain_firmware, send_the_rest }

// Clearing is refused during a trial.
const clearable: List<Past> = [:unfinished, :staged, :confirmed, :reverted]

fn clear(edit chip: Chip) { _ = cleared(edit chip) }

test "a confirmed update outlasts a cut clearing, which can then be finished" {
  var cuts = every_cut(chip_after(:confirmed), each(Tear.all), clear)
  expect cuts.size == 6  // Two are in the journal, one in the scratch, and three in the spare slot.
  for edit cut in cuts {
    with Flash = edit cut.chip { expect booted() is (2, :confirmed | :idle) }
    clear(edit cut.chip)
    with Flash = edit cut.chip {
      _ = stage(layout, plain_firmware(3))
      expect booted() == (3, :on_trial)
    }
  }
}

test "nothing is erased until the journal has given it up, however often the power fails" {
  var start = chip_after(each(clearable))
  was = with Flash = edit start { (status(layout), progress(layout)) }
  var cuts = one_or_two_cuts(start, each(Tear.all), clear)
  for edit cut in cuts {
    now = with Flash = edit cut.chip { (status(layout), progress(layout)) }
    is_whole = cut.chip.slot(:spare) == start.slot(:spare)
      and cut.chip.sector(scratch_sector) == start.sector(scratch_sector)
    expect now == (:idle, none) or (now == was and is_whole)
    expect cut.chip.slot(:running) == start.slot(:running)
    clear(edit cut.chip)
  }
}

// A cut erase can leave a sector that looks blank, and the chip panics if that's written to.
test "updates work after a cut clearing, whether or not it's called again" {
  past = each(clearable)
  is_finished = each(false, true)
  (running, update) = if past == :confirmed { (u32(2), u8(1)) } else { (u32(1), u8(2)) }
  var cuts = every_cut(chip_after(past), each(Tear.all), clear)
  for edit cut in cuts {
    if is_finished { clear(edit cut.chip) }
    with Flash = edit cut.chip {
      from = send_the_rest(plain_firmware(update))
      expect from == 0 or (from == 8192 and past == :unfinished and not is_finished)
      expect booted() == (u32(update), :on_trial)
      expect booted() == (running, :reverted)
    }
  }
}

test "a download that's open during a cut clearing is either untouched or abandoned" {
  update = plain_firmware(2)
  var chip = Chip(layout, plain_firmware(1))
  var download = with Flash = edit chip { Download.begin(layout) }
  with Flash = edit chip { download.write(update[..9000]) }

  // Clearing erases a journal and writes to it, and then erases the download's three sectors.
  chip.plug_in(Cut { after: each(0..2 + 3), tear: each(Tear.all) })
  with Flash = edit chip { expect clear_spare(layout) fails Interrupted {} }

  chip.plug_in()
  with Flash = edit chip {
    if progress(layout) is none {
      expect download.write(update[9000..]) fails DownloadError.abandoned
    } else {
      download.write(update[9000..])
      expect download.finish() succeeds and booted() == (2, :on_trial)
    }
  }
}
