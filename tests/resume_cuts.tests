// Cuts the power in downloads that are then resumed.

import random
import ../flash { Flash, Interrupted, Layout, sector_size }
import ../fwswap { Download, DownloadError, boot, progress, stage, status }
import ../image { Damage }
import ../simulator { Chip, Cut, Tear }
import ./helpers { booted, drop_after, layout, plain_firmware, saved, send_the_rest }

// Returns the chips that are left by a cut in each operation of `work`.
fn every_cut(
  start: Chip,
  tear: Tear,
  work: fn(edit Chip) fails Damage | DownloadError | Interrupted,
) -> List<Chip> {
  var whole = copy start
  work(edit whole)
  List.filled_by(whole.operations - start.operations, after => {
    var chip = copy start
    chip.plug_in(Cut { after, tear, seed: u64(start.operations + after) })
    expect work(edit chip) fails Interrupted {}
    chip.plug_in()
    chip
  })
}

// Boots, and returns how much is saved, or none if that boot gave v2 its trial.
fn saved_after_boot(edit chip: Chip) -> Size? {
  erases = chip.erases()
  with Flash = edit chip {
    if status(layout) == :idle {
      expect booted() == (1, :idle)
      return saved()
    }

    expect erases <= 8 and booted() == (2, :on_trial)
    none
  }
}

test "a download survives a cut, and another once it's resumed" {
  update = plain_firmware(2)
  var firsts = every_cut(Chip(layout, plain_firmware(1)), each(Tear.all), (edit chip) => {
    _ = with Flash = edit chip { stage(layout, update) }
  })

  second_tear = each(Tear.all)
  for edit first in firsts {
    once = saved_after_boot(edit first) else continue
    var seconds = every_cut(first, second_tear, (edit chip) => {
      from = with Flash = edit chip { send_the_rest(update) }
      expect from == once
    })

    for edit second in seconds {
      twice = saved_after_boot(edit second) else continue
      expect twice >= once
      with Flash = edit second { expect send_the_rest(update) == twice }
      expect saved_after_boot(edit second) is none and second.slot(:running).starts_with(update)
    }
  }
}

test "a cut while resuming another image never lends it what was saved" {
  var start = Chip(layout, plain_firmware(1))
  with Flash = edit start { drop_after(plain_firmware(2)[..9000]) }
  var cuts = every_cut(start, each(Tear.all), (edit chip) => {
    _ = with Flash = edit chip { send_the_rest(plain_firmware(3)) }
  })

  for edit chip in cuts {
    if (with Flash = edit chip { progress(layout) }) is some(found) {
      expect chip.slot(:spare).starts_with(plain_firmware(u8(found.version))[..found.saved])
    }

    with Flash = edit chip {
      _ = send_the_rest(plain_firmware(2))
      expect booted() == (2, :on_trial)
    }
  }
}

test "a machine whose power never lasts a whole download can be updated" {
  large = Layout { slot_sectors: 96 }
  var chip = Chip(large, plain_firmware(1)), rng = random.new(2), earlier = 0, tries = 0
  (update, tear) = (image.pack(2, rng.bytes(300_000)), each(Tear.all))
  while (with Flash = edit chip { boot(large) }).status == :idle {
    now = with Flash = edit chip { progress(large)?.saved else 0 }
    expect tries == 0 or now > earlier
    (earlier, tries) = (now, tries + 1)

    chip.plug_in(Cut { after: 20, tear, seed: u64(tries) })
    _ = with Flash = edit chip {
      var (download, from) = Download.resume(large, update)
      for chunk in update[from..].chunks(sector_size) { download.write(chunk) }
      download.finish()
    } catch Interrupted(_) {}

    chip.plug_in()
    expect chip.erases() <= 75 + 2 * (tries - 1)
  }

  expect (with Flash = edit chip { status(large) }) == :on_trial
  expect chip.slot(:running).starts_with(update) and tries > 10
}
