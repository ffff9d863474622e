// Cuts the power in downloads that are then resumed.

import random
import ../flash { Flash, Interrupted, Layout, sector_size }
import ../fwswap { Download, boot, progress, stage, status }
import ../image
import ../simulator { Chip, Cut, Tear }
import ./cuts { every_cut }
import ./helpers { booted, chip_after, layout, plain_firmware, saved, send_the_rest }

// Boots, and returns how much is saved, or none if that boot gave v2 its trial.
fn saved_after_boot(edit chip: Chip) -> Size? {
  erases = chip.erases()
  with Flash = edit chip {
    if status(layout) == :idle {
      expect booted() == (1, :idle)
      return saved()
    }

    // An unbroken download takes four erases, and each of two cuts may add two.
    expect erases <= 8 and booted() == (2, :on_trial)
    none
  }
}

test "a download survives a cut, and another once it's resumed" {
  update = plain_firmware(2)
  var firsts = every_cut(Chip(layout, plain_firmware(1)), each(Tear.all), (edit chip) => {
    _ = with Flash = edit chip { stage(layout, update) }
  })

  second_tear = each(Tear.all)
  for edit first in firsts {
    once = saved_after_boot(edit first.chip) else continue
    var seconds = every_cut(first.chip, second_tear, (edit chip) => {
      from = with Flash = edit chip { send_the_rest(update) }
      expect from == once
    })

    for edit second in seconds {
      twice = saved_after_boot(edit second.chip) else continue
      expect twice >= once
      with Flash = edit second.chip { expect send_the_rest(update) == twice }
      expect saved_after_boot(edit second.chip) is none
        and second.chip.slot(:running).starts_with(update)
    }
  }
}

test "a cut while resuming another image never lends it what was saved" {
  var cuts = every_cut(chip_after(:unfinished), each(Tear.all), (edit chip) => {
    _ = with Flash = edit chip { send_the_rest(plain_firmware(3)) }
  })

  for edit cut in cuts {
    if (with Flash = edit cut.chip { progress(layout) }) is some(found) {
      expect cut.chip.slot(:spare).starts_with(plain_firmware(u8(found.version))[..found.saved])
    }

    with Flash = edit cut.chip {
      _ = send_the_rest(plain_firmware(2))
      expect booted() == (2, :on_trial)
    }
  }
}

test "a machine whose power never lasts a whole download can be updated" {
  large = Layout { slot_sectors: 96 }
  var chip = Chip(large, plain_firmware(1)), rng = random.new(2), earlier = 0, tries = 0
  (update, tear) = (image.pack(2, rng.bytes(300_000)), each(Tear.all))
  while (with Flash = edit chip { boot(large) }).status == :idle {
    now = with Flash = edit chip { progress(large)?.saved else 0 }
    expect tries == 0 or now > earlier
    (earlier, tries) = (now, tries + 1)

    // The power lasts for five or six of the image's 74 sectors.
    chip.plug_in(Cut { after: 20, tear, seed: u64(tries) })
    _ = with Flash = edit chip {
      var (download, from) = Download.resume(large, update)
      for chunk in update[from..].chunks(sector_size) { download.write(chunk) }
      download.finish()
    } catch Interrupted(_) {}

    chip.plug_in()
    expect chip.erases() <= 75 + 2 * (tries - 1)  // An unbroken download takes 75.
  }

  expect (with Flash = edit chip { status(large) }) == :on_trial
  expect chip.slot(:running).starts_with(update) and tries > 10
}
