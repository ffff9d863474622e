// A week in the life of an espresso machine whose owner keeps pulling the plug.
//
// Its firmware is a recipe, padded to a realistic size. A real machine would jump to the running
// slot where this one reads the recipe from it.

import fwswap { Boot, Download }
import random
import fwswap/flash { Flash, Interrupted, Layout }
import fwswap/image
import fwswap/simulator { Chip, Cut }

const layout = Layout { slot_sectors: 96 }

fn firmware(version: u32, recipe: Str) -> List<u8> {
  var rng = random.new(version)
  image.pack(version, concat(["{recipe}\n", rng.bytes(300_000)]))
}

// Switches the machine on. The power stays on until `cut`, if there is one.
fn switch_on(edit chip: Chip, cut: Cut? = none) {
  chip.plug_in(cut)
  erases = chip.erases()
  started = with Flash = edit chip { fwswap.boot(layout) } catch Interrupted(_) {
    chip.plug_in()
    status = with Flash = edit chip { fwswap.status(layout) }
    Console.print("  Unplugged while {status}, after {chip.erases() - erases} erases.")
    return
  }

  Console.print("  Booted v{started.image.version} ({started.status}).")
  run_firmware(edit chip, started)
}

// The firmware confirms itself once it has made a drinkable cup.
fn run_firmware(edit chip: Chip, started: Boot) {
  (recipe, _) = chip.slot(:running)[image.header_size..started.image.size].cut('\n')
  if recipe.contains("cold") {
    Console.print("  It pours {recipe.utf8_lossy()}, and fails its self-test.")
    return
  }

  Console.print("  It pours {recipe.utf8_lossy()}.")
  with Flash = edit chip { fwswap.confirm(layout) }
}

fn download(edit chip: Chip, bytes: [u8]) {
  staged = with Flash = edit chip { fwswap.stage(layout, bytes) } catch e {
    Console.print("  The download is refused: {e}.")
    return
  }

  Console.print("  Downloaded v{staged.version}, {staged.size.with_commas()} bytes.")
}

// Fetches whatever the machine doesn't have yet, in packets. It's the same for a first try.
fn fetch(edit chip: Chip, bytes: [u8], cut: Cut? = none) {
  chip.plug_in(cut)
  staged = with Flash = edit chip {
    var (resumed, from) = Download.resume(layout, bytes[..image.header_size])
    Console.print("  Downloading from byte {from.with_commas()}.")
    for packet in bytes[from..].chunks(1460) { resumed.write(packet) }
    resumed.finish()
  } catch Interrupted(_) {
    chip.plug_in()
    saved = with Flash = edit chip { fwswap.progress(layout)?.saved else 0 }
    Console.print("  Unplugged with {saved.with_commas()} bytes saved.")
    return
  }

  Console.print("  Downloaded v{staged.version}, {staged.size.with_commas()} bytes.")
}

fn main() {
  var chip = Chip(layout, firmware(1, "an espresso at 90 °C"))
  Console.print("Monday: out of the box.")
  switch_on(edit chip)

  Console.print("Tuesday: an update, and somebody needs the socket for the toaster. Twice.")
  download(edit chip, firmware(2, "a ristretto at 93 °C"))
  switch_on(edit chip, Cut { after: 301, tear: :noise })
  switch_on(edit chip, Cut { after: 101, tear: :head })
  switch_on(edit chip)

  Console.print("Wednesday: one bit of the next update flips on the way.")
  var garbled = firmware(3, "a lungo at 92 °C")
  garbled[150_000] ^= 1
  download(edit chip, garbled)
  switch_on(edit chip)

  Console.print("Thursday: an update with a bug.")
  download(edit chip, firmware(4, "cold brown water"))
  switch_on(edit chip)

  Console.print("Friday: off and on again, and then the toaster is back.")
  switch_on(edit chip, Cut { after: 400, tear: :bits })
  switch_on(edit chip)

  Console.print("Saturday: the bug is fixed, but the plug is pulled with 95% of it downloaded.")
  fixed = firmware(5, "a lungo at 92 °C")
  fetch(edit chip, fixed, Cut { after: 408, tear: :head })
  switch_on(edit chip)
  fetch(edit chip, fixed)
  switch_on(edit chip)
}
