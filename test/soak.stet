// Puts one machine through thousands of interrupted updates of a realistic size, and another
// through some of the largest. It fails unless every boot runs exactly the bytes that it should.

import fwswap { Boot, Download }
import random
import fwswap/flash {
  Flash, Interrupted, Layout, erased, max_slot_sectors, scratch_sector, sector_size,
}
import fwswap/image
import fwswap/simulator { Chip, Cut, Tear }

data Machine { chip: Chip, rng: random.Rng, cuts: Int = 0 }

// Plans a cut that comes sooner than `operations`.
fn Machine.plan_cut(edit self, operations: Int) {
  tear = Tear.all[@rng.below(Tear.all.size)]
  @chip.plug_in(Cut { after: @rng.below(operations), tear, seed: @rng.next() })
}

fn Machine.download(edit self, update: [u8]) {
  layout = @chip.layout
  @plan_cut(3 * update.size / sector_size)
  _ = with Flash = edit @chip { fwswap.stage(layout, update) } catch Interrupted(_) {}
  if @chip.has_power { panic("the download wasn't interrupted") }
  @cuts += 1

  // Half of the downloads start again, and the others carry on.
  @chip.plug_in()
  starts_again = @rng.below(2) == 0
  _ = with Flash = edit @chip {
    if starts_again { fwswap.stage(layout, update) } else { resume(layout, update) }
  }
}

fn resume(layout: Layout, update: [u8]) -> image.Image {
  var (download, from) = Download.resume(layout, update)
  download.write(update[from..])
  download.finish()
}

// Keeps switching the machine on, and cutting its power, until a boot gets through.
fn Machine.boot(edit self) -> Boot {
  layout = @chip.layout
  loop {
    @plan_cut(4 * layout.slot_sectors)
    started = with Flash = edit @chip { fwswap.boot(layout) } catch Interrupted(_) {
      @cuts += 1
      continue
    }

    @chip.plug_in()
    return started
  }
}

fn Machine.must_run(self, started: Boot, bytes: [u8]) {
  if @chip.slot(:running)[..started.image.size] != bytes { panic("the wrong firmware is running") }
}

// Keeps clearing the spare slot, and cutting the power, until that gets through.
fn Machine.clear(edit self) {
  layout = @chip.layout
  loop {
    @plan_cut(layout.slot_sectors / 2)
    _ = with Flash = edit @chip { fwswap.clear_spare(layout) } catch Interrupted(_) {
      @cuts += 1
      continue
    }

    break
  }

  left = @chip.slot(:spare) + @chip.sector(scratch_sector)
  if left.any(byte => byte != erased) { panic("clearing left something behind") }
}

fn soak(layout: Layout, smallest: Size, updates: Int) {
  start = Clock.monotonic()
  var rng = random.new(updates)
  noise = rng.bytes(2 * layout.slot_size())
  var trusted = image.pack(0, noise[..smallest - image.header_size])
  var machine = Machine { chip: Chip(layout, trusted), rng }, confirmed = 0
  for version in 1..=updates {
    size = smallest + machine.rng.below(layout.slot_size() - smallest + 1)
    from = machine.rng.below(layout.slot_size())
    update = image.pack(u32(version), noise[from..from + size - image.header_size])
    machine.download(update)

    started = machine.boot()
    is_trial = started.status == :on_trial
    machine.must_run(started, if is_trial { update[..] } else { trusted[..] })
    if is_trial and machine.rng.below(2) == 0 {
      with Flash = edit machine.chip { fwswap.confirm(layout) }
      trusted = update
      confirmed += 1
    }

    restarted = machine.boot()
    machine.must_run(restarted, trusted)
  }

  machine.clear()
  cleared = machine.boot()
  machine.must_run(cleared, trusted)

  if confirmed < updates / 3 { panic("too few updates got their trial") }
  Console.print("{updates} updates of {smallest / 1024} to {layout.slot_size() / 1024} KiB:")
  Console.print(
    "  {machine.cuts} power cuts, {confirmed} confirmed, {machine.chip.erases()} erases"
  )
  Console.print("  in {Clock.monotonic() - start}")
}

fn main() {
  soak(Layout { slot_sectors: 96 }, 256 * 1024, 3000)
  soak(Layout { slot_sectors: max_slot_sectors }, max_slot_sectors * sector_size, 40)
}
