// A firmware installer that can lose power at any moment.
//
// The running firmware puts an update in the spare slot, with `stage` or a `Download`. The
// bootloader calls `boot`, which swaps it in, and the new firmware calls `confirm` once it knows
// that it works. Every call reaches the chip through the Flash port, and has to be given the same
// layout.

pub module

// A bootloader that panics leaves a machine that can't start. `must not panic` would also
// cover the caller's Flash provider, and the simulated one panics on purpose. So the explicit
// panics that this line allows are ruled out by `make_any_call` in proved.stet.
must only panic explicitly

part clear, download, progress, spare, stage, update
part proofs/calls, proofs/clear, proofs/download, proofs/update

import ./device { Bit, Contents, Device, changes_only, joined, slot_bytes, slot_sectors }
import ./flash {
  Buffer, Flash, Interrupted, Layout, SectorCount, Slot, scratch_sector, sector_size,
}
import ./image { Damage, Image, ImageSize, firmware_in, header_in, header_size, image_in }
import ./journal { Direction, Journal, Request, latest_in }
import ./swap { Swap }

// Each call that changes the chip does all its work in one call of an `_on` function, whose claims
// say what becomes of the chip, and ends just as that does. The `_on` function goes through the
// Device that it's given, and makes no other.
claim never uses Flash except [Device.read, Device.write, Device.erase]

pub type Status = journal.Status

// Returns how far the latest update has got.
pub fn status(layout: Layout) -> Status fails Interrupted uses Flash {
  claim has_only_read()
  claim if succeeds {
    last latest_update(_, read_with) returned latest
      and read_with == layout
      and result == (latest?.status else :idle)
  }

  var device = Device.unknown()
  latest_update(edit device, layout)?.status else :idle
}

// The firmware that's in the running slot, ready to start. The status is :on_trial if it has to
// confirm itself, and is never :staged, :installing, :reverting or :restoring.
pub data Boot { image: Image, status: Status }

// The running slot has no complete image. A new one can still be staged.
pub data NoFirmware {}

pub NoFirmware is Shown {
  fn text(self) -> Text { "the running slot has no complete firmware" }
}

// Carries out any install or revert that's due or was interrupted, and checks the firmware that's
// then in the running slot. Call it once at each reset, before any firmware runs.
pub fn boot(layout: Layout) -> Boot fails NoFirmware | Interrupted uses Flash {
  claim never uses Flash except [boot_on]
  claim boot_on.calls.size == 1 and boot_on(_, layout) called
  claim fails == boot_on failed _
  claim if succeeds { boot_on returned result }
  claim if fails NoFirmware(_) { boot_on failed NoFirmware(_) }
  claim terminates
  claim if succeeds {
    result.status is not (:staged | :installing | :reverting | :restoring)
  }

  // What's started is an image that passed its check in the running slot, where nothing has
  // changed since.
  claim if succeeds {
    last image.check(_, _, slot, _, _) returned found and slot == :running and found == result.image
  }

  claim before Flash.erase(_) { not has_running_passed() }
  claim before Flash.write(sector, _, _) { sector < scratch_sector or not has_running_passed() }

  // A swap only begins if the image that it brings in has just passed its check.
  claim before Journal.mark_status(_, _, next) { may_mark(next) }

  // Nothing but the journal changes until a swap has begun, in this boot or an earlier one.
  claim before Flash.erase(_) { has_swap_begun() }
  claim before Flash.write(sector, _, _) { sector < scratch_sector or has_swap_begun() }

  // A trial is only given by the boot that marks it, and that boot didn't find it marked.
  claim if succeeds and result.status == :on_trial {
    Journal.mark_status(status: :on_trial) returned _
      and (Journal.status returned :staged or Journal.status returned :installing)
  }

  // A boot never erases a journal.
  claim before Flash.erase(sector) { scratch_sector <= sector < layout.sector_count() }

  var device = Device.unknown()
  boot_on(edit device, layout)
}

internal fn boot_on(edit device: Device, layout: Layout) -> Boot fails NoFirmware | Interrupted {
  spec was = state_of(old device.contents, layout)

  proved require if device.is_accurate() { is_sound(device.contents, layout) }

  claim never uses Device.new
  claim if device.is_accurate() {
    old device.is_accurate() and is_sound(device.contents, layout)
  }

  // Wherever the power fails, neither firmware is lost, and the status only moves forward.
  claim if device.is_accurate() { was.may_boot_to(state_of(device.contents, layout)) }

  // If the power stays on, the running slot ends up with exactly the firmware that's due.
  claim if device.is_accurate() and not fails Interrupted(_) and was.due() is some(firmware) {
    succeeds and firmware_in(slot_bytes(device.contents, layout, :running)) == firmware
  }

  claim if device.is_accurate() and succeeds {
    image_in(slot_bytes(device.contents, layout, :running)) == result.image
      and result.status == was.status_after_boot()
      and result.status == state_of(device.contents, layout).status
  }

  // Until an update is settled, a boot only gives up if neither firmware is whole.
  claim if device.is_accurate() and fails NoFirmware(_) {
    was.status is :idle | :refused | :confirmed | :reverted | :stranded
      or (was.old_firmware is none and was.new_firmware is none)
  }

  // A damaged update is refused before anything moves.
  claim if device.is_accurate() and was.status == :staged and was.new_firmware is none {
    device.contents[scratch_sector..] == (old device.contents)[scratch_sector..]
  }

  // A download's progress stays as it was.
  claim if device.is_accurate() and was.status == :idle { device.contents == old device.contents }

  // An ordinary boot changes nothing.
  claim if device.is_accurate() and was.status == was.status_after_boot() { has_only_read() }

  var buffer = [u8(0); sector_size], latest = latest_update(edit device, layout)
  if edit latest is some(update) {
    if update.install(edit device, edit buffer) is some(trial) {
      proof the_slots_hold_the_firmware(device.contents, layout)
      return Boot { image: trial, status: :on_trial }
    }

    update.revert(edit device, edit buffer)
  }

  proof the_slots_hold_the_firmware(device.contents, layout)
  running = firmware_to_start(edit device, layout, edit buffer)
  Boot { image: running, status: latest?.status else :idle }
}

// A boot's last check has a name of its own, so that claims can say that nothing changes after it.
fn firmware_to_start(edit device: Device, layout: Layout, edit buffer: Buffer) -> Image
    fails NoFirmware | Interrupted {
  image.find(edit device, layout, :running, edit buffer) else fail NoFirmware {}
}

// Keeps the firmware that's on trial, unless its image has been damaged. At any other time it does
// nothing, so firmware can call it whenever it has started properly.
pub fn confirm(layout: Layout) fails Damage | Interrupted uses Flash {
  claim never uses Flash except [confirm_on]
  claim confirm_on.calls.size == 1 and confirm_on(_, layout) called
  claim fails == confirm_on failed _
  claim if fails Damage(_) { confirm_on failed Damage(_) and has_only_read() }
  claim Flash.erase never called
  claim before Flash.write(sector, _, _) {
    sector < scratch_sector
      and Journal.status returned :on_trial
      and image.check(slot: :running) returned _
  }

  var device = Device.unknown()
  confirm_on(edit device, layout)
}

internal fn confirm_on(edit device: Device, layout: Layout) fails Damage | Interrupted {
  spec was = state_of(old device.contents, layout)
  spec is_complete = image_in(slot_bytes(old device.contents, layout, :running)) is not none
  spec is_kept = was.status == :on_trial and is_complete
  spec done = if is_kept { State { ..was, status: :confirmed } } else { was }

  proved require if device.is_accurate() { is_sound(device.contents, layout) }

  claim never uses Device.new
  claim if device.is_accurate() {
    old device.is_accurate() and is_sound(device.contents, layout)
  }

  claim if device.is_accurate() {
    now = state_of(device.contents, layout)
    now == done or (fails and now == was)
  }

  claim if device.is_accurate() and not is_kept { device.contents == old device.contents }
  claim if device.is_accurate() and not fails Interrupted(_) {
    fails == (was.status == :on_trial and not is_complete)
  }

  // The old firmware is never given up for an image that's damaged.
  claim if device.is_accurate() and was.status == :on_trial {
    state_of(device.contents, layout) == was
      or image_in(slot_bytes(device.contents, layout, :running)) is not none
  }

  var update = latest_update(edit device, layout) else return
  if update.status != :on_trial { return }

  var buffer = [u8(0); sector_size]
  _ = image.check(edit device, layout, :running, layout.slot_size(), edit buffer)
  update.move_to(edit device, :confirmed)
}
