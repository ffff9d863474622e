// A firmware installer that can lose power at any moment.
//
// The running firmware puts an update in the spare slot, with `stage` or a `Download`. The
// bootloader calls `boot`, which swaps it in, and the new firmware calls `confirm` once it knows
// that it works. Every call reaches the chip through the Flash port, and has to be given the same
// layout.

pub module

// A bootloader that panics leaves a machine that can't start. `must not panic` would also
// cover the caller's Flash provider, and the simulated one panics on purpose. So the explicit
// panics that this line allows are ruled out by `make_any_call` in proved.stet.
must only panic explicitly

part proofs/update

import ./flash {
  Buffer, Flash, Interrupted, Layout, SectorCount, Slot, scratch_sector, sector_size,
}
import ./image { Damage, Image, firmware_in, image_in }
import ./journal { Direction, Journal, Request, latest_in }
import ./swap { Swap }
import ./device { Contents, Device, changes_only, joined, slot_bytes, slot_sectors }

pub type Status = journal.Status

// An update that was downloaded in full.
data Update { layout: Layout, journal: Journal, request: Request, status: Status }
  where request.fits(layout)

fn latest_update(edit device: Device, layout: Layout) -> Update? fails Interrupted {
  claim if device.is_accurate { old device.is_accurate }
  claim if device.is_accurate and succeeds { result == update_in(device.contents, layout) }

  latest = try Journal.latest(edit device)
  Update {
    layout,
    journal: latest,
    request: try latest.request(edit device, layout),
    status: latest.status(edit device),
  }
}

// Returns how far the latest update has got.
pub fn status(layout: Layout) -> Status fails Interrupted uses Flash {
  var device = Device.unknown()
  latest_update(edit device, layout)?.status else :idle
}

// The firmware that's in the running slot, ready to start. The status is :on_trial if it has to
// confirm itself, and is never :staged, :installing or :reverting.
pub data Boot { image: Image, status: Status }

// The running slot has no complete image. A new one can still be staged.
pub data NoFirmware {}

pub NoFirmware is Shown {
  fn text(self) -> Text { "the running slot has no complete firmware" }
}

// Carries out any install or revert that's due or was interrupted, and checks the firmware that's
// then in the running slot. Call it once at each reset, before any firmware runs.
pub fn boot(layout: Layout) -> Boot fails NoFirmware | Interrupted uses Flash {
  claim terminates
  claim if succeeds { result.status is not (:staged | :installing | :reverting) }

  // What's started is an image that passed its check in the running slot, where nothing has
  // changed since.
  claim if succeeds {
    last image.check(_, _, slot, _, _) returned found and slot == :running and found == result.image
  }

  claim before Flash.erase(_) { not has_running_passed() }
  claim before Flash.write(sector, _, _) { sector < scratch_sector or not has_running_passed() }

  // A swap only begins if the image that it brings in has just passed its check.
  claim before Journal.mark_status(_, _, next) { may_mark(next) }

  // Nothing but the journal changes until a swap has begun, in this boot or an earlier one.
  claim before Flash.erase(_) { has_swap_begun() }
  claim before Flash.write(sector, _, _) { sector < scratch_sector or has_swap_begun() }

  // A trial is only given by the boot that marks it, and that boot didn't find it marked.
  claim if succeeds and result.status == :on_trial {
    Journal.mark_status(status: :on_trial) returned _
      and (Journal.status returned :staged or Journal.status returned :installing)
  }

  // A boot never erases a journal.
  claim before Flash.erase(sector) { scratch_sector <= sector < layout.sector_count() }

  var device = Device.unknown()
  boot_on(edit device, layout)
}

internal fn boot_on(edit device: Device, layout: Layout) -> Boot fails NoFirmware | Interrupted {
  spec was = state_of(old device.contents, layout)

  proved require if device.is_accurate { is_sound(device.contents, layout) }

  claim if device.is_accurate { old device.is_accurate and is_sound(device.contents, layout) }

  // Wherever the power fails, neither firmware is lost, and the status only moves forward.
  claim if device.is_accurate { was.may_boot_to(state_of(device.contents, layout)) }

  // If the power stays on, the running slot ends up with exactly the firmware that's due.
  claim if device.is_accurate and not fails Interrupted(_) and was.due() is some(firmware) {
    succeeds and firmware_in(slot_bytes(device.contents, layout, :running)) == firmware
  }

  claim if device.is_accurate and succeeds {
    image_in(slot_bytes(device.contents, layout, :running)) == result.image
      and result.status == was.status_after_boot()
      and result.status == state_of(device.contents, layout).status
  }

  // A damaged update is refused before anything moves.
  claim if device.is_accurate and was.status == :staged and was.new_firmware is none {
    device.contents[scratch_sector..] == (old device.contents)[scratch_sector..]
  }

  // An ordinary boot changes nothing.
  claim if device.is_accurate and was.status == was.status_after_boot() { has_only_read() }

  var buffer = [u8(0); sector_size], latest = latest_update(edit device, layout)
  if edit latest is some(update) {
    if update.install(edit device, edit buffer) is some(trial) {
      proof the_slots_hold_the_firmware(device.contents, layout)
      return Boot { image: trial, status: :on_trial }
    }

    update.revert(edit device, edit buffer)
  }

  proof the_slots_hold_the_firmware(device.contents, layout)
  running = image.find(edit device, layout, :running, edit buffer) else fail NoFirmware {}
  Boot { image: running, status: latest?.status else :idle }
}

spec fn has_only_read() -> Bool { not Flash.erase called and not Flash.write called }

spec fn has_running_passed() -> Bool {
  find_sized(slot: :running) returned some(_) or image.find(slot: :running) returned _
}

spec fn may_mark(next: Status) -> Bool {
  next is not (:installing | :reverting)
    or (last image.check(_, _, slot, _, _) returned _ and slot == :spare)
}

spec fn may_swap(found: Status, swapping: Status) -> Bool {
  not has_running_passed()
    and (found == swapping or Journal.mark_status(status: swapping) returned _)
}

spec fn has_swap_begun() -> Bool {
  Journal.status returned :installing
    or Journal.status returned :reverting
    or Journal.mark_status(status: :installing) returned _
    or Journal.mark_status(status: :reverting) returned _
}

// Returns the new firmware if this boot is its trial.
fn Update.install(edit self, edit device: Device, edit buffer: Buffer) -> Image? fails Interrupted {
  spec was = state_of(old device.contents, old @layout)

  proved require if device.is_accurate { @is_on(device.contents) }

  claim if device.is_accurate {
    old device.is_accurate and is_sound(device.contents, @layout)
  }

  claim if device.is_accurate { was.may_boot_to(state_of(device.contents, @layout)) }
  claim if device.is_accurate and succeeds {
    @is_on(device.contents)
      and @status == was.status_after_install()
      and (result is not none) == (was.status_after_boot() == :on_trial)
      and (result is none or result == image_in(slot_bytes(device.contents, @layout, :running)))
  }

  claim if device.is_accurate and was.status == :staged and was.new_firmware is none {
    changes_only(@journal.sector(), old device.contents, device.contents)
  }

  claim if old @status is not (:staged | :installing) { @status == old @status and has_only_read() }

  // Without these, the rules on `boot` take minutes to prove.
  claim before Journal.mark_status(_, _, next) { may_mark(next) }
  claim before Flash.erase(_) { may_swap(old @status, :installing) }
  claim before Flash.write(sector, _, _) {
    sector < scratch_sector or may_swap(old @status, :installing)
  }

  claim if succeeds and result is none { not has_running_passed() }

  if @status == :staged {
    staged = find_sized(edit device, @layout, :spare, @request.new_sectors, edit buffer)
    @move_to(edit device, if staged is none { :refused } else { :installing })
  }

  if @status != :installing { return none }
  @finish_swap(edit device, :install, edit buffer)
  installed = find_sized(edit device, @layout, :running, @request.new_sectors, edit buffer)

  // This comes last, because a cut from here on uses up the trial.
  spec swapped = device.contents
  @move_to(edit device, :on_trial)
  proof journals_are_in_no_slot(@layout, @journal.sector(), swapped, device.contents)
  installed
}

// Swaps out firmware that has had its trial, or that was damaged on its way in.
fn Update.revert(edit self, edit device: Device, edit buffer: Buffer) fails Interrupted {
  spec was = state_of(old device.contents, old @layout)

  proved require if device.is_accurate {
    @is_on(device.contents) and @status is not (:staged | :installing)
  }

  claim if device.is_accurate {
    old device.is_accurate and is_sound(device.contents, @layout)
  }

  claim if device.is_accurate { was.may_boot_to(state_of(device.contents, @layout)) }
  claim if device.is_accurate and succeeds {
    @is_on(device.contents) and @status == was.status_after_boot()
  }

  claim if old @status is not (:on_trial | :reverting) {
    device.contents == old device.contents and has_only_read()
  }

  // Without these, the rules on `boot` take minutes to prove.
  claim before Journal.mark_status(_, _, next) { may_mark(next) }
  claim before Flash.erase(_) { may_swap(old @status, :reverting) }
  claim before Flash.write(sector, _, _) {
    sector < scratch_sector or may_swap(old @status, :reverting)
  }

  if @status == :on_trial {
    way_back = find_sized(edit device, @layout, :spare, @request.old_sectors, edit buffer)
    @move_to(edit device, if way_back is none { :stranded } else { :reverting })
  }

  if @status != :reverting { return }
  @finish_swap(edit device, :revert, edit buffer)
  @move_to(edit device, :reverted)
}

fn Update.finish_swap(self, edit device: Device, direction: Direction, edit buffer: Buffer)
    fails Interrupted {
  proved require @status == if direction == :install { Status.installing } else { Status.reverting }
  proved require if device.is_accurate { @is_on(device.contents) }

  claim if device.is_accurate {
    old device.is_accurate
      and @is_on(device.contents)
      and @state(device.contents) == @state(old device.contents)
  }

  claim if device.is_accurate and succeeds {
    @swap(direction).is_finished(@journal, device.contents)
  }

  Swap(@layout, direction, @request).finish(edit device, @journal, edit buffer)
}

fn Update.move_to(edit self, edit device: Device, next: Status) fails Interrupted {
  spec was = state_of(old device.contents, old @layout)

  require next is not (:idle | :staged)
  proved require if device.is_accurate {
    @is_on(device.contents) and @may_move_to(next, device.contents)
  }

  claim changes_only(@journal.sector(), old device.contents, device.contents)
  claim before Journal.mark_status(_, _, marked) { marked == next }
  claim if succeeds {
    @status == next and Journal.mark_status(status: next) returned _
  }

  claim if device.is_accurate and succeeds { @is_on(device.contents) }
  claim if device.is_accurate {
    now = state_of(device.contents, @layout)
    is_sound(device.contents, @layout)
      and (now == State { ..was, status: next } or (fails and now == was))
  }

  proof if device.is_accurate {
    a_status_mark_moves_no_firmware(self, device.contents, next)
    a_status_mark_moves_no_firmware(self, device.contents, @status)
  }

  @journal.mark_status(edit device, next)
  @status = next
}

// A swap moves only as many sectors as the request says, so the image has to be of that size.
fn find_sized(
  edit device: Device,
  layout: Layout,
  slot: Slot,
  sectors: SectorCount,
  edit buffer: Buffer,
) -> Image? fails Interrupted {
  proved require sectors <= layout.slot_sectors

  claim if device.is_accurate { old device.is_accurate }
  claim if device.is_accurate and succeeds {
    (result is none)
        == (firmware_filling(slot_sectors(device.contents, layout, slot, sectors)) is none)
      and (result is none or result == image_in(slot_bytes(device.contents, layout, slot)))
  }

  proof only_its_own_sectors_matter(device.contents, layout, slot, sectors)
  found = image.check(edit device, layout, slot, layout.slot_size(), edit buffer) catch Damage(_) {
    return none
  }

  if found.sectors() == sectors { found } else { none }
}

// Keeps the firmware that's on trial. At any other time it does nothing, so firmware can call it
// whenever it has started properly.
pub fn confirm(layout: Layout) fails Interrupted uses Flash {
  claim Flash.erase never called
  claim before Flash.write(sector, _, _) {
    sector < scratch_sector and Journal.status returned :on_trial
  }

  var device = Device.unknown()
  confirm_on(edit device, layout)
}

internal fn confirm_on(edit device: Device, layout: Layout) fails Interrupted {
  spec was = state_of(old device.contents, layout)
  spec done = if was.status == :on_trial { State { ..was, status: :confirmed } } else { was }

  proved require if device.is_accurate { is_sound(device.contents, layout) }

  claim if device.is_accurate { old device.is_accurate and is_sound(device.contents, layout) }
  claim if device.is_accurate {
    now = state_of(device.contents, layout)
    now == done or (fails and now == was)
  }

  var update = latest_update(edit device, layout) else return
  if update.status == :on_trial { update.move_to(edit device, :confirmed) }
}

// Says whether the spare slot holds something that the machine may still have to run.
table needs_spare_slot(status: Status) -> Bool {
  :installing or :on_trial or :reverting                               => true
  :idle or :staged or :refused or :confirmed or :reverted or :stranded => false
}

// Why an update can't be downloaded, however good its image is.
pub type DownloadError =
  | busy       // The last update hasn't been confirmed or reverted yet.
  | abandoned  // This download was interrupted, or another has begun since.

pub DownloadError is Shown {
  fn text(self) -> Text {
    match self {
      :busy => "the last update hasn't been confirmed or reverted"
      :abandoned => "the download was abandoned, and has to begin again"
    }
  }
}

// An update that's being written to the spare slot as it arrives. Dropping it cancels the update.
pub unique type Download { layout: Layout, journal: Journal, written: Size, is_torn: Bool }
  where written <= layout.slot_size()

// Gives up whatever is in the spare slot, including an update that's staged there.
pub fn Download.begin(layout: Layout) -> Download fails DownloadError | Interrupted uses Flash {
  claim if succeeds { found_no_unsettled_update() }
  claim before Flash.erase(sector) { sector < scratch_sector and found_no_unsettled_update() }
  claim before Flash.write(sector, _, _) { sector < scratch_sector and found_no_unsettled_update() }

  var device = Device.unknown()
  if needs_spare_slot(status(layout)) { fail DownloadError.busy }
  latest = Journal.latest(edit device)
  Download { layout, journal: Journal.start(edit device, latest), written: 0, is_torn: false }
}

spec fn found_no_unsettled_update() -> Bool {
  latest_update returned _
    and every Journal.status(_, _) returned found {
      found is not (:installing | :on_trial | :reverting)
    }
}

// Adds the image's next bytes. A chunk can be any size.
pub fn Download.write(edit self, chunk: [u8]) fails Damage | DownloadError | Interrupted
    uses Flash {
  claim terminates

  // Only the spare slot changes, and only while this is the latest download.
  claim before Flash.erase(sector) { (old self).may_change(sector) }
  claim before Flash.write(sector, _, _) { (old self).may_change(sector) }

  @check_is_live()
  if chunk.size > @layout.slot_size() - @written { fail Damage.too_large }

  @is_torn = true  // This stays set if the chip fails.
  var rest = chunk
  while not rest.is_empty() {
    sector = @layout.sector(:spare, @written / sector_size)
    offset = @written % sector_size
    size = min(rest.size, sector_size - offset)
    if offset == 0 { Flash.erase(sector) }
    Flash.write(sector, offset, rest[..size])
    @written += size
    rest = rest[size..]
  }

  @is_torn = false
}

spec fn Download.may_change(self, sector: Int) -> Bool {
  @layout.sector(:spare, 0) <= sector < @layout.sector_count()
    and last Journal.latest returned latest
    and latest == @journal
}

// Checks what was written, and asks the next boot to install it.
pub fn Download.finish(take self) -> Image fails Damage | DownloadError | Interrupted uses Flash {
  claim Flash.erase never called
  claim before Flash.write(sector, _, _) {
    sector < scratch_sector and image.check(slot: :spare) returned _
  }

  @check_is_live()

  var device = Device.unknown(), buffer = [u8(0); sector_size]
  update = image.check(edit device, @layout, :spare, @written, edit buffer)
  old_sectors = image.find(edit device, @layout, :running, edit buffer)?.sectors() else 0
  @journal.write_request(edit device, Request { new_sectors: update.sectors(), old_sectors })
  update
}

// Once another download has begun, the spare slot may hold its image or the old firmware.
fn Download.check_is_live(self) fails DownloadError | Interrupted {
  var device = Device.unknown()
  if @is_torn or Journal.latest(edit device) != @journal { fail DownloadError.abandoned }
}

// Downloads an image that's already in memory.
pub fn stage(layout: Layout, bytes: [u8]) -> Image fails Damage | DownloadError | Interrupted
    uses Flash {
  claim terminates

  var download = Download.begin(layout)
  download.write(bytes)
  download.finish()
}
