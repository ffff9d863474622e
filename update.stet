// Takes a downloaded update from one status to the next.

part of fwswap

// An update that was downloaded in full.
data Update { layout: Layout, journal: Journal, request: Request, status: Status }
  where request.fits(layout)

fn latest_update(edit device: Device, layout: Layout) -> Update? fails Interrupted {
  claim if device.is_accurate() { old device.is_accurate() }
  claim if device.is_accurate() and succeeds { result == update_in(device.contents, layout) }

  latest = Journal.latest(edit device)
  read_update(edit device, layout, latest)
}

// Returns the update in the latest journal, if there's a journal and its download was finished.
inline fn read_update(edit device: Device, layout: Layout, latest: Journal?) -> Update?
    fails Interrupted {
  proved require if device.is_accurate() { latest == latest_in(device.contents) }

  claim if device.is_accurate() { old device.is_accurate() }
  claim if device.is_accurate() and succeeds { result == update_in(device.contents, layout) }

  found = try latest
  Update {
    layout,
    journal: found,
    request: try found.request(edit device, layout),
    status: found.status(edit device),
  }
}

// Sectors may move if the update was `found` to be `swapping`, or has been marked so since, and
// only until the running slot has passed its check.
spec fn may_swap(found: Status, swapping: Status) -> Bool {
  not has_running_passed()
    and (found == swapping or Journal.mark_status(status: swapping) returned _)
}

// Returns the new firmware if this boot is its trial.
fn Update.install(edit self, edit device: Device, edit buffer: Buffer) -> Image? fails Interrupted {
  spec was = state_of(old device.contents, old @layout)

  proved require if device.is_accurate() { @is_on(device.contents) }

  claim if device.is_accurate() {
    old device.is_accurate() and is_sound(device.contents, @layout)
  }

  claim if device.is_accurate() { was.may_boot_to(state_of(device.contents, @layout)) }
  claim if device.is_accurate() and succeeds {
    @is_on(device.contents)
      and @status == was.status_after_install()
      and (result is not none) == (was.status_after_boot() == :on_trial)
      and (result is none or result == image_in(slot_bytes(device.contents, @layout, :running)))
  }

  claim if device.is_accurate() and was.status == :staged and was.new_firmware is none {
    changes_only(@journal.sector(), old device.contents, device.contents)
  }

  claim if old @status is not (:staged | :installing) { @status == old @status and has_only_read() }

  // Without these, the rules on `boot` take minutes to prove.
  claim before Journal.mark_status(_, _, next) { may_mark(next) }
  claim before Flash.erase(_) { may_swap(old @status, :installing) }
  claim before Flash.write(sector, _, _) {
    sector < scratch_sector or may_swap(old @status, :installing)
  }

  claim before Flash.erase(sector) { scratch_sector <= sector < (old @layout).sector_count() }
  claim if succeeds and result is none { not has_running_passed() }
  claim if succeeds and result is some(trial) {
    Journal.mark_status(status: :on_trial) returned _
      and last image.check(_, _, slot, _, _) returned found
      and slot == :running
      and found == trial
  }

  match @status {
    :staged => {
      staged = find_sized(edit device, @layout, :spare, @request.new_sectors, edit buffer)
      @move_to(edit device, if staged is none { :refused } else { :installing })
      if staged is none { return none }
      @finish_swap(edit device, :install, edit buffer)
    }
    :installing => @resume_install(edit device, edit buffer)
    else => return none
  }

  installed = find_sized(edit device, @layout, :running, @request.new_sectors, edit buffer)

  // This comes last, because a cut from here on uses up the trial. A damaged image gets the mark
  // too, though it isn't started, since `revert` only swaps out an update that's on trial.
  spec swapped = device.contents
  @move_to(edit device, :on_trial)
  proof journals_are_in_no_slot(@layout, @journal.sector(), swapped, device.contents)
  installed
}

// Carries on with an install that was cut. A flip in a mark that was cut can make the swap skip a
// step, which spoils one image. With no old firmware there's no other to fall back on, but nor has
// anything overwritten the spare slot, so the update is copied from there.
fn Update.resume_install(self, edit device: Device, edit buffer: Buffer) fails Interrupted {
  proved require @status == :installing
  proved require if device.is_accurate() { @is_on(device.contents) }

  claim if device.is_accurate() {
    old device.is_accurate()
      and @is_on(device.contents)
      and @state(device.contents) == @state(old device.contents)
  }

  claim if device.is_accurate() and succeeds { @may_move_to(:on_trial, device.contents) }

  // Without these, the rules on `boot` take minutes to prove.
  claim find_sized(slot: :running) never called
  claim before Flash.erase(sector) { scratch_sector <= sector < @layout.sector_count() }

  @finish_swap(edit device, :install, edit buffer)
  if @request.old_sectors > 0 { return }
  if find_sized(edit device, @layout, :spare, @request.new_sectors, edit buffer) is not none {
    @copy_from_spare(edit device, edit buffer)
  }
}

// Swaps out firmware that has had its trial, or that was damaged on its way in.
fn Update.revert(edit self, edit device: Device, edit buffer: Buffer) fails Interrupted {
  spec was = state_of(old device.contents, old @layout)

  proved require if device.is_accurate() {
    @is_on(device.contents) and @status is not (:staged | :installing)
  }

  claim if device.is_accurate() {
    old device.is_accurate() and is_sound(device.contents, @layout)
  }

  claim if device.is_accurate() { was.may_boot_to(state_of(device.contents, @layout)) }
  claim if device.is_accurate() and succeeds {
    @is_on(device.contents) and @status == was.status_after_boot()
  }

  claim if old @status is not (:on_trial | :reverting | :restoring) {
    device.contents == old device.contents and has_only_read()
  }

  // Without these, the rules on `boot` take minutes to prove.
  claim before Journal.mark_status(_, _, next) { may_mark(next) }
  claim before Flash.erase(_) {
    may_swap(old @status, :reverting) or may_swap(old @status, :restoring)
  }

  claim before Flash.write(sector, _, _) {
    sector < scratch_sector
      or may_swap(old @status, :reverting)
      or may_swap(old @status, :restoring)
  }

  claim before Flash.erase(sector) { scratch_sector <= sector < (old @layout).sector_count() }

  if @status == :on_trial {
    way_back = find_sized(edit device, @layout, :spare, @request.old_sectors, edit buffer)
    @move_to(edit device, if way_back is none { :stranded } else { :reverting })
  }

  if @status == :reverting {
    @finish_swap(edit device, :revert, edit buffer)
    brought_back = find_sized(edit device, @layout, :running, @request.old_sectors, edit buffer)
    needs_restoring = brought_back is none
      and find_sized(edit device, @layout, :spare, @request.new_sectors, edit buffer) is not none
    @move_to(edit device, if needs_restoring { :restoring } else { :reverted })
  }

  if @status == :restoring {
    @copy_from_spare(edit device, edit buffer)
    @move_to(edit device, :stranded)
  }
}

// Copies the update over the running slot, which holds no firmware that's worth keeping.
fn Update.copy_from_spare(self, edit device: Device, edit buffer: Buffer) fails Interrupted {
  proved require if device.is_accurate() {
    @is_on(device.contents) and (@status == :restoring or @spare_copy(device.contents) is not none)
  }

  claim if device.is_accurate() {
    old device.is_accurate()
      and @is_on(device.contents)
      and @state(device.contents) == @state(old device.contents)
      and @spare_copy(device.contents) == @spare_copy(old device.contents)
  }

  claim if device.is_accurate() and succeeds { @is_copied(device.contents) }

  proof if device.is_accurate() {
    copying_needs_nothing_in_the_running_slot(self, device.contents)
  }

  swap.copy_to_running(edit device, @layout, @request.new_sectors, edit buffer)
}

fn Update.finish_swap(self, edit device: Device, direction: Direction, edit buffer: Buffer)
    fails Interrupted {
  proved require @status == if direction == :install { Status.installing } else { Status.reverting }
  proved require if device.is_accurate() { @is_on(device.contents) }

  claim if device.is_accurate() {
    old device.is_accurate()
      and @is_on(device.contents)
      and @state(device.contents) == @state(old device.contents)
  }

  claim if device.is_accurate() and succeeds {
    @swap(direction).is_finished(@journal, device.contents)
  }

  claim if device.is_accurate()
      and succeeds
      and @status == :installing
      and journal.has_no_marks(@journal.entries(old device.contents).install_steps) {
    @may_move_to(:on_trial, device.contents)
  }

  proof swap.nothing_moves_before_a_mark(
    @swap(:install),
    @journal.entries(device.contents).install_steps,
    device.contents,
  )

  Swap(@layout, direction, @request).finish(edit device, @journal, edit buffer)
}

fn Update.move_to(edit self, edit device: Device, next: Status) fails Interrupted {
  spec was = state_of(old device.contents, old @layout)

  require next is not (:idle | :staged)
  proved require if device.is_accurate() {
    @is_on(device.contents) and @may_move_to(next, device.contents)
  }

  claim changes_only(@journal.sector(), old device.contents, device.contents)
  claim before Journal.mark_status(_, _, marked) { marked == next }
  claim if succeeds {
    @status == next and Journal.mark_status(status: next) returned _
  }

  claim if device.is_accurate() { old device.is_accurate() }
  claim if device.is_accurate() and succeeds { @is_on(device.contents) }
  claim if device.is_accurate() {
    now = state_of(device.contents, @layout)
    is_sound(device.contents, @layout)
      and (now == State { ..was, status: next } or (fails and now == was))
  }

  proof if device.is_accurate() {
    a_status_mark_moves_no_firmware(self, device.contents, @status)
    a_status_mark_moves_no_firmware(self, device.contents, next)
  }

  @journal.mark_status(edit device, next)
  @status = next
}

// A swap moves only as many sectors as the request says, so the image has to be of that size.
fn find_sized(
  edit device: Device,
  layout: Layout,
  slot: Slot,
  sectors: SectorCount,
  edit buffer: Buffer,
) -> Image? fails Interrupted {
  proved require sectors <= layout.slot_sectors

  claim if device.is_accurate() { old device.is_accurate() }
  claim if device.is_accurate() and succeeds {
    (result is none)
        == (firmware_filling(slot_sectors(device.contents, layout, slot, sectors)) is none)
      and (result is none or result == image_in(slot_bytes(device.contents, layout, slot)))
  }

  proof only_its_own_sectors_matter(device.contents, layout, slot, sectors)
  found = try image.find(edit device, layout, slot, edit buffer)
  if found.sectors() == sectors { found } else { none }
}
