// What the chip's contents mean to the machine's owner, and what a boot should make of them.

part of fwswap

// Each firmware is a whole image's bytes, wherever a swap has left them. One that's missing or
// damaged is none.
internal spec data State { status: Status, old_firmware: List<u8>?, new_firmware: List<u8>? }

// What the next boot has to start.
internal spec fn State.due(self) -> [u8]? {
  match @status {
    :staged | :installing => @new_firmware else @old_firmware
    :on_trial | :reverting => @old_firmware else @new_firmware
    :restoring | :confirmed | :stranded => @new_firmware
    :idle | :refused | :reverted => @old_firmware
  }
}

// This doesn't call the code's `is_busy`, so that one slip can't change both.
spec fn State.is_busy(self) -> Bool { @status is :installing | :on_trial | :reverting | :restoring }

internal spec fn State.status_after_boot(self) -> Status {
  match @status {
    :staged | :installing if @new_firmware is not none => :on_trial
    :staged => :refused
    :installing | :on_trial if @old_firmware is none => :stranded
    :reverting if @old_firmware is none and @new_firmware is not none => :stranded
    :installing | :on_trial | :reverting => :reverted
    :restoring => :stranded
    else => @status
  }
}

spec fn State.status_after_install(self) -> Status {
  match @status {
    :staged if @new_firmware is none => :refused
    :staged | :installing => :on_trial
    else => @status
  }
}

// A boot keeps both firmwares, and takes the status some or all of the way.
internal spec fn State.may_boot_to(self, now: State) -> Bool {
  goal = @status_after_boot()
  is_on_the_way = match now.status {
    :installing => goal == :on_trial
    :on_trial => @status == :installing
    :reverting => goal == :reverted
    :restoring => @status == :reverting and goal == :stranded
    else => false
  }

  now == State { ..self, status: now.status }
    and (now.status == @status or is_on_the_way or now.status == goal)
}

internal spec fn state_of(contents: Contents, layout: Layout) -> State {
  if update_in(contents, layout) is some(update) { return update.state(contents) }
  idle_state(contents, layout)
}

internal spec fn idle_state(contents: Contents, layout: Layout) -> State {
  State {
    status: :idle,
    old_firmware: firmware_in(slot_bytes(contents, layout, :running)),
    new_firmware: none,
  }
}

spec fn update_in(contents: Contents, layout: Layout) -> Update? {
  latest = try latest_in(contents)
  request = try latest.entries(contents).request
  if not request.fits(layout) { return none }
  Update { layout, journal: latest, request, status: latest.entries(contents).status }
}

spec fn Update.state(self, contents: Contents) -> State {
  is_old_lost = @status is :restoring | :stranded
  State {
    status: @status,
    old_firmware: if is_old_lost { none } else { firmware_filling(@old_sectors(contents)) },
    new_firmware: @spare_copy(contents) else firmware_filling(@new_sectors(contents)),
  }
}

// An install with no old firmware never overwrites the spare slot. This is the copy of the update
// that's still there, unless it's damaged.
spec fn Update.spare_copy(self, contents: Contents) -> [u8]? {
  if @status != :installing or @request.old_sectors > 0 { return none }
  firmware_filling(slot_sectors(contents, @layout, :spare, @request.new_sectors))
}

spec fn Update.is_copied(self, contents: Contents) -> Bool {
  slot_sectors(contents, @layout, :running, @request.new_sectors)
    == slot_sectors(contents, @layout, :spare, @request.new_sectors)
}

spec fn Update.old_sectors(self, contents: Contents) -> [Buffer] {
  entries = @journal.entries(contents)
  match @status {
    :installing => @swap(:install).outgoing_sectors(entries.install_steps, contents)
    :reverting => @swap(:revert).incoming_sectors(entries.revert_steps, contents)
    :on_trial | :confirmed => slot_sectors(contents, @layout, :spare, @request.old_sectors)
    else => slot_sectors(contents, @layout, :running, @request.old_sectors)
  }
}

spec fn Update.new_sectors(self, contents: Contents) -> [Buffer] {
  entries = @journal.entries(contents)
  match @status {
    :installing => @swap(:install).incoming_sectors(entries.install_steps, contents)
    :reverting => @swap(:revert).outgoing_sectors(entries.revert_steps, contents)
    :on_trial | :confirmed | :stranded =>
      slot_sectors(contents, @layout, :running, @request.new_sectors)
    else => slot_sectors(contents, @layout, :spare, @request.new_sectors)
  }
}

spec fn Update.swap(self, direction: Direction) -> Swap { Swap(@layout, direction, @request) }

// The complete image that takes just these sectors.
spec fn firmware_filling(sectors: [Buffer]) -> [u8]? {
  opaque

  found = try image_in(joined(sectors))
  if found.sectors() == sectors.size { firmware_in(joined(sectors)) } else { none }
}

// The journals are as the installer, power cuts and a flipped bit could have left them. Blank ones
// are, and every call keeps them so. The other sectors may hold anything.
internal spec fn is_sound(contents: Contents, layout: Layout) -> Bool {
  if not journal.journals_are_sound(contents) { return false }
  update = update_in(contents, layout) else return true
  entries = update.journal.entries(contents)
  match update.status {
    :staged =>
      journal.has_no_marks(entries.install_steps) and journal.has_no_marks(entries.revert_steps)
    :installing => update.swap(:install).can_resume(update.journal, contents)
      and journal.has_no_marks(entries.revert_steps)
    :on_trial => journal.has_no_marks(entries.revert_steps)
    :reverting => update.swap(:revert).can_resume(update.journal, contents)
    else => true
  }
}

spec fn Update.is_on(self, contents: Contents) -> Bool {
  is_sound(contents, @layout) and update_in(contents, @layout) == self
}

// A swap or a copy has to have finished before what follows it is marked, and the old firmware is
// only given up if it's damaged.
spec fn Update.may_move_to(self, next: Status, contents: Contents) -> Bool {
  is_old_damaged = @state(contents).old_firmware is none
  match (@status, next) {
    (:staged, :installing | :refused) | (:on_trial, :confirmed | :reverting) => true
    (:on_trial, :stranded) => is_old_damaged
    (:installing, :on_trial) if @spare_copy(contents) is not none => @is_copied(contents)
    (:installing, :on_trial) => @swap(:install).is_finished(@journal, contents)
    (:reverting, :reverted) => @swap(:revert).is_finished(@journal, contents)
    (:reverting, :restoring) => @swap(:revert).is_finished(@journal, contents) and is_old_damaged
    (:restoring, :stranded) => @is_copied(contents)
    else => false
  }
}

proof fn a_status_mark_moves_no_firmware(update: Update, was: Contents, status: Status) {
  spec moved = Update { ..update, status }
  spec entries = update.journal.entries(was)

  require update.is_on(was) and (status == update.status or update.may_move_to(status, was))

  claim every now: Contents {
    if changes_only(update.journal.sector(), was, now)
        and update.journal.entries(now) == journal.Entries { ..entries, status } {
      moved.is_on(now) and moved.state(now) == State { ..update.state(was), status }
    }
  } by {
    sector = update.journal.sector()
    prove now[1 - sector] == was[1 - sector]
    journals_are_in_no_slot(update.layout, sector, was, now)
    swap.journals_hold_no_image(update.swap(:install), entries.install_steps, sector, was, now)
    swap.journals_hold_no_image(update.swap(:revert), entries.revert_steps, sector, was, now)
    swap.nothing_moves_before_a_mark(update.swap(:install), entries.install_steps, was)
    swap.nothing_moves_before_a_mark(update.swap(:revert), entries.revert_steps, was)
    prove moved.is_on(now)
  }
}

internal proof fn a_flip_moves_no_firmware(
  layout: Layout,
  sector: Int,
  was: Contents,
  now: Contents,
) {
  require is_sound(was, layout) and 0 <= sector < scratch_sector and changes_only(sector, was, now)
  require journal.journals_say_the_same(was, now)

  claim is_sound(now, layout) and state_of(now, layout) == state_of(was, layout)
  claim slot_bytes(now, layout, :spare) == slot_bytes(was, layout, :spare)
  claim filled_bytes(now, layout) == filled_bytes(was, layout)

  journals_are_in_no_slot(layout, sector, was, now)
  prove update_in(now, layout) == update_in(was, layout)
  if update_in(was, layout) is some(update) {
    entries = update.journal.entries(was)
    swap.journals_hold_no_image(update.swap(:install), entries.install_steps, sector, was, now)
    swap.journals_hold_no_image(update.swap(:revert), entries.revert_steps, sector, was, now)
  }
}

proof fn copying_needs_nothing_in_the_running_slot(update: Update, was: Contents) {
  require update.is_on(was) and (update.status == :restoring or update.spare_copy(was) is not none)

  claim every now: Contents {
    if swap.changes_only_the_running_slot(update.layout, was, now) {
      update.is_on(now)
        and update.state(now) == update.state(was)
        and update.spare_copy(now) == update.spare_copy(was)
    }
  } by {
    // The update is in the spare slot, and there's no old firmware to lose.
    prove slot_sectors(now, update.layout, :spare, update.request.new_sectors)
      == slot_sectors(was, update.layout, :spare, update.request.new_sectors)
  }
}

proof fn journals_are_in_no_slot(layout: Layout, sector: Int, was: Contents, now: Contents) {
  require sector < scratch_sector and changes_only(sector, was, now)

  claim every slot: Slot {
    every count: SectorCount {
      slot_sectors(now, layout, slot, count) == slot_sectors(was, layout, slot, count)
    }
  }
}

// Outside a swap, the firmware that the status puts in the running slot is the one to be found
// there.
internal proof fn the_slots_hold_the_firmware(contents: Contents, layout: Layout) {
  spec state = state_of(contents, layout)
  spec running = firmware_in(slot_bytes(contents, layout, :running))

  claim if state.status is :idle | :staged | :refused | :reverted {
    state.old_firmware is none or state.old_firmware == running
  }

  claim if state.status is :on_trial | :confirmed | :stranded {
    state.new_firmware is none or state.new_firmware == running
  }

  if update_in(contents, layout) is some(update) {
    only_its_own_sectors_matter(contents, layout, :running, update.request.old_sectors)
    only_its_own_sectors_matter(contents, layout, :running, update.request.new_sectors)
  }
}

proof fn only_its_own_sectors_matter(
  contents: Contents,
  layout: Layout,
  slot: Slot,
  count: SectorCount,
) {
  spec whole = slot_bytes(contents, layout, slot)
  spec sectors = slot_sectors(contents, layout, slot, count)

  require count <= layout.slot_sectors

  claim firmware_filling(sectors)
    == if image_in(whole)?.sectors() == count { firmware_in(whole) } else { none }

  prove joined(sectors) == whole[..count * sector_size]
}
