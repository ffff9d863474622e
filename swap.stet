// Exchanges the images in the two slots, a sector at a time.
//
// No step overwrites its own source, or the only copy of any part of either image. So a step that
// was cut short can always be done again from its start.

part proofs/swap

import ./device { Contents, Device, changes_only, slot_sectors }
import ./flash { Buffer, Interrupted, Layout, SectorCount, scratch_sector, sector_size }
import ./journal { Direction, Journal, Request, Step }

// Two sectors are compared in pieces of this size, so most that differ are told apart at once.
const piece_size = 256

// The incoming image goes to the running slot, and the outgoing one to the spare slot.
pub data Swap { layout: Layout, direction: Direction, incoming: SectorCount, outgoing: SectorCount }
  where incoming <= layout.slot_sectors and outgoing <= layout.slot_sectors

// Erases the sector `to`, and copies `from` into it.
pub data Transfer { from: Size, to: Size }

pub fn Swap.new(layout: Layout, direction: Direction, request: Request) -> Swap {
  require request.fits(layout)

  Request { new_sectors, old_sectors } = request
  match direction {
    :install => Swap { layout, direction, incoming: new_sectors, outgoing: old_sectors }
    :revert => Swap { layout, direction, incoming: old_sectors, outgoing: new_sectors }
  }
}

pub fn Swap.sectors(self) -> SectorCount { max(@incoming, @outgoing) }

// Returns what one step has to copy, if anything.
pub fn Swap.transfer(self, index: SectorCount, step: Step) -> Transfer? {
  require index < @sectors()

  running = @layout.sector(:running, index)
  spare = @layout.sector(:spare, index)
  if index < @incoming and index < @outgoing {
    return match step {
      :save => Transfer { from: running, to: scratch_sector }
      :load => Transfer { from: spare, to: running }
      :store => Transfer { from: scratch_sector, to: spare }
    }
  }

  // Past the end of the shorter image there's only one sector to keep, so it needs no scratch.
  match step {
    :load if index < @incoming => Transfer { from: spare, to: running }
    :store if index < @outgoing => Transfer { from: running, to: spare }
    else => none
  }
}

// Carries on from the journal's last mark, or from the start if there's none.
pub fn Swap.finish(self, edit device: Device, journal: Journal, edit buffer: Buffer)
    fails Interrupted {
  proved require if device.is_accurate() { @can_resume(journal, device.contents) }

  claim if device.is_accurate() { old device.is_accurate() }

  // Wherever the power fails, both images are whole, and are where the marks say they are.
  claim if device.is_accurate() {
    @loses_nothing(journal, old device.contents, device.contents)
  }

  // If it doesn't fail, each image is in the other's slot.
  claim if device.is_accurate() and succeeds { @is_finished(journal, device.contents) }

  // The only copies that are made are the plan's, for steps that have no mark.
  claim before Transfer.run(transfer, _, _) {
    last Journal.is_step_done(_, _, direction, index, step) returned is_done
      and not is_done
      and direction == @direction
      and index < @sectors()
      and @transfer(index, step) == transfer
  }

  // A step isn't marked until its copy has finished.
  claim before Journal.mark_step(_, _, _, index, step) {
    index < @sectors()
      and (@transfer(index, step) is none
        or (last Transfer.run(transfer, _, _) returned _ and @transfer(index, step) == transfer))
  }

  // A sector that was skipped isn't compared again. If it had been damaged since, exchanging it now
  // would overwrite what a later one has left in the scratch sector.
  for index in @last_begun(edit device, journal)..@sectors() {
    invariant if device.is_accurate() {
      old device.is_accurate()
        and @loses_nothing(journal, old device.contents, device.contents)
        and @has_reached(journal, device.contents, index)
    }

    @exchange(edit device, journal, index, edit buffer)
  }

  proof if device.is_accurate() { reaching_the_end_finishes(self, journal, device.contents) }
}

// Returns the last sector whose exchange has begun, or else the first one.
fn Swap.last_begun(self, edit device: Device, journal: Journal) -> SectorCount fails Interrupted {
  spec marks = @marks(journal, old device.contents)

  proved require if device.is_accurate() { @can_resume(journal, device.contents) }

  claim if device.is_accurate() { old device.is_accurate() }
  claim if device.is_accurate() and succeeds { result == last_marked(marks, @sectors()) }

  for index in reverse 0..@sectors() {
    invariant if device.is_accurate() {
      old device.is_accurate() and every later in index..@sectors() { marks[later] == 0 }
    }

    if journal.is_step_done(edit device, @direction, index, :save) { return index }
  }

  0
}

// Does the steps of one sector that have no marks, unless it's the same in both slots.
fn Swap.exchange(
  self,
  edit device: Device,
  journal: Journal,
  index: SectorCount,
  edit buffer: Buffer,
) fails Interrupted {
  require index < @sectors()
  proved require if device.is_accurate() {
    @can_resume(journal, device.contents) and @has_reached(journal, device.contents, index)
  }

  claim if device.is_accurate() { old device.is_accurate() }
  claim if device.is_accurate() {
    @loses_nothing(journal, old device.contents, device.contents)
  }

  claim if device.is_accurate() and succeeds { @has_reached(journal, device.contents, index + 1) }

  has_begun = journal.is_step_done(edit device, @direction, index, :save)
  if not has_begun and slots_agree(edit device, @layout, index, edit buffer) { return }

  for at, step in Step.all {
    invariant if device.is_accurate() {
      old device.is_accurate()
        and @loses_nothing(journal, old device.contents, device.contents)
        and @has_reached(journal, device.contents, index)
        and @marks(journal, device.contents)[index] >= at
    }

    if journal.is_step_done(edit device, @direction, index, step) { continue }
    @take_step(edit device, journal, index, step, edit buffer)
  }
}

fn Swap.take_step(
  self,
  edit device: Device,
  journal: Journal,
  index: SectorCount,
  step: Step,
  edit buffer: Buffer,
) fails Interrupted {
  require index < @sectors()
  proved require if device.is_accurate() { @is_next(journal, device.contents, index, step) }

  claim if device.is_accurate() { old device.is_accurate() }
  claim if device.is_accurate() {
    @loses_nothing(journal, old device.contents, device.contents)
  }

  claim if device.is_accurate() and succeeds {
    @has_reached(journal, device.contents, index)
      and @marks(journal, device.contents)[index] == Int(step) + 1
  }

  spec start = device.contents
  if @transfer(index, step) is some(transfer) {
    proof if device.is_accurate() {
      a_step_overwrites_nothing_needed(self, journal, start, index, step, transfer)
    }

    transfer.run(edit device, edit buffer)
  }

  proof if device.is_accurate() {
    a_copied_step_can_be_marked(self, journal, device.contents, index, step)
  }

  journal.mark_step(edit device, @direction, index, step)
}

// Copies the spare slot's first sectors to the running slot. Its source never changes, so it needs
// no marks, and after a cut it skips the sectors that are already right.
pub fn copy_to_running(
  edit device: Device,
  layout: Layout,
  sectors: SectorCount,
  edit buffer: Buffer,
) fails Interrupted {
  require sectors <= layout.slot_sectors

  claim if device.is_accurate() { old device.is_accurate() }
  claim changes_only_the_running_slot(layout, old device.contents, device.contents)
  claim if device.is_accurate() and succeeds {
    slot_sectors(device.contents, layout, :running, sectors)
      == slot_sectors(device.contents, layout, :spare, sectors)
  }

  for index in 0..sectors {
    invariant changes_only_the_running_slot(layout, old device.contents, device.contents)
    invariant if device.is_accurate() {
      old device.is_accurate() and every done in 0..index {
        device.contents[layout.sector(:running, done)].bytes
          == device.contents[layout.sector(:spare, done)].bytes
      }
    }

    if slots_agree(edit device, layout, index, edit buffer) { continue }
    transfer = Transfer { from: layout.sector(:spare, index), to: layout.sector(:running, index) }
    transfer.run(edit device, edit buffer)
  }
}

fn Transfer.run(self, edit device: Device, edit buffer: Buffer) fails Interrupted {
  proved require @from < device.contents.size and @to < device.contents.size

  claim if device.is_accurate() { old device.is_accurate() }
  claim changes_only(@to, old device.contents, device.contents)
  claim if device.is_accurate() and succeeds {
    device.contents[@to].bytes == (old device.contents)[@from].bytes
  }

  device.read(@from, 0, edit buffer)

  // A sector that looks blank is erased too, since its last erase may have been cut short.
  device.erase(@to)
  device.write(@to, 0, buffer)
}

fn slots_agree(edit device: Device, layout: Layout, index: SectorCount, edit buffer: Buffer) -> Bool
    fails Interrupted {
  spec running = (old device.contents)[layout.sector(:running, index)].bytes
  spec spare = (old device.contents)[layout.sector(:spare, index)].bytes

  require index < layout.slot_sectors

  claim if device.is_accurate() { old device.is_accurate() }
  claim if device.is_accurate() and succeeds { result == (running == spare) }

  for piece in 0..sector_size / piece_size {
    invariant if device.is_accurate() {
      old device.is_accurate() and running[..piece * piece_size] == spare[..piece * piece_size]
    }

    offset = piece * piece_size
    device.read(layout.sector(:running, index), offset, edit buffer[..piece_size])
    device.read(layout.sector(:spare, index), offset, edit buffer[piece_size..2 * piece_size])
    prove if device.is_accurate() {
      buffer[..piece_size] == running[offset..offset + piece_size]
        and buffer[piece_size..2 * piece_size] == spare[offset..offset + piece_size]
    }

    if buffer[..piece_size] != buffer[piece_size..2 * piece_size] { return false }
  }

  true
}
