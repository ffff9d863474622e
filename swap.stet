// Exchanges the images in the two slots, a sector at a time.
//
// No step overwrites its own source, or the only copy of any part of either image. So a step that
// was cut short can always be done again from its start.

import ./device { Device }
import ./flash { Buffer, Interrupted, Layout, SectorCount, scratch_sector, sector_size }
import ./journal { Direction, Journal, Request, Step }

// Two sectors are compared in pieces of this size, so most that differ are told apart at once.
const piece_size = 256

// The incoming image goes to the running slot, and the outgoing one to the spare slot.
pub data Swap { layout: Layout, direction: Direction, incoming: SectorCount, outgoing: SectorCount }
  where incoming <= layout.slot_sectors and outgoing <= layout.slot_sectors

// Erases the sector `to`, and copies `from` into it.
pub data Transfer { from: Size, to: Size }

pub fn Swap.new(layout: Layout, direction: Direction, request: Request) -> Swap {
  require request.fits(layout)

  Request { new_sectors, old_sectors } = request
  match direction {
    :install => Swap { layout, direction, incoming: new_sectors, outgoing: old_sectors }
    :revert => Swap { layout, direction, incoming: old_sectors, outgoing: new_sectors }
  }
}

pub fn Swap.sectors(self) -> SectorCount { max(@incoming, @outgoing) }

// Returns what one step has to copy, if anything.
pub fn Swap.transfer(self, index: SectorCount, step: Step) -> Transfer? {
  require index < @sectors()

  running = @layout.sector(:running, index)
  spare = @layout.sector(:spare, index)
  if index < @incoming and index < @outgoing {
    return match step {
      :save => Transfer { from: running, to: scratch_sector }
      :load => Transfer { from: spare, to: running }
      :store => Transfer { from: scratch_sector, to: spare }
    }
  }

  // Past the end of the shorter image there's only one sector to keep, so it needs no scratch.
  match step {
    :load if index < @incoming => Transfer { from: spare, to: running }
    :store if index < @outgoing => Transfer { from: running, to: spare }
    else => none
  }
}

// Carries on from the journal's last mark, or from the start if there's none.
pub fn Swap.finish(self, edit device: Device, journal: Journal, edit buffer: Buffer)
    fails Interrupted {
  proved require not device.is_accurate

  claim not device.is_accurate

  // The only copies that are made are the plan's, for steps that have no mark.
  claim before Transfer.run(transfer, _, _) {
    last Journal.is_step_done(_, _, direction, index, step) returned is_done
      and not is_done
      and direction == @direction
      and index < @sectors()
      and @transfer(index, step) == transfer
  }

  // A step isn't marked until its copy has finished.
  claim before Journal.mark_step(_, _, _, index, step) {
    index < @sectors()
      and (@transfer(index, step) is none
        or (last Transfer.run(transfer, _, _) returned _ and @transfer(index, step) == transfer))
  }

  // A sector that was skipped isn't compared again. If it had been damaged since, exchanging it now
  // would overwrite what a later one has left in the scratch sector.
  for index in @last_begun(edit device, journal)..@sectors() {
    invariant not device.is_accurate

    has_begun = journal.is_step_done(edit device, @direction, index, :save)
    if not has_begun and slots_agree(edit device, @layout, index, edit buffer) { continue }

    for step in Step.all {
      invariant not device.is_accurate

      if journal.is_step_done(edit device, @direction, index, step) { continue }
      if @transfer(index, step) is some(transfer) { transfer.run(edit device, edit buffer) }
      journal.mark_step(edit device, @direction, index, step)
    }
  }
}

// Returns the last sector whose exchange has begun, or else the first one.
fn Swap.last_begun(self, edit device: Device, journal: Journal) -> SectorCount fails Interrupted {
  for index in reverse 0..@sectors() {
    if journal.is_step_done(edit device, @direction, index, :save) { return index }
  }

  0
}

fn Transfer.run(self, edit device: Device, edit buffer: Buffer) fails Interrupted {
  proved require @from < device.contents.size and @to < device.contents.size

  device.read(@from, 0, edit buffer)

  // A sector that looks blank is erased too, since its last erase may have been cut short.
  device.erase(@to)
  device.write(@to, 0, buffer)
}

fn slots_agree(edit device: Device, layout: Layout, index: SectorCount, edit buffer: Buffer) -> Bool
    fails Interrupted {
  require index < layout.slot_sectors

  for piece in 0..sector_size / piece_size {
    offset = piece * piece_size
    device.read(layout.sector(:running, index), offset, edit buffer[..piece_size])
    device.read(layout.sector(:spare, index), offset, edit buffer[piece_size..2 * piece_size])
    if buffer[..piece_size] != buffer[piece_size..2 * piece_size] { return false }
  }

  true
}
