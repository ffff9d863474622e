// Gives up what the spare slot holds, which is how a download and a clearing both begin.

part of fwswap

// Why the spare slot can't be cleared or take a download, however good its image is.
pub type DownloadError =
  | busy       // The last update hasn't been confirmed or reverted yet.
  | abandoned  // This download was cut, met a flipped bit or was replaced, or the slot was cleared.

pub DownloadError is Shown {
  fn text(self) -> Text {
    match self {
      :busy => "the last update hasn't been confirmed or reverted"
      :abandoned => "the download was abandoned, and has to be resumed or begun again"
    }
  }
}

// A machine is busy while its spare slot holds something that it may still have to run.
table is_busy(status: Status) -> Bool {
  :installing or :on_trial or :reverting or :restoring                 => true
  :idle or :staged or :refused or :confirmed or :reverted or :stranded => false
}

// The call has looked up the latest update, and no status that it has read is a busy one.
spec fn found_not_busy() -> Bool {
  (last Journal.latest returned latest and read_update(latest: latest) returned _)
    and every Journal.status(_, _) returned found {
      found is not (:installing | :on_trial | :reverting | :restoring)
    }
}

// Starts a new journal, which keeps just the spare slot's first `kept` sectors. That cancels any
// update that's staged, and abandons any download that's open.
fn give_up_spare(edit device: Device, layout: Layout, kept: SectorCount) -> Journal
    fails DownloadError | Interrupted {
  spec was = state_of(old device.contents, layout)
  spec carried = slot_bytes(old device.contents, layout, :spare)[..kept * sector_size]

  require kept <= layout.slot_sectors
  proved require if device.is_accurate() {
    is_sound(device.contents, layout)
      and not journal.forges_a_journal(device.debris, device.contents)
  }

  claim if device.is_accurate() {
    old device.is_accurate() and is_sound(device.contents, layout)
  }

  claim if device.is_accurate() and not fails Interrupted(_) { fails == was.is_busy() }
  claim if device.is_accurate() and succeeds {
    result == journal.successor(latest_in(old device.contents))
      and latest_in(device.contents) == result
      and result.is_fresh(device.contents)
      and result.has_filled(device.contents, kept)
  }

  claim device.contents[scratch_sector..] == (old device.contents)[scratch_sector..]

  // Either nothing has changed, or the running firmware and the kept sectors are all that count.
  claim if device.is_accurate() {
    (now, filled) = (state_of(device.contents, layout), filled_bytes(device.contents, layout))
    (fails and now == was and filled == filled_bytes(old device.contents, layout))
      or (not was.is_busy()
        and now == idle_state(old device.contents, layout)
        and filled == carried)
  }

  latest = Journal.latest(edit device)
  if is_busy(read_update(edit device, layout, latest)?.status else :idle) {
    fail DownloadError.busy
  }

  proof if device.is_accurate() { a_new_journal_moves_no_firmware(layout, device.contents) }
  Journal.start(edit device, latest, kept)
}
