// This file is only here for its proofs.

import ./device { Bit, Contents, Debris, Device, Tally, blank_sector, slot_bytes }
import ./flash { Flash, Interrupted, Layout, scratch_sector, sector_size }
import ./fwswap { Boot, Download, NoFirmware, Progress }
import ./fwswap { filled_bytes, is_sound, progress_in, saved_of, state_of }
import ./image { firmware_in, image_in }
import ./journal
import ./simulator { Chip }

// A machine that leaves the factory with complete firmware, and then makes the installer's real
// calls in any order. Its chip may fail at any operation, any number of times, and between any two
// calls a bit may flip in a journal, or ahead of an open download. Every method keeps the claims
// below, so those of `Machine.boot` hold after any history.
pub type Machine {
  layout: Layout,
  device: Device,
  download: Download? = none,
  trial: Trial = :not_yet,
  // The factory's firmware, or else the last to be confirmed.
  trusted: ProofOnly<List<u8>>,
  // The bytes that were sent for the latest image, over all of its tries. Resuming goes back to the
  // byte that it says to send from.
  sent: ProofOnly<List<u8>> = proof_only([]),
}
  claim if @device.is_accurate() { is_sound(@device.contents, @layout) }
  // The trusted firmware is always on the chip, and so is an update until its trial is over.
  claim if @device.is_accurate() {
    state = state_of(@device.contents, @layout)
    match state.status {
      :staged | :installing | :on_trial => state.old_firmware == @trusted
        and state.new_firmware is some(update)
        and firmware_in(@sent) == update
      :idle | :reverting | :reverted => state.old_firmware == @trusted
      :confirmed => state.new_firmware == @trusted
      :restoring | :refused | :stranded => false
    }
  }
  claim if @device.is_accurate() {
    status = state_of(@device.contents, @layout).status
    match @trial {
      :not_yet => true
      :running => status == :on_trial and @download is none
      :over => status is not (:staged | :installing) and @download is none
    }
  }
  claim if @device.is_accurate() and @download is some(download) {
    download.layout == @layout
      and download.is_open(@device.contents)
      and (download.is_spoiled or download.received(@device.contents) == @sent)
  }
  // What's saved is what was sent, and only downloading or clearing changes it.
  claim if @device.is_accurate() { filled_bytes(@device.contents, @layout).is_prefix_of(@sent) }
  claim every method except [begin, resume, write, finish, clear] {
    if @device.is_accurate() {
      filled_bytes(@device.contents, @layout) == filled_bytes(old @device.contents, @layout)
    }
  }
  claim every method except [confirm] { @trusted == old @trusted }

// Whether a boot has started the latest download.
type Trial = not_yet | running | over

// Only the journals have to be blank.
pub fn Machine.new(
  layout: Layout,
  contents: ProofOnly<Contents>,
  firmware: ProofOnly<List<u8>>,
  debris: ProofOnly<Debris>,
) -> Machine {
  proved require contents[0] == blank_sector() and contents[1] == blank_sector()
  proved require firmware_in(slot_bytes(contents, layout, :running)) == firmware

  claim result.device.is_accurate() and result.trusted == firmware

  proof journal.a_blank_sector_has_no_journal()
  device = Device(contents, debris, proof_only(Tally { count: 0 }))
  Machine { layout, device, trusted: firmware }
}

// Each cut can leave something different.
pub fn Machine.plan_cut(edit self, debris: ProofOnly<Debris>) {
  @device = Device(@device.contents, debris, @device.wrong_reads)
}

pub fn Machine.flip(edit self, sector: Size, bit: Bit) {
  proved require sector < scratch_sector and @device.contents[sector].may_flip(bit)
  proved require not journal.completes_a_forgery(
    @device.contents[sector].flipped(bit),
    @device.contents,
  )

  // The status and both firmwares stay as they were, and each call's claims go by those.
  claim if @device.is_accurate() {
    state_of(@device.contents, @layout) == state_of(old @device.contents, @layout)
  }

  spec now = @device.contents.with_item_at(sector, @device.contents[sector].flipped(bit))
  proof if @device.is_accurate() {
    journal.a_flip_changes_no_journal(@device.contents, sector, bit)
    fwswap.a_flip_moves_no_firmware(@layout, sector, @device.contents, now)
  }

  @device = Device(proof_only(now), @device.debris, @device.wrong_reads)
}

// Flips a bit in one of the spare slot's sectors, in a byte that the download has yet to write.
pub fn Machine.flip_ahead(edit self, index: Size, bit: Bit) {
  proved require @is_downloading() and index < @layout.slot_sectors
  proved require @sent.size <= index * sector_size + bit.at

  spec (was, sector) = (@device.contents, @layout.sector(:spare, index))
  proof if @device.is_accurate() and @download is some(download) {
    fwswap.what_is_ahead_is_not_needed(download, was, index, bit)
  }

  spec now = was.with_item_at(sector, was[sector].flipped(bit))
  @device = Device(proof_only(now), @device.debris, @device.wrong_reads)
}

pub fn Machine.boot(edit self) -> Boot {
  // Whatever cuts there have been, the machine runs every byte of the trusted firmware, or of an
  // update that hasn't been started before.
  claim if @device.is_accurate() { never fails NoFirmware(_) }
  claim if @device.is_accurate() and succeeds {
    running = slot_bytes(@device.contents, @layout, :running)[..result.image.size]
    if result.status == :on_trial {
      firmware_in(@sent) == running and old @trial == :not_yet and @trial == :running
    } else {
      running == @trusted
    }
  }

  @download = none  // A reset loses what was in memory.
  if @trial == :running { @trial = :over }
  started = fwswap.boot_on(edit @device, @layout)
  if started.status == :on_trial { @trial = :running }
  started
}

// Returns false if the power failed.
pub fn Machine.confirm(edit self) -> Bool {
  claim if @device.is_accurate() { succeeds }

  // The update is trusted from now on if it confirmed itself. Nothing else ever is.
  claim if @device.is_accurate() and succeeds and result and old @trial == :running {
    firmware_in(@sent) == @trusted
  }

  claim if @device.is_accurate() and @trusted != old @trusted {
    firmware_in(@sent) == @trusted and state_of(old @device.contents, @layout).status == :on_trial
  }

  proof fwswap.the_slots_hold_the_firmware(@device.contents, @layout)

  // A download is only open outside a trial, when `confirm` changes nothing.
  proof if @device.is_accurate() and @download is some(download) {
    fwswap.an_open_download_is_idle(download, @device.contents)
    prove state_of(@device.contents, @layout).status == :idle
  }

  var has_power = true
  if @trial == :running { @trial = :over }
  fwswap.confirm_on(edit @device, @layout) catch Interrupted(_) { has_power = false }
  spec state = state_of(@device.contents, @layout)
  @trusted =
    proof_only(if state.status == :confirmed { state.new_firmware else [] } else { @trusted })
  has_power
}

pub fn Machine.begin(edit self) {
  proved require not journal.forges_a_journal(@device.debris, @device.contents)

  proof fwswap.the_slots_hold_the_firmware(@device.contents, @layout)
  @download = none
  @download = Download.begin_on(edit @device, @layout, kept: 0)
  (@trial, @sent) = (:not_yet, proof_only([]))
}

// Returns the byte from which to send.
pub fn Machine.resume(edit self, header: [u8]) -> Size {
  proved require not journal.forges_a_journal(@device.debris, @device.contents)

  // It only carries on after bytes that were sent before, for an image with this very header.
  claim if @device.is_accurate() and succeeds {
    result <= (old @sent).size
      and @sent == (old @sent)[..result]
      and (result == 0 or @sent[..24] == header[..24])
  }

  spec carried = saved_of(filled_bytes(@device.contents, @layout), header, @layout)
  proof fwswap.the_slots_hold_the_firmware(@device.contents, @layout)
  @download = none
  (download, from) = Download.resume_on(edit @device, @layout, header)
  @download = download
  (@trial, @sent) = (:not_yet, proof_only(carried))
  from
}

pub fn Machine.progress(edit self) -> Progress? {
  // The bytes that it calls saved are on the chip, and are just those that were sent.
  claim if @device.is_accurate() and succeeds and result is some(found) {
    found.saved <= @sent.size
      and slot_bytes(@device.contents, @layout, :spare)[..found.saved] == @sent[..found.saved]
      and progress_in(@sent[..found.saved], @layout) == found
  }

  // Short of a cut, that's all of the image's whole sectors that were sent.
  claim if @device.is_accurate() and succeeds and @is_downloading() {
    result == progress_in(@sent, @layout)
  }

  proof if @device.is_accurate() and @download is some(download) {
    fwswap.whole_sectors_are_filled(download, @device.contents)
  }

  fwswap.progress_on(edit @device, @layout, header: none)
}

spec fn Machine.is_downloading(self) -> Bool {
  @download is some(download) and not download.is_spoiled
}

pub fn Machine.write(edit self, chunk: [u8]) {
  edit download = @download else return
  proof if @device.is_accurate() { fwswap.an_open_download_is_idle(download, @device.contents) }

  // Part of a chunk that's cut may be saved.
  spec was_spoiled = download.is_spoiled
  download.write_on(edit @device, chunk) catch failure {
    @sent = proof_only(if download.is_spoiled and not was_spoiled { @sent + chunk } else { @sent })
    fail failure
  }

  @sent = proof_only(@sent + chunk)
}

pub fn Machine.finish(edit self) {
  // What's staged only depends on the bytes that were sent, however many tries that took.
  claim if @device.is_accurate() and (old self).is_downloading() and not fails Interrupted(_) {
    state = state_of(@device.contents, @layout)
    succeeds == (image_in(@sent) is not none)
      and (state.status == :staged) == succeeds
      and state.new_firmware == firmware_in(@sent)
  }

  download = @download.take() else return
  proof if @device.is_accurate() { fwswap.an_open_download_is_idle(download, @device.contents) }
  _ = download.finish_on(edit @device)
}

pub fn Machine.clear(edit self) {
  proved require not journal.forges_a_journal(@device.debris, @device.contents)

  claim slot_bytes(@device.contents, @layout, :running)
    == slot_bytes(old @device.contents, @layout, :running)

  // Nothing is left to read. And only what's in `sent` is ever saved, staged or given a trial, so
  // nothing that was sent before can come back.
  claim if @device.is_accurate() and succeeds {
    @sent.size == 0
      and state_of(@device.contents, @layout).status == :idle
      and fwswap.is_all_clear(@device.contents, @layout)
  }

  proof fwswap.the_slots_hold_the_firmware(@device.contents, @layout)
  @download = none
  _ = fwswap.clear_spare_on(edit @device, @layout)
  (@trial, @sent) = (:not_yet, proof_only([]))
}

pub type Call = boot | confirm | status | progress | stage | begin | resume | write | finish | clear

// No call panics, whatever the chip answers. The claim isn't on the calls themselves, where it
// would also cover the simulated chip, which panics on purpose.
pub fn make_any_call(call: Call, layout: Layout, bytes: [u8], take download: Download) {
  claim never panics
  claim terminates
  claim if fails Interrupted(_) {
    Flash.read failed _ or Flash.write failed _ or Flash.erase failed _
  }

  match call {
    :boot => _ = fwswap.boot(layout)
    :confirm => fwswap.confirm(layout)
    :status => _ = fwswap.status(layout)
    :progress => _ = fwswap.progress(layout)
    :stage => _ = fwswap.stage(layout, bytes)
    :begin => _ = Download.begin(layout)
    :resume => _ = Download.resume(layout, bytes)
    :write => download.write(bytes)
    :finish => _ = download.finish()
    :clear => _ = fwswap.clear_spare(layout)
  }
}

// Calls to a port whose provider is unknown count as allocating, so this uses the simulated chip.
pub fn update_without_a_heap(edit chip: Chip, layout: Layout, bytes: [u8]) {
  claim never allocates

  with Flash = edit chip {
    _ = fwswap.stage(layout, bytes)
    _ = fwswap.progress(layout)
    _ = Download.resume(layout, bytes)
    _ = fwswap.boot(layout)
    _ = fwswap.status(layout)
    fwswap.confirm(layout)
    _ = fwswap.clear_spare(layout)
  }
}
