# fwswap
fwswap installs firmware updates on a machine that can lose power at any moment. It checks an update, swaps it with the running firmware, and gives it one trial boot. Unless the new firmware confirms itself, the next boot swaps the old one back. The package comes with a simulated flash chip, whose power you can cut in the middle of any write or erase.

## Install, confirm and revert an update
Start in the folder above this one, which these commands call `fwswap`, and make a program that uses the package. The first time, `stet add` takes a few minutes.

```sh
stet new brewer tool empty
cd brewer
stet add ../fwswap me/fwswap
```

Put this in src/main.stet. On a real machine, the bootloader calls `boot` once at each reset, and the firmware makes the other calls.

```stet
import me/fwswap
import me/fwswap/flash { Flash, Interrupted, Layout }
import me/fwswap/image
import me/fwswap/simulator { Chip, Cut }

const layout = Layout { slot_sectors: 96 }  // Each slot has 384 KiB.

fn switch_on() {
  started = fwswap.boot(layout)
  Console.print("v{started.image.version} is {started.status}")
}

fn main() {
  var chip = Chip(layout, image.pack(1, "espresso"))
  _ = with Flash = edit chip { fwswap.stage(layout, image.pack(2, "ristretto")) }

  // The power fails in the fifth operation of the install, which is erasing v1.
  chip.plug_in(Cut { after: 4, tear: :noise })
  with Flash = edit chip { switch_on() } catch Interrupted(_) { Console.print("the power failed") }

  chip.plug_in()
  with Flash = edit chip {
    // The next boot finishes the install. v2 confirms itself, and so it stays.
    switch_on()
    fwswap.confirm(layout)
    switch_on()

    // v3 doesn't confirm itself, and so the boot after its trial brings v2 back.
    _ = fwswap.stage(layout, image.pack(3, "cold brown water"))
    switch_on()
    switch_on()
  }
}
```

Then run it with `stet run`. It prints this.

```text
the power failed
v2 is on_trial
v2 is confirmed
v3 is on_trial
v2 is reverted
```

Your build makes each image with `image.pack`, which adds a 24-byte header with a version, a size and a CRC-64. An image is *complete* if its header is right, its bytes are all there, and its checksum matches. `stage` checks that, writes the image to the spare slot, and asks the next boot to install it. `boot` finishes any install or revert, and returns the image that's ready to start. The new firmware should call `confirm` once it knows that it works.

To use a real chip, provide the `Flash` port in flash.stet. For a longer story, on an espresso machine, run `stet run demo/main.stet` in this folder.

### Follow an update
`fwswap.status(layout)` says how far the latest update has got. It's `idle` until one is `staged`, and then `installing` and `on_trial`. An update is *settled* once it has ended in one of four ways.
- It's `confirmed` if it confirmed itself.
- It's `reverted` if it didn't, after a time of `reverting`.
- It's `refused` if the boot found it damaged before the install.
- It's `stranded`, and stays unconfirmed, if the old firmware is missing or damaged. If that only shows at the end of the revert, the update is copied back, and the status is `restoring` meanwhile.

A machine is *busy* during an install, a trial, a revert or a restore, since it may still have to run what's in the spare slot. A download or a clearing then fails with `DownloadError.busy`.

### Download in pieces, and resume
An image doesn't have to fit in memory. `Download.begin(layout)` starts a download from its first byte, `write` takes each chunk, and `finish` checks the image and stages it. Each whole sector is saved as it's written, and survives cuts, boots and dropping the download. `fwswap.progress(layout)` gives an unfinished download's `version`, `size` and `saved` bytes, or none if nothing is saved.

To carry on, call `resume` in place of `begin`, and send from the byte that it returns. That's 0 unless all 24 bytes of the header match the saved one, so the same code serves for first tries and retries.

```stet
fn fetch(bytes: [u8]) {
  var (download, from) = fwswap.Download.resume(layout, bytes[..image.header_size])
  for packet in bytes[from..].chunks(4096) { download.write(packet) }
  _ = download.finish()
}
```

Beginning or resuming abandons any download that's still open, and gives up any update that's staged. Progress ends when the image is staged, when a download starts from the first byte, as `stage` always does, when the spare slot is cleared, or when `finish` finds a wrong checksum.

If a bit flips ahead of an open download, in the sector that it has begun, a chunk that would land on it fails with `DownloadError.abandoned`. The download stays abandoned, and resuming carries on from the start of that sector. A flip that no chunk reaches changes nothing.

### Remove a withdrawn release
An unfinished download, a reverted update or replaced firmware stays readable in the spare slot, and part of it may be in the scratch sector. `fwswap.clear_spare(layout)` erases whichever of those sectors don't read as erased, and returns how many that was. It also cancels a staged update, ends any progress and abandons any open download. The status is then `idle`, the next boot is an ordinary one, and updates work as before.

To remove the old firmware during a trial, confirm the new one first. To remove the new one, reboot first. If the power fails, clear again, because the status turns `idle` before the job is done.

## How it uses the chip
Sectors are 4 KiB, and a slot can have up to 284 of them (1.1 MiB).

    | journal 0 | journal 1 | scratch | running slot … | spare slot … |

Each pair of sectors is exchanged in three steps: running to scratch, spare to running, and scratch to spare. A mark in the journal follows each step, and no step overwrites its own source, so a boot just repeats the first one that has no mark. Updates take turns with the two journals, so that a half-finished erase can't spoil the one that counts.

The installer is sparing with erases.
- A download erases one journal, and each sector that it fills. Resuming erases the other journal, so an interruption wastes at most two erases, apart from those for bytes past the image's end.
- A swap takes three erases for a sector that differs, one for a sector that only one image reaches, and none for a sector that's the same in both slots. A cut costs at most one more. The scratch sector takes a third of them, so it wears first.
- A restore takes one erase for each sector that differs.
- Every clearing erases one journal, which it doesn't count, so don't clear at every boot.

## Limits
### What you have to do
- **Give every call the same layout,** in the bootloader and in every firmware. Nothing checks it, and with the wrong one a download or a clearing can erase the running firmware.
- **Make one call at a time,** since calls that overlap can write over each other.
- **Give each build its own version.** Two builds of one version and size can have the same header, and they always do if each payload ends with its own CRC-64/XZ. Resuming one then keeps what was saved of the other, and if that was all of it, the wrong build is installed with no warning.
- **Have your `Flash` provider read back each write and erase,** and fail with `Interrupted` if a bit is wrong. That counts as a cut and loses neither image, though a swap can't get past that sector for as long as it fails. If the provider reports success anyway, one worn cell in the running slot can destroy both images. One in the scratch sector or the spare slot can destroy the image that's being swapped out, which in an install is your way back.
- **Erase both journals too if you reflash a machine by hand.** Otherwise the next boot carries on with the update that they describe, and may swap your firmware out or leave none.

### What it doesn't do
- The checksum catches accidents, and isn't a signature. That it catches a change to the size field, or to several bytes, is a matter of odds.
- Once an update is settled, there's no falling back on the spare slot. If the running firmware is then damaged, `boot` fails with `NoFirmware`.
- Beginning, resuming and clearing give up a staged update even if the running firmware is damaged or missing. The machine then has nothing to boot until another is staged.
- Saved bytes aren't checked until the download is finished. `progress` takes its version and size from the saved header, so a flipped bit there, or a wrong read of it, can change them.
- Clearing leaves the running slot alone, so the tail of a longer image stays there, past the end of the running one. That may be of an earlier firmware, or of an update that was reverted.
- Clearing skips a sector whose erase was cut, if it reads as erased. On a real chip, such cells may later read as they did before.
- A check that passes isn't repeated, so a wrong read that hides real damage isn't noticed. A wrong read of a journal, or of a sector that's being compared or copied, can cost firmware.

### Flipped bits in a journal
The journals can stand one bit that flips between two calls. Any of these can destroy both images.
- Two bits are wrong. A bit stays wrong until its journal is erased, which is at every second download, resuming or clearing. Where a flip costs one image, a wrong bit in the other counts as the second.
- A bit flips back, in or next to a byte whose write was cut.
- A bit flips in a write that was cut in `begin`, `resume`, `write` or `clear_spare`.

If one bit flips once in a write that was cut in `finish`, a boot or `confirm`, the machine still boots complete firmware. It still gives one trial at most, and a `confirm` that ended a trial with no cut still stands. But the flip may change whether that write counts, which can cost the following, along with the writes and erases that they take.

| The cut was in | What the flip can cost |
|-|-|
| `finish` | Until the install begins, a staged update may go back to being unfinished, or the other way round, so a machine that had no firmware may still have none. A refused update may also go back to being unfinished. Progress that had ended may come back, and progress with a wrong checksum may end. |
| `confirm` | Until the next download or clearing, an update that was kept may be reverted after all, even if it has booted and called `confirm` since. One that wasn't kept may be kept, until its revert has marked a step. |
| The mark of a step, in a swap that hasn't ended | One image may be lost, unless it's an install with no old firmware. Either the old firmware boots, or the update stays unconfirmed. The status may then be wrong about which is running, so go by the image that `boot` returns. |
| The mark of a status, in a boot | The status may go a step back or forward. That may use up the trial, make the machine busy until the next boot, or end a restore as `reverted` though the update is running. |

## What's proved
The proofs are of the installer's real code, for every layout and image, and for a power cut in any operation. They assume that you keep to the limits above, and all but the last group assume that the chip behaves as device.stet says. That is, a write or an erase that succeeds has taken effect, a cut write clears any subset of its bits, a cut erase leaves any bytes in its own sector, and a read returns what was left. They allow a journal one flipped bit that isn't in a write that was cut, but no flip during a call. They also rely on std's proof of its CRC, and assume that a cut erase doesn't leave a new valid record in a journal, or one that a flip completes. For random bytes, the odds of that are 1 in 2^95.

### Over a machine's whole life
Take a machine that leaves the factory with complete firmware and blank journals, and whose images are only harmed by cuts and by flips ahead of an open download. proved.stet puts it through any series of calls.

Every boot that isn't cut starts, byte for byte, either the last confirmed firmware (at first the factory's) or the latest download, on trial. The confirmed firmware stays whole on the chip until another is confirmed. A download gets one trial at most. It stays if its `confirm` succeeds, is reverted if it makes none, and may go either way if that call is cut.

The bytes that `progress` calls saved are in the spare slot, and are the first ones that were sent for that image. While a download is open and not abandoned, they're all of the image's whole sectors that were sent, and no boot or confirmation ever changes them. What `finish` stages depends only on the bytes that were sent, however many tries that took. After a clearing, only bytes that are sent later are ever saved, staged or tried.

A flip in a journal changes neither the status, nor the progress, nor which firmware is the old and which the new. Nothing is written over bytes that aren't erased, or into a sector whose erase was cut.

### Even if the slots or the scratch sector have been damaged
These are about a call that isn't cut, unless they say so.

The image check accepts complete images and nothing else. It accepts all that `pack` builds, if it fits, and catches a change to any one byte outside the size field.

`begin` and `resume` are only refused if the machine is busy, or for a bad header. If the header matches, `resume` carries on after the saved bytes as they now are, and a cut in it loses none of them. Otherwise it starts at 0 with no progress, as `begin` does.

A chunk that fits is written, unless the download is abandoned or the chunk meets a flipped bit. In those cases nothing is written or erased. A cut in a chunk loses no earlier sector. A download that isn't abandoned stages exactly the image that it was sent if that's complete and fits, and otherwise nothing. `finish` ends the progress if the whole image was there, and changes nothing if it comes too early.

A boot gives a complete staged update its trial, and refuses a damaged one with no change but to the journal. A cut boot loses neither image, and until the update is settled, a boot that finds one damaged starts the other. An install with no old firmware gets through as long as the spare slot has the update whole.

During a trial, `confirm` keeps the running image if it's complete. Otherwise it fails with the `Damage`, and neither writes nor erases. Even if it's cut, it never keeps a damaged image.

Clearing succeeds unless the machine is busy. Every byte of the spare slot and the scratch sector then reads as erased, and its count, its erases, the status, the progress and any open download are as described above. If it's cut, it has either changed none of the status, the progress, the slots and the scratch sector, or left the status `idle` with no progress.

`status` returns the status that the next boot will start from. It neither writes nor erases, and nor does `progress`, or a boot that has no update to deal with.

### Whatever the chip answers
These hold even if reads go wrong, and however badly a journal is damaged.

No call panics or runs forever unless the `Flash` provider does, and none fails with `Interrupted` unless an operation did. It takes at least two wrong reads to make the image check refuse a complete image.

`boot` only returns an image that has just passed its check in the running slot. It only begins a swap for one that has passed in the spare slot, though it carries on with any swap that the journal says has begun. `confirm` only writes to the journal, and only if that shows a trial and the running image has passed its check.

`stage` neither writes nor erases unless its image is complete and fits, and then it downloads just those bytes. `resume` takes at most one erase and two writes, all in the journals, and none for a bad header. A download never changes the running slot, the scratch sector, or a sector that an earlier chunk filled or `resume` kept, and it writes nothing once the journal shows a later download. Clearing never changes the running slot, and changes nothing at all if it's refused as busy.

## What's only tested
- The numbers of erases in a download, a swap and a restore are only tested, and so is the speed. test/soak.stet runs 3,000 updates of 256 to 384 KiB through about 18,000 power cuts, in under a second when it's built.
- After a flip in a journal, outside a write that was cut, every call gives the answer and leaves the firmware that it would have, for no extra write or erase. Where a cut allows two outcomes, an earlier flip may decide which, and that one stands. The scripts test/flips_*.stet check this, and all that's said above of a flip in a write that was cut.
- One wrong read in the check of an image changes no answer, write or erase. An image only counts as damaged if a second reading agrees, and a third decides between two kinds of damage. `resume` and `progress` also read a saved header again before they give up on it.
- Which kind of `Damage` or `DownloadError` a call reports is only tested.
- No call needs a heap, or more than 5.5 KiB of stack, which test/stack.sh checks against the compiler's figures. On x86-64, `boot` and `clear_spare` need the most, at 5.3 KiB. That's one 4 KiB buffer, and call frames that are mostly the checksum's. Your provider's frames come on top, and the checksum's tables are constants.
- The simulated chip is only tested. It panics if it's asked to write to bytes that weren't properly erased.

The tests also try the proved rules on that chip. They cut every operation of small updates, downloads and clearings in six ways, and then every operation of each recovery. They flip bits in the slots and the scratch sector, and compare generated histories with models. To check everything, run `stet prove --thorough`, and then `stet test --thorough --scripts`. Two checks take over a minute, so run them by hand: build slow/flips_resumed.stet to flip every bit in a resumed download, and run `sh slow/readme.sh` to try the example above.
