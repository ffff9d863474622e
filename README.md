# fwswap
A firmware installer that can lose power at any moment. It checks an update, swaps it with the running firmware through one scratch sector, and gives it one trial boot. Unless the new firmware confirms itself, the next boot swaps the old one back. A download that's interrupted can carry on where it stopped. It comes with a simulated flash chip whose power you can cut in the middle of any write or erase.

Add it to a program with `stet add DIR me/fwswap`, where DIR is this folder.

```stet
import me/fwswap
import me/fwswap/flash { Flash, Interrupted, Layout }
import me/fwswap/image
import me/fwswap/simulator { Chip, Cut }

const layout = Layout { slot_sectors: 96 }  // Each slot has 384 KiB.

fn main() {
  var chip = Chip(layout, image.pack(1, "espresso"))
  _ = with Flash = edit chip { fwswap.stage(layout, image.pack(2, "ristretto")) }

  // The power fails halfway through an erase.
  chip.plug_in(Cut { after: 4, tear: :noise })
  _ = with Flash = edit chip { fwswap.boot(layout) } catch Interrupted(_) {}

  chip.plug_in()
  with Flash = edit chip {
    started = fwswap.boot(layout)
    Console.print("v{started.image.version} is {started.status}")  // v2 is on_trial
    fwswap.confirm(layout)  // Without this, the next boot goes back to v1.
  }
}
```

demo/main.stet tells a longer story, on an espresso machine. Build it with `stet build demo/main.stet -o tmp/demo`, and run `tmp/demo`.

| Call | Who makes it | What it does |
|-|-|-|
| `image.pack(version, payload)` | Your build | Adds a 24-byte header with a CRC-64. |
| `Download.begin(layout)`, `write(chunk)`, `finish()` | The firmware | Streams an update into the spare slot from its first byte, checks it, and asks the next boot to install it. It's refused during a trial. |
| `stage(layout, bytes)` | The firmware | The same, for an image that's in memory. It checks that first, so a damaged one changes nothing. |
| `Download.resume(layout, header)` | The firmware | Takes the place of `begin`, and also returns the byte from which to send. |
| `progress(layout)` | Anyone | Gives an unfinished download's `version`, `size` and `saved` bytes, or none if nothing is saved. |
| `boot(layout)` | The bootloader, once at each reset | Finishes any install or revert, and returns the checked image that's in the running slot. |
| `confirm(layout)` | The firmware, once it knows that it works | Ends a trial, and keeps the firmware. If its image has been damaged, it fails with the `Damage` and changes nothing, so the next boot reverts. |
| `clear_spare(layout)` | The firmware | Erases the spare slot and the scratch sector, and returns how many of their sectors needed it. It's refused during a trial. |
| `status(layout)` | Anyone | Says how far the latest update has got. |

Give every call the same layout. Make one call at a time, since calls that overlap can write over each other. To use another chip, provide the `Flash` port in flash.stet. The checksum catches accidents, and isn't a signature.

## Resuming a download
Every download saves the image's whole sectors as it writes them, and they survive cuts, boots and dropping the download. Pass `resume` the first 24 bytes of the image that you want, and send from the byte that it returns. That's 0 unless all 24 match the saved header, so the same code serves for first tries and retries.

**Give each build its own version.** The same 24 bytes mean the same image, and two builds of one version and size can have the same checksum. They always do if each payload ends with its own CRC-64/XZ. Resuming one then keeps what was saved of the other, and if that was all of it, the wrong build is installed with no warning.

```stet
import me/fwswap { Download }
import me/fwswap/flash { Flash, Interrupted, Layout }
import me/fwswap/image
import me/fwswap/simulator { Chip, Cut }

const layout = Layout { slot_sectors: 96 }

fn fetch(bytes: [u8]) {
  var (download, from) = Download.resume(layout, bytes[..image.header_size])
  for packet in bytes[from..].chunks(4096) { download.write(packet) }
  _ = download.finish()
}

fn main() {
  var chip = Chip(layout, image.pack(1, "espresso"))
  update = image.pack(2, List.filled(300_000, u8(2)))

  // The power fails with 95% of it sent.
  chip.plug_in(Cut { after: 213, tear: :noise })
  with Flash = edit chip { fetch(update) } catch Interrupted(_) {}

  chip.plug_in()
  with Flash = edit chip {
    Console.print("{fwswap.progress(layout)?.saved else 0} saved")  // 286720 saved
    fetch(update)  // This only sends the last 13,304 bytes.
  }

  Console.print("{chip.erases()} erases")  // 77 erases, and an unbroken download takes 75.
}
```

If a bit flips ahead of an open download, in the sector that it's filling, a chunk that would land on that byte fails with `DownloadError.abandoned`, and neither writes nor erases. The download stays abandoned, and resuming carries on from the start of that sector. A flip in a byte that no chunk reaches changes nothing.

Resuming abandons any download that's still open, and like `begin` it gives up an update that's staged. Progress ends when the image is staged, when a download begins from the first byte, as `begin` and `stage` always do, when the spare slot is cleared, or when `finish` finds a wrong checksum.

## Clearing the spare slot
An unfinished download, a reverted update, or the firmware that an update replaced stays readable in the spare slot, and a sector of it may be in the scratch. To get a withdrawn release off a machine, call `fwswap.clear_spare(layout)`. Once it has succeeded:
- Every byte of the spare slot and of the scratch sector reads as erased.
- A staged update is cancelled, any progress has ended, and any open download is abandoned.
- The status is `idle`, the next boot is an ordinary one, and updates work as before.

Like resuming, it gives up a staged update even if the running firmware is damaged, and the machine then has nothing to boot until another is staged.

It only erases those sectors that don't already read as erased, and returns how many that was. Each call also erases one journal, which isn't counted, so don't make it at every boot. If the power fails, call it again: the status turns `idle` before those sectors are erased, so it doesn't show that the job is done.

There are two limits:
- **It leaves the running slot alone,** so the tail of a longer image stays there, past the end of the running one. That may be of an earlier firmware, or of an update that was reverted.
- **It fails with `DownloadError.busy` during an install, a trial, a revert or a restore,** and changes nothing, since the machine may still have to run what's in the spare slot. To remove the old firmware, confirm the new one first. To remove the one that's on trial, reboot first, so that it's reverted.

## On the chip
Sectors are 4 KiB, and a slot can have up to 284 of them (1.1 MiB).

    | journal 0 | journal 1 | scratch | running slot … | spare slot … |

Each pair of sectors is exchanged in three steps: running to scratch, spare to running, and scratch to spare. A two-byte mark in the journal follows each step, and no step overwrites its own source, so a boot just repeats the first one that has no mark. Updates take turns with the two journals, so that a half-finished erase can't spoil the one that counts.

If the old firmware is found damaged at the end of its revert, the update is copied back from the spare slot. The status is `restoring` meanwhile, and then `stranded`. That takes one erase for each sector that differs. An update is *settled* once it's `refused`, `confirmed`, `reverted` or `stranded`.

A download erases one journal, and each sector that it fills, and marks each whole one in that journal. Resuming starts the other journal with the last of those marks, for one erase and at most two writes. So an interruption wastes at most two erases, apart from those for bytes past the image's end. A swap takes three erases for a sector that differs, one for a sector that only one image reaches, and none for a sector that's the same in both slots. A cut in a swap costs at most one more. The scratch sector takes a third of a swap's erases, so it wears first.

test/soak.stet runs 3,000 updates of 256 to 384 KiB through about 18,000 power cuts, in under a second when it's built.

## A flipped bit in a journal
One bit of the journals may flip between two calls. Unless it's in a write that was cut, every call then answers as it would have, and leaves the same firmware in the slots, for no extra write or erase. A mark counts once two of its bits are zero, each record has two copies, and a write goes around a byte that has flipped. Where a cut allows two outcomes, as in `confirm`, an earlier flip may decide which, and that one stands.

A write that was cut, which is one mark or one record, has no bit to spare, so a flip in it may change whether it counts. If the cut was in `finish`, a boot or `confirm`, and one bit flips once, the machine still boots a complete firmware. It still gives one trial at most, and a `confirm` that ended a trial with no cut still stands. But such a flip can cost the following, along with the writes and erases that they take.

| The cut was in | What the flip can still cost |
|-|-|
| `finish` | Until the install begins, an update that was staged may go back to being unfinished, or the other way round. So a machine that had no firmware may still have none. One that was refused may also go back to being unfinished. Progress that had ended may come back, and progress with a wrong checksum may end. |
| `confirm` | An update that was kept may be reverted after all, even if it has booted and called `confirm` since. That lasts until the next download or clearing. One that wasn't kept may be kept, until its revert has marked a step. |
| The mark of a step, in a swap that hasn't ended | One of the two images. If it's the update, the old firmware boots. If it's the old firmware, the update stays without being confirmed. The status may then be wrong about which is running, so go by the image that `boot` returns. An install with no old firmware loses nothing. |
| The mark of a status, in a boot | The status may go a step back or forward. That may use up the trial, make the machine busy until the next boot, or end a restore as `reverted` though the update is running. |

There are three limits, and going past any of them can destroy both images:
- **Two wrong bits.** A bit stays wrong until its journal is erased, which is at every second download or clearing. Resuming counts as a download. Where a flip costs one image, a wrong bit in the other counts as the second.
- **A bit that flips back,** in or next to a byte whose write was cut.
- **A flip in a write that was cut in `begin`, `resume`, `write` or `clear_spare`.**

## A wrong read
In every call, an image on the chip only counts as damaged or missing if a second reading finds so too. If the two find different damage, a third says which it is. So one wrong read in such a check changes no answer, write or erase. `resume` and `progress` also read a saved header again before they give up on it.

There are two limits:
- **A check that passes isn't repeated.** So a wrong read that hides real damage isn't noticed, and nor is one of the version or size that `progress` reports.
- **Other wrong reads aren't covered,** as of a journal, or of a sector that's being compared or copied. They can cost firmware.

## A worn cell
The `Flash` port may only report success for a write or an erase that took effect. The installer doesn't read them back, so have your provider do that, and fail with `Interrupted` if a bit is wrong. That counts as a cut and loses neither image, though a swap can't get past that sector for as long as it fails.

If a provider reports success all the same, one worn cell in the running slot can destroy both images, so that boot fails with `NoFirmware`. One in the scratch sector, which wears first, or in the spare slot can destroy the image that's being swapped out. In an install that's the old firmware, so there's no way back.

## What's proved
The proofs are of the installer's real code, for every layout and image, and for a power cut in any operation. There are three groups, each of which allows more damage than the last. An image is *complete* if its header is right, its bytes are all there, and its checksum matches. A machine is *busy* during an install, a trial, a revert or a restore.

**If no image is harmed except by cuts** (`Machine` in proved.stet). Take a machine that leaves the factory with complete firmware and blank journals. Put it through any series of downloads (begun or resumed), boots, confirmations, clearings, cuts, flips in the spare slot ahead of an open download, and flips in the journals that are within the limits above and not in a write that was cut.
- Every boot that isn't cut starts a complete image. Byte for byte, that's the last confirmed firmware (at first the factory's), or else the latest download, on trial.
- The last confirmed firmware stays whole on the chip until another is confirmed.
- A download gets one trial at most. If its `confirm` succeeds it stays, and if it makes none the next boot brings the old firmware back. A `confirm` that's cut may go either way.
- The bytes that `progress` calls saved are in the spare slot, and are the first ones that were sent for that image, over all of its tries. While a download is open and hasn't been abandoned, they're all of the image's whole sectors that were sent. No boot or confirmation changes them.
- What `finish` stages depends only on the bytes that were sent, however many tries that took.
- After a clearing has succeeded, only bytes that are sent later are ever saved, staged or given a trial.
- A flip in a journal changes neither the status, nor a download's progress, nor which firmware counts as the old and which as the new.
- Nothing is written over bytes that aren't erased, or into a sector whose erase was cut short.

**Even if the slots or the scratch sector were damaged earlier,** and a journal has such a flipped bit too. These hold for each boot, download, confirmation or clearing, and are about one that isn't cut unless they say so.
- The image check accepts complete images and nothing else. All that `pack` builds passes if it fits. A change to any one byte fails, unless it's in the size field, where that's a matter of odds.
- A download can begin unless the machine is busy. Unless it's abandoned, it stages exactly the image that it was sent if that's complete and fits, and otherwise nothing. A resumed one takes the saved bytes as they now are on the chip.
- `resume` is refused only for a bad header or a busy machine. If all 24 bytes of the header match, it carries on after the saved bytes, and a cut in it loses none of them. Otherwise it starts at 0, with no progress, as `begin` does.
- A chunk that fits is written unless the download is abandoned, or a bit has flipped where the chunk would land in a sector that's already begun. That abandons it, and nothing is written or erased.
- A cut in a chunk loses no sector before the one that it was working on.
- `finish` ends the progress if the whole image was there, whether its checksum is right or wrong. If it comes too early, it changes nothing.
- A boot gives a complete staged update its trial. It refuses a damaged one, and changes nothing but the journal.
- A cut boot loses neither image. From the end of a download until its update is settled, a boot that finds one of them damaged starts the other. After that, there's no such fallback. An install with no old firmware gets through as long as the spare slot has the update whole.
- During a trial, `confirm` keeps the firmware if the running slot holds a complete image. Otherwise it fails with a `Damage`, and neither writes nor erases. Even if it's cut, it never keeps a damaged image.
- Clearing succeeds unless the machine is busy. The spare slot and the scratch sector then read as erased, the status is `idle`, there's no progress, and no earlier download can write any more. It returns the number of those sectors that didn't read as erased, and takes one erase more than that.
- A cut clearing either leaves the status, the progress, the slots and the scratch sector as they were, or leaves the status `idle` with no progress.
- `status` returns the status that the next boot will start from. It neither writes nor erases, and nor does `progress`, or a boot that has no update to deal with.

**Whatever the chip answers,** however badly a journal is damaged:
- No call panics or runs forever unless the `Flash` provider does, and none fails with `Interrupted` unless an operation did.
- `boot` only returns an image that has just passed its check in the running slot. It only begins a swap for one that has passed it in the spare slot, but it carries on with any swap that the journal says has begun.
- It takes at least two wrong reads to make the image check refuse a complete image.
- `stage` neither writes nor erases unless its image is complete and fits, and then it passes just those bytes to a download.
- `resume` takes at most one erase and two writes, all in the journals, and none for a bad header.
- A download never erases or writes the running slot, the scratch sector, a sector that an earlier chunk filled, or one that `resume` kept. It writes nothing once the journal shows a later download.
- `confirm` only writes to the journal, and only if that shows a trial and the running image has passed its check.
- Clearing never erases or writes the running slot. If it's refused as busy, it neither writes nor erases at all.

## Where the proofs stop
- They assume that every call is given the same layout, in the bootloader and in every firmware. Nothing checks that, and with the wrong one a download or a clearing can erase the running firmware.
- They assume that the chip behaves as device.stet says. A write or an erase that succeeds has taken effect, a cut write clears any subset of its bits, a cut erase leaves any bytes in its own sector, and a read returns what was left. So they don't cover a bit that flips during a call, two calls at the same time, or a wrong read, apart from those that hold whatever the chip answers.
- They assume that nothing damages a journal but power cuts, and flips within the limits above that aren't in a write that was cut (`Sector.may_flip` in device.stet).
- They assume that a cut erase of a journal doesn't leave a new valid record by chance, nor one that a flip completes. For random bytes, the odds are 1 in 2^95.
- That the checksum catches damage to several bytes is a matter of odds. It may not tell two builds apart at all, as the section on resuming says.
- They rely on std's proof of its CRC.

## What's only tested
- The numbers of erases in a download, whether or not it's interrupted, in a swap and in a restore, and the speed. So is that a flip adds no write or erase.
- All that's said above of a flip in a write that was cut.
- That one wrong read in a check changes no answer, write or erase.
- Which kind of `Damage` or `DownloadError` is reported.
- Working memory. test/stack.sh builds every call with no heap, and fails if the compiler's figure for its stack is over 5.5 KiB. On x86-64, `boot` and `clear_spare` need the most, at 5.4 KiB: one 4 KiB buffer, and call frames that are mostly the checksum's. Your `Flash` provider's frames come on top, and the checksum's tables are constants.
- The simulated chip. It checks at run time that each write is to properly erased bytes.

The tests also try the proved rules on that chip. They cut every operation of small updates and first installs in six ways, and every operation of each recovery too. They flip a bit in each sector of the slots and the scratch at each point of an install and of a revert. And they compare generated histories of cuts, chunked downloads and flipped bits with a model.

For wrong reads, they misread each byte of the header and some of the payload in the checks of each call, and compare the answer and the chip with those of a call that reads right.

For a flip ahead of a download, they move the flip and both ends of the next chunk around the ends of sectors.

For resuming, they cut every operation of a download, and then every operation of the try that resumes it. They also compare generated histories of tries with a model of what's saved.

For clearing, they cut every operation, and then every operation of the next clearing. The histories of both models include clearings.

Most of the scripts test/flips_*.stet compare the answers, progress, slots, writes and erases of a machine that has flips with one that has none. They flip every bit of both journals in five histories, and a bit of each byte in use before and after every cut of an update, a resumed download or a clearing. They also run random histories with three cuts and a wrong bit that moves. slow/flips_resumed.stet flips every bit between any two calls of a download that's dropped and resumed. It takes over a minute, so build and run it by hand.

test/flips_in_cut_writes.stet tears each journal write of a `finish`, a boot and a `confirm` in the ways that one bit could decide. It goes on to each point of the next two boots, flips a one and a zero in each byte of that write, and checks the bytes that every later boot runs. It does the same in random histories in which many writes are cut.
