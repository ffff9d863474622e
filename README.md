# fwswap
A firmware installer that can lose power at any moment. It checks an update, swaps it with the running firmware through one scratch sector, and gives it one trial boot. Unless the new firmware confirms itself, the next boot swaps the old one back. It comes with a simulated flash chip whose power you can cut in the middle of any write or erase.

Add it to a program with `stet add DIR me/fwswap`, where DIR is this folder.

```stet
import me/fwswap
import me/fwswap/flash { Flash, Interrupted, Layout }
import me/fwswap/image
import me/fwswap/simulator { Chip, Cut }

const layout = Layout { slot_sectors: 96 }  // Each slot has 384 KiB.

fn main() {
  var chip = Chip(layout, image.pack(1, "espresso"))
  _ = with Flash = edit chip { fwswap.stage(layout, image.pack(2, "ristretto")) }

  // The power fails halfway through an erase.
  chip.plug_in(Cut { after: 4, tear: :noise })
  _ = with Flash = edit chip { fwswap.boot(layout) } catch Interrupted(_) {}

  chip.plug_in()
  with Flash = edit chip {
    started = fwswap.boot(layout)
    Console.print("v{started.image.version} is {started.status}")  // v2 is on_trial
    fwswap.confirm(layout)  // Without this, the next boot goes back to v1.
  }
}
```

demo/main.stet tells a longer story, on an espresso machine. Build it with `stet build demo/main.stet -o tmp/demo`, and run `tmp/demo`.

| Call | Who makes it | What it does |
|-|-|-|
| `image.pack(version, payload)` | Your build | Adds a 24-byte header with a CRC-64. |
| `Download.begin(layout)`, `write(chunk)`, `finish()` | The firmware | Streams an update into the spare slot, checks it, and asks the next boot to install it. It's refused during a trial. |
| `stage(layout, bytes)` | The firmware | The same, for an image that's in memory. |
| `boot(layout)` | The bootloader, once at each reset | Finishes any install or revert, and returns the checked image that's in the running slot. |
| `confirm(layout)` | The firmware, once it knows that it works | Ends a trial, and keeps the firmware. |
| `status(layout)` | Anyone | Says how far the latest update has got. |

To use another chip, provide the `Flash` port in flash.stet. The checksum catches accidents, and isn't a signature.

## On the chip
Sectors are 4 KiB, and a slot can have up to 672 of them (2.6 MiB).

    | journal 0 | journal 1 | scratch | running slot … | spare slot … |

Each pair of sectors is exchanged in three steps: running to scratch, spare to running, and scratch to spare. A one-byte mark in the journal follows each step, and no step overwrites its own source, so a boot just repeats the first one that has no mark. Updates take turns with the two journals, so that a half-finished erase can't spoil the one that counts.

A download erases one journal, and each sector that it fills. A swap takes three erases for a sector that differs, one for a sector that only one image reaches, and none for a sector that's the same in both slots. A cut in a swap costs at most one more. The scratch sector takes a third of a swap's erases, so it wears first.

test/soak.stet runs 3,000 updates of 256 to 384 KiB through about 18,000 power cuts, in half a second when it's built.

## What's proved
- `boot` only returns an image that has just passed its check in the running slot.
- A swap only begins once the image that it brings in has passed its check. Until then, `boot` changes nothing but the journal.
- `boot` only gives a trial if the journal shows none yet, and it marks the trial first.
- A download never writes to the running slot or the scratch sector, and can't begin while the journal shows a swap or a trial. `confirm` only writes to the journal, and only during a trial.
- On a model of the chip, the swap's plan keeps every sector of the outgoing image through any series of cuts, and ends with each image whole in the other's slot (proved.stet). The real swap makes only that plan's copies, and marks a step only after its copy.
- A journal record that's left with ones where it should have zeros can't be read as another value.
- The installer can't panic, whatever the chip holds. `boot` and a download's writes always end, if the chip's operations do. On the simulated chip, it never uses the heap.

## What's only tested
- The promise as a whole: that after any cuts the machine runs exactly the old or the new image, that a confirmed update stays, and that an unconfirmed one goes. The tests cut every operation of small updates in six ways, cut every operation of each recovery too, and compare generated histories with a model.
- That the journal reads back the marks that were written, and that a swap resumes at the right step.
- That the check catches damage, which for any checksum is a matter of odds.
- The numbers of erases.

The simulated chip checks on every write that the bytes were properly erased. Nothing measures the stack, where each call keeps one 4 KiB buffer and a few small values. NOTES.md says what's assumed of a power cut.
