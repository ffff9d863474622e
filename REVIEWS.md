# Reviews

## 2027-01-07, at 0340345
Unless it says otherwise, slots have 4 sectors, the chip starts with v1, and vN is `image.pack(N, …)` of 10,000 bytes that each have the value N.

### What I tried
All of it ran from a separate program that imports the package. Only the bug below went wrong.
- Both examples in README.md, the demo, the soak and test/stack.sh. They give README.md's figures.
- 200,000 random histories of 150 steps, on slots of 1 to 5 sectors. They mixed boots, confirmations, begun and resumed downloads, early finishes, stale downloads and clearings, with all six tears and with reads that fail while the power stays on. The images ended at and around sector ends, were blank, padded, equal to the running one or held another image. I checked the bytes that each boot ran, the way back, the progress, what clearing left, and the erases of installs and clearings.
- The largest image, in chunks of 1, 7, 4,095 and 4,097 bytes and all at once, and then installed and reverted. Each took the same erases, and at most 62 ms.

### Bugs
**1. A bit that flips just ahead of an open download is written over, and the simulated chip panics.** It's minor, since no firmware is lost.
- Input: begin a download, and write `v2[..1000]`. Call `chip.damage(layout.sector(:spare, 0), 2000)`. Write `v2[1000..]`, and finish.
- Right answer: no write over that byte and no panic. Either the update is refused with an error and v1 boots, or v2 is staged whole. The `Flash` port promises its provider that bytes which are written over are erased (see also rule 5), and rule 3 says that a damaged update is refused. The flip comes between calls and stays, so none of the limits in README.md or NOTES.md at that commit excused it.
- What it did: the second write panicked with "wrote over bytes that weren't erased". A provider of mine that allows such writes also saw one. There `finish` refused the image if the flip had changed it, and v1 booted.

### For the owner to decide
These are known limits and not bugs, but each could hurt a user. I saw each one happen.
1. **One flipped bit can destroy both images, if it's in a record whose write was cut.** Write all of v2, and cut `finish` with `Cut { after: 0, tear: :head }`, which still stages it. Cut the boot with `Cut { after: 12, tear: :nothing }`. After `chip.damage(0, 32)`, boot fails with `NoFirmware`, and neither slot has a whole image. Without the flip it gives v2 `on_trial`. README.md calls this a flickering cell, but that byte was written in full and flips just once. Is that exception to rule 8 acceptable?
2. **So can two flipped bits.** Stage v2, cut the boot in the same way, and flip bit 0 of bytes 106 and 107 of sector 0. The result is the same.
3. **After an update is settled, one flipped bit stops the machine, though the spare slot has whole firmware.** Stage v2, boot, confirm, and flip a bit of the running image. Boot fails with `NoFirmware`, while v1 is whole in the spare slot. Should it fall back?
4. **Clearing or resuming can give up the only firmware that would boot.** Stage v2, and flip a bit of the running v1. A boot would now give v2 `on_trial`. Clear first, or resume with v2's header, and the call succeeds and the boot fails with `NoFirmware`. Should they refuse?
5. **An update that never confirms can stay for good.** Flip a bit of v1 in the spare slot during v2's trial. Every later boot gives v2 `stranded`.
6. **A cut can use up a trial that never ran.** Stage v2, and cut the boot with `Cut { after: 28, tear: :everything }`. The next boot gives v1 `reverted`, just as if v2 had been tried and had failed.
7. **Clearing doesn't remove all of a withdrawn release.** With a v1 of one sector, try v2, let it revert, and clear. 5,928 bytes of v2 stay in the running slot, as the ticket allows. During the trial, clearing is refused, which is the open question in NOTES.md.
8. **Nothing checks that every call has the same layout.** `clear_spare` with 2 sectors a slot, on a chip that has 4, succeeds and erases part of v1, so boot fails with `NoFirmware`. Only a comment in fwswap.stet warned of this, and a bootloader and its firmware are built separately.
9. **Nothing stops calls from overlapping.** A clearing that ran in the middle of `stage` returned 0. The `stage` then failed as abandoned, but had put all of v2 in the spare slot.
10. **Anyone who can send an image can install it,** even an older version, since there's no signature.
