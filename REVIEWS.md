# Reviews

## 2027-01-07, at 0340345
Unless it says otherwise, slots have 4 sectors, the chip starts with v1, and vN is `image.pack(N, …)` of 10,000 bytes that each have the value N.

### What I tried
All of it ran from a separate program that imports the package. Only the bug below went wrong.
- Both examples in README.md, the demo, the soak and test/stack.sh. They give README.md's figures.
- 200,000 random histories of 150 steps, on slots of 1 to 5 sectors. They mixed boots, confirmations, begun and resumed downloads, early finishes, stale downloads and clearings, with all six tears and with reads that fail while the power stays on. The images ended at and around sector ends, were blank, padded, equal to the running one or held another image. I checked the bytes that each boot ran, the way back, the progress, what clearing left, and the erases of installs and clearings.
- The largest image, in chunks of 1, 7, 4,095 and 4,097 bytes and all at once, and then installed and reverted. Each took the same erases, and at most 62 ms.

### Bugs
**1. A bit that flips just ahead of an open download is written over, and the simulated chip panics.** It's minor, since no firmware is lost.
- Input: begin a download, and write `v2[..1000]`. Call `chip.damage(layout.sector(:spare, 0), 2000)`. Write `v2[1000..]`, and finish.
- Right answer: no write over that byte and no panic. Either the update is refused with an error and v1 boots, or v2 is staged whole. The `Flash` port promises its provider that bytes which are written over are erased (see also rule 5), and rule 3 says that a damaged update is refused. The flip comes between calls and stays, so none of the limits in README.md or NOTES.md at that commit excused it.
- What it did: the second write panicked with "wrote over bytes that weren't erased". A provider of mine that allows such writes also saw one. There `finish` refused the image if the flip had changed it, and v1 booted.

### For the owner to decide
These are known limits and not bugs, but each could hurt a user. I saw each one happen.
1. **One flipped bit can destroy both images, if it's in a record whose write was cut.** Write all of v2, and cut `finish` with `Cut { after: 0, tear: :head }`, which still stages it. Cut the boot with `Cut { after: 12, tear: :nothing }`. After `chip.damage(0, 32)`, boot fails with `NoFirmware`, and neither slot has a whole image. Without the flip it gives v2 `on_trial`. README.md calls this a flickering cell, but that byte was written in full and flips just once. Is that exception to rule 8 acceptable?
2. **So can two flipped bits.** Stage v2, cut the boot in the same way, and flip bit 0 of bytes 106 and 107 of sector 0. The result is the same.
3. **After an update is settled, one flipped bit stops the machine, though the spare slot has whole firmware.** Stage v2, boot, confirm, and flip a bit of the running image. Boot fails with `NoFirmware`, while v1 is whole in the spare slot. Should it fall back?
4. **Clearing or resuming can give up the only firmware that would boot.** Stage v2, and flip a bit of the running v1. A boot would now give v2 `on_trial`. Clear first, or resume with v2's header, and the call succeeds and the boot fails with `NoFirmware`. Should they refuse?
5. **An update that never confirms can stay for good.** Flip a bit of v1 in the spare slot during v2's trial. Every later boot gives v2 `stranded`.
6. **A cut can use up a trial that never ran.** Stage v2, and cut the boot with `Cut { after: 28, tear: :everything }`. The next boot gives v1 `reverted`, just as if v2 had been tried and had failed.
7. **Clearing doesn't remove all of a withdrawn release.** With a v1 of one sector, try v2, let it revert, and clear. 5,928 bytes of v2 stay in the running slot, as the ticket allows. During the trial, clearing is refused, which is the open question in NOTES.md.
8. **Nothing checks that every call has the same layout.** `clear_spare` with 2 sectors a slot, on a chip that has 4, succeeds and erases part of v1, so boot fails with `NoFirmware`. Only a comment in fwswap.stet warned of this, and a bootloader and its firmware are built separately.
9. **Nothing stops calls from overlapping.** A clearing that ran in the middle of `stage` returned 0. The `stage` then failed as abandoned, but had put all of v2 in the spare slot.
10. **Anyone who can send an image can install it,** even an older version, since there's no signature.

## 2027-01-07, a second review, at 30335dd
The code is the same as in the review above, and so are the slots and the images. I found no new bug. Bug 1 above is still there.

### What I tried
- A caller in C, built from test/stack/bootloader.stet, with a chip and an image packer of its own. It ran 50,000 histories of six updates on slots of 1 to 6 sectors, and 300 on slots of 284, with repeated cuts in downloads, installs, reverts, restores and clearings. The chips left the factory erased, zeroed, full of noise, or with a generation that was about to wrap. Every boot ran the right bytes, and nothing was written over. Interrupted downloads, installs and reverts kept to README.md's numbers of erases.
- One fault in the middle of a call, which the proofs leave out, in a `stage` and the boots that follow it. I ran 100,000 each of a flip in a journal, a flip in a slot or the scratch, and one wrong read. None destroyed both images, and no flip in a journal changed the outcome. About 900 of the flips were written over, as in bug 1. For the wrong reads, see 12 below.
- From a Stet program that imports the package: an empty payload, an image inside an image, the highest version, and the cases below.
- The compiler's figures for the stack on aarch64, which are within rule 6 too.
- I didn't try a record that's forged by a cut erase.

### For the owner to decide
These go on from the list above. Each is outside what README.md and NOTES.md promise, but could hurt a user. I saw each one happen.

11. **Resuming can install the wrong build with no warning, if payloads end with their own CRC-64/XZ.** All such payloads of one size and version get the same header, so this collision is certain, and not a matter of odds. Make A of 12,256 bytes of 7 and then their CRC, little-endian, and B the same with 8. Pack both as version 2. Write all of A and drop the download. Resuming with B's header gives 12,288, `finish` succeeds, and the boot runs A. If the size isn't a whole number of sectors, it only costs a try: at 10,024 bytes, `finish` found a wrong checksum. Should README.md warn against reusing a version, or against such a trailer?
12. **One wrong read can give up old firmware that's whole.** Have the provider return one wrong bit of the running v1 during `stage`, which succeeds. The boot gives v2 `on_trial`, but v1 is now in neither slot, and the next boot gives v2 `stranded`. Or return one wrong bit of the spare slot in the boot that should revert. That boot and the next give v2 `stranded`, with v1 whole in the spare slot. Should a failed check be read again before it's final?
13. **One worn cell can destroy both images,** if a write reports success and leaves a bit set. Stage v2, and then have bit 2 of byte 100 of the running slot stay 1. The boot fails with `NoFirmware`, and neither slot has a whole image. With that cell in the scratch sector, which README.md says wears first, v2 gets its trial, v1 is lost, and v2 is then `stranded`. Should the `Flash` port ask its provider to verify each write?
14. **A cut `confirm` and one flipped bit can destroy both images.** This is limit 1 above, in a mark. Stage v2, boot, and cut `confirm` with `Cut { after: 0, tear: :bits, seed: 3401 }`. Cut the next boot with `Cut { after: 12, tear: :nothing }`. After `chip.damage(0, 106)`, boot fails with `NoFirmware`. A flip back can also undo a confirmation: make that flip before the `confirm`, and cut it with seed 17. A boot gives v2 `confirmed`, but after the bit flips back, the next gives v1 `reverted`.
15. **Reflashing a machine by hand isn't safe unless its journals are erased too.** Write v9 to the running slot during v2's trial, and the boot gives v1 `reverted`. Do it after an install was cut with `Cut { after: 12, tear: :nothing }`, and the boot fails with `NoFirmware`. README.md doesn't tell a repair shop so.
16. **`progress` can name a version that was never sent.** Write 9,000 bytes of v2, and flip bit 0 of byte 12 of the spare slot. It then reports version 3, so firmware that picks its release from that would fetch the wrong one. Resuming v2 safely starts at 0.
17. **Clearing can succeed with a sector only half erased.** Stage v2, and cut the clearing with `Cut { after: 2, tear: :everything }`. Clearing again returns 2, and skips the sector whose erase was cut. The ticket asks for that, since it reads as erased, but on a real chip such cells may later read as they did before.
