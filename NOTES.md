# Notes

## Open questions
There are none.

## Rules that must always hold
1. Wherever the power fails, even during recovery or a revert, my machine next runs a complete old or new firmware.
2. I can get the old firmware back until the new one has confirmed itself.
3. A damaged update is refused before anything moves.
4. New firmware gets one trial boot at most. If it doesn't confirm itself it's swapped out, and if it does it stays.
5. Nothing is written to flash that hasn't been properly erased, and no erase is wasted: a swap costs at most three for each sector that differs, an ordinary boot costs none, and an interrupted download that's resumed costs at most two more, apart from those for bytes past the image's end.
6. The installer works in one sector's worth of memory, however large the image is. That's one sector's buffer, and 1.5 KiB of call frames.
7. `confirm` never gives up my old firmware for an image that's damaged.
8. One flipped bit in the journals, outside a write that was cut, never costs me my firmware, keeps an update that I didn't confirm, or starts one that I didn't ask for. Nor does it change a download's progress.
9. However often a download is interrupted, the bytes that it calls saved are just those that I sent for that image, and sending the rest stages what an unbroken download would have.
10. Once clearing has succeeded, nothing that was in the spare slot or the scratch sector can be read from them, resumed or installed.
11. Clearing never changes the running slot.
12. One flipped bit in a journal write that was cut in `finish`, a boot or `confirm` never leaves me without firmware.
13. One wrong read in the check of an image never costs me whole firmware.
14. A download never writes over a bit that flipped between chunks.
15. Clearing is refused during an install, a trial, a revert or a restore, and changes nothing, even in a trial that has no old firmware.

## Other rules
- Beginning a download cancels any update that's staged, and any download that's under way, even if the new one then turns out to be damaged. `stage` only begins one for a complete image that fits, so it reports damage before it reports being busy.
- Every download saves the image's first whole sectors as they're written. A cut may lose the sector that it was working on, but never an earlier one.
- Progress ends when the image is staged, when a download begins from the first byte, when the spare slot is cleared, or when finishing finds a wrong checksum. A cut in that finish may leave it for the next one to end.
- Resuming carries on only if all 24 bytes of the header match the saved one, and otherwise it begins a new download. It reports a damaged header before it reports being busy. Unless it fails, it abandons any download that's still open, and gives up a staged update, even of the same image.
- Resuming takes at most one erase and four writes, and a cut in it loses nothing that was saved of the same image. A saved sector isn't erased or written again.
- Saved bytes aren't checked until the download is finished, so damage to them only shows then.
- Clearing cancels a staged update, ends any progress, abandons any open download, and leaves the status `idle`.
- Clearing, resuming and beginning a download give up a staged update even if the running firmware is damaged or missing.
- Clearing erases just the sectors of the spare slot and the scratch that don't read as erased, and returns how many. It also erases one journal each time, which isn't counted.
- A cut in clearing either leaves the status, the progress and those sectors as they were, or leaves the status `idle` with no progress. Calling it again finishes the job.
- Bytes after the end of an image are ignored, as long as they fit in the slot.
- Versions are only labels, so an older or equal one installs like any other.
- An update that's damaged after its download is refused once, at boot, and isn't tried again.
- An update that's damaged during its swap is reverted without being started. If there's no old firmware, a boot that carries on with the install copies it again, as long as the spare slot has it whole.
- `confirm` succeeds and does nothing outside a trial, whatever the slots hold. If power fails during it, the update is either kept or reverted, and only a flip in that write can change which.
- The status describes the latest download, and stays the same until the next one begins or the spare slot is cleared.
- After `boot` has failed with `NoFirmware`, a new image can still be staged.
- Once an update is settled, damaged firmware gives `NoFirmware`, even if the spare slot has a whole image.
- A trial is marked before the firmware starts, so a cut in that mark or just after it may use the trial up.
- If the old firmware is missing or damaged when a revert is due, or is damaged during it, the unconfirmed update stays.
- Two wrong bits, a bit that flips back in or next to a byte whose write was cut, a wrong read outside the check of an image, a record that's forged by a cut erase, and checksum collisions are outside the promise.
- A flip in a write that was cut may cost one of the two images, or change how a cut `finish` or `confirm` went. Rules 2 and 4 only hold after one as far as README.md says.
