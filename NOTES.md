# Notes

## Open questions
There are none.

## Rules that must always hold
They hold within the limits that README.md gives.
1. Wherever the power fails, even during recovery or a revert, my machine next runs a complete old or new firmware.
2. I can get the old firmware back until the new one has confirmed itself, which a damaged one can't do.
3. A damaged update is refused before anything moves.
4. New firmware gets one trial boot at most. If it doesn't confirm itself it's swapped out, and if it does it stays.
5. Nothing is written to flash that hasn't been properly erased, nor over a bit that has flipped between a download's chunks.
6. No erase is wasted: a swap costs at most three for each sector that differs, an ordinary boot costs none, and an interrupted download that's resumed costs at most two more, apart from those for bytes past the image's end.
7. The installer works in one sector's worth of memory, however large the image is. That's one sector's buffer, and 1.5 KiB of call frames.
8. One flipped bit in the journals never leaves me without firmware, even in a write that was cut in `finish`, a boot or `confirm`. Outside a write that was cut, it never costs me either image, keeps an update that I didn't confirm, starts one that I didn't ask for, or changes a download's progress.
9. One wrong read in the check of an image never costs me whole firmware.
10. However often a download is interrupted, the bytes that it calls saved are just those that I sent for that image, and sending the rest stages what an unbroken download would have.
11. Clearing never changes the running slot, and during an install, any trial, a revert or a restore it's refused and changes nothing at all. Once it has succeeded, nothing that was in the spare slot or the scratch sector can be read from them, resumed or installed.

## Other rules
- `stage` reports a damaged image, and `resume` a damaged header, before either reports being busy.
- Bytes after the end of an image are ignored, as long as they fit in the slot.
- Versions are only labels, so an older or equal one installs like any other.
- If the power fails in a `finish` that has found a wrong checksum, the progress may be left for the next `finish` to end.
- An update that's damaged after its download is refused once, at boot, and isn't tried again.
- A trial is marked before the firmware starts, so a cut in that mark or just after it may use the trial up.
- `confirm` succeeds and does nothing outside a trial, whatever the slots hold.
- The status describes the latest download, and stays the same until the next one begins or the spare slot is cleared.
- After `boot` has failed with `NoFirmware`, a new image can still be staged.
