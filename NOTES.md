# Notes

## Open questions
- **Should an update survive a flipped bit in its journal?** It doesn't, since the spec only has power cuts, and a stray zero looks just like a mark that was cut short. From the end of a download until its update is settled, one can cancel the update, keep it without a confirmation, or destroy both images. Once it's settled, one usually changes only the status. But it can revive the previous journal, and if that one's update was canceled while staged, the spare slot's image may get a trial that nobody asked for. To survive that, each mark and record would need a second copy, which means a new format and slots of half the size at most.
- **Should damaged firmware fall back on the spare slot?** Once an update is settled it doesn't, so `boot` fails with `NoFirmware` even if the spare slot has a whole image. That image may be one that failed its trial, or that was replaced for a good reason. But the machine then stays down unless its bootloader can stage a new one. That goes for firmware that's damaged during its trial and then confirms itself too, since `confirm` doesn't check the image again.
- **Can a trial be lost?** The trial has to be marked before the firmware starts. If power fails during that one-byte write or just after it, the next boot can't tell that from a crash, so it reverts. We chose "at most one trial" over "at least one".
- **What if there's nothing to go back to?** If the old firmware is missing or damaged when a revert is due, or is damaged during it, the unconfirmed one stays, since it's the only complete image.
- **How bad is "half done"?** We take it that a cut write clears any subset of its bits, that a cut erase leaves anything at all in its sector, and that what's left reads the same every time. Cells that flicker between reads aren't covered, and a cut mark that reads as written at one boot and blank at a later one can destroy both images. Nor is a cut erase of a journal that leaves a valid record which wasn't there before. The odds of that are 1 in 2^96 for random bytes, and an erase that only sets bits can't turn one record into another.
- **Do call frames count toward "a sector's worth" of memory?** We take it to mean one sector's buffer, and allow 1.5 KiB of stack beside it. A buffer of half a sector would bring it all under 4 KiB, for twice as many writes in a swap.

## Rules that must always hold
1. Wherever the power fails, even during recovery or a revert, my machine next runs a complete old or new firmware.
2. I can get the old firmware back until the new one has confirmed itself.
3. A damaged update is refused before anything moves.
4. New firmware gets one trial boot. If it doesn't confirm itself it's swapped out, and if it does it stays.
5. Nothing is written to flash that hasn't been properly erased, and no erase is wasted: a swap costs at most three for each sector that differs, and an ordinary boot costs none.
6. The installer works in one sector's worth of memory, however large the image is.

## Other rules
- Beginning a download cancels any update that's staged, and any download that's under way, even if the new one then turns out to be damaged. `stage` only begins one for a complete image that fits, so it reports damage before it reports being busy.
- A download that was interrupted starts again from its first byte.
- Bytes after the end of an image are ignored, as long as they fit in the slot.
- Versions are only labels, so an older or equal one installs like any other.
- An update that's damaged after its download is refused once, at boot, and isn't tried again.
- An update that's damaged during its swap is reverted without being started.
- `confirm` does nothing outside a trial. If power fails during it, the update is either kept or reverted, for good.
- The status describes the latest download, and stays the same until the next one begins.
- After `boot` has failed with `NoFirmware`, a new image can still be staged.
