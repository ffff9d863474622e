// Terms for what a call has done so far. The claims that use them hold whatever the chip answers.

part of fwswap

spec fn has_only_read() -> Bool { not Flash.erase called and not Flash.write called }

// A boot has found the firmware that it may start, or has made its last check for any. From then
// on, no slot may change. An image of the wrong size doesn't count, since it may yet be replaced.
spec fn has_running_passed() -> Bool {
  find_sized(slot: :running) returned some(_) or firmware_to_start called
}

// A status that sets sectors moving may only be marked if the last check passed the spare slot.
spec fn may_mark(next: Status) -> Bool {
  next is not (:installing | :reverting | :restoring)
    or (last image.check(_, _, slot, _, _) returned _ and slot == :spare)
}

// A boot has found a swap or a restore under way, or has marked the start of a swap.
spec fn has_swap_begun() -> Bool {
  Journal.status returned :installing
    or Journal.status returned :reverting
    or Journal.status returned :restoring
    or Journal.mark_status(status: :installing) returned _
    or Journal.mark_status(status: :reverting) returned _
}
