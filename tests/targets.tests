// Names for the operations that tests cut, and the bytes of a journal that they flip.

// A swap has three steps for each sector, and each step has three operations.
pub type Step = save | load | store
pub type Operation = erase | write | mark

// A boot marks that its install, revert or restore has begun before it does anything else.
pub const opening_mark = 0

// Returns a `Cut.after` in a boot that begins a swap, if the sectors so far all differ.
pub fn in_swap(sector: Size, step: Step, operation: Operation) -> Size {
  1 + 3 * (3 * sector + Int(step)) + Int(operation)
}

// With no old firmware, the first and last of a sector's steps are only marked.
pub fn in_first_load(sector: Size, operation: Operation) -> Size {
  1 + 5 * sector + 1 + Int(operation)
}

// The mark of the status that ends a swap of two `plain_firmware` images, which have three sectors.
pub const closing_mark = in_swap(2, :store, :mark) + 1

// These offsets follow the table at the top of journal.stet.
pub const request_at = 32
pub const installing_at = 96
pub const reverting_at = 100
pub const confirmed_at = 106
pub const reverted_at = 108
pub const first_load_at = 114

// The records, the statuses, and the six bytes of step marks for an install's first 12 sectors.
// That's all that these tests' installs write, and some erased bytes after it.
pub const journal_head_size = 112 + 6 * 12
