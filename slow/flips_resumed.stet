// Flips every bit of both journals, between any two calls of a download that's dropped and resumed.

import ../test/flips/twin { Twin, carrying_on, dropped, journal_bytes, uncut }

fn main() {
  life = dropped + carrying_on
  unflipped = Twin(uncut(life))
  for at in 0..life.size {
    for bit in 0..8 * journal_bytes { unflipped.check([(at, bit)]) }
  }
}
