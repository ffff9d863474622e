// Flips a bit of each journal byte that's in use, before and after a cut in each operation of a
// machine's first update.

import ./flips/twin { first_update, flip_around_an_update }

fn main() { flip_around_an_update([], first_update, seed: 1) }
