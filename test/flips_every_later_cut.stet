// Does what flips_every_cut.stet does for the next update, which uses the other journal and is
// confirmed. They're two scripts because one would take over a minute.

import ./flips/twin { first_update, flip_around_an_update, later_update }

fn main() { flip_around_an_update(first_update, later_update, seed: 2) }
