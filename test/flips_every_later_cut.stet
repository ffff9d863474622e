// Does what flips_every_cut.stet does, for the update that follows a revert.

import random
import ./flips/twin { Call, flip_around_every_cut }

fn main() {
  var rng = random.new(2)
  life: List<Call> = [:begin, :finish(2), :boot, :boot, :stage(3), :boot, :confirm, :begin]
  for at in 4..life.size { flip_around_every_cut(life, at, [:boot, :boot], edit rng) }
}
