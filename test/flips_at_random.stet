// Calls come in any order, cuts often tear the same mark again, and the wrong bit moves.

import random
import fwswap/simulator { Tear }
import ./flips/twin { Call, Outage, Step, Twin, bytes_in_use, uncut }

const updates: List<Call> = [:boot, :boot, :boot, :boot, :confirm, :stage(2), :begin, :finish(3)]
const retries: List<Call> = [:boot, :stage(2), :resume(2), :resume(3), :finish(2), :finish(3)]

fn flip_in_a_random_history(calls: [Call], bytes: [Size], edit rng: random.Rng) {
  var history = uncut([:stage(0)])
  for _ in 0..9 { history.push(Step { call: calls[rng.below(calls.size)] }) }
  first_cut = rng.below(history.size - 3)
  for edit step in history[first_cut..first_cut + 3] {
    after = rng.below(if rng.below(2) == 0 { 3 } else { 30 })
    tear = if rng.below(2) == 0 { none } else { some(Tear.all[rng.below(Tear.all.size)]) }
    step.outage = Outage { after, tear, seed: rng.next() }
  }

  unflipped = Twin(history)
  for _ in 0..100 {
    unflipped.check(List.filled_by(3, _ => {
      byte = bytes[rng.below(bytes.size)]
      (rng.below(history.size), 8 * byte + rng.below(8))
    }))
  }
}

fn main() {
  var rng = random.new(1)
  bytes = bytes_in_use()
  for _ in 0..500 { flip_in_a_random_history(updates, bytes, edit rng) }
  for _ in 0..250 { flip_in_a_random_history(retries, bytes, edit rng) }
}
