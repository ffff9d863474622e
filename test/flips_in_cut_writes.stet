// Cuts each journal write of a finish, a boot and a confirmation, lets the machine go on to each
// point of its next two boots, and then flips a bit of that write. It fails unless every later boot
// runs all of the old or the new firmware. It knows nothing of the journal's format.

import fwswap { Download, NoFirmware }
import random
import fwswap/flash { Flash, Interrupted, Layout, scratch_sector, sector_size }
import fwswap/image
import fwswap/simulator { Chip, Cut, Span, Tear }

const layout = Layout { slot_sectors: 4 }

// `stage` ends with the write of its `finish`, and only that one is cut.
type Call = stage | boot | confirm

// A machine that has no old firmware has an empty one here.
data Images { earlier: List<u8>, update: List<u8> }

// `is_kept` says that a confirmation succeeded in a trial.
data Machine { chip: Chip, trials: Int = 0, is_kept: Bool = false }

// Makes a call, and checks what it starts if it's a boot that gets through.
fn Machine.make(edit self, call: Call, images: Images, cut: Cut? = none) {
  @chip.plug_in(cut)
  match call {
    :stage => _ = with Flash = edit @chip { fwswap.stage(layout, images.update) }
    :boot => @boot(images)
    :confirm => {
      is_trial = @status() == :on_trial
      with Flash = edit @chip { fwswap.confirm(layout) }
      if is_trial { @is_kept = true }
    }
  }
}

fn Machine.status(edit self) -> fwswap.Status {
  with Flash = edit @chip { fwswap.status(layout) }
}

fn Machine.boot(edit self, images: Images) {
  started = with Flash = edit @chip { fwswap.boot(layout) } catch NoFirmware(_) {
    // A cut finish may go either way, so a machine that had no firmware may still have none.
    if images.earlier.is_empty()
        and @chip.slot(:running) == Chip(layout).slot(:running)
        and @status() == :idle {
      return
    }

    panic("there's no firmware")
  }

  running = @chip.slot(:running)[..started.image.size]
  if started.status == :on_trial { @trials += 1 }
  if running != images.earlier and running != images.update { panic("it's neither firmware") }
  if @is_kept and running != images.update { panic("a confirmation was undone") }
  if @trials > 1 { panic("there was a second trial") }
}

fn Machine.after(self, call: Call, images: Images, cut: Cut? = none) -> Machine {
  var next = copy self
  next.make(call, images, cut) catch _ {
    if next.chip.has_power { panic("a call failed") }
  }

  next
}

fn Machine.operations_of(self, call: Call, images: Images) -> Size {
  @after(call, images).chip.operations - @chip.operations
}

fn any_cut(after: Size, edit rng: random.Rng) -> Cut {
  Cut { after, tear: Tear.all[rng.below(Tear.all.size)], seed: rng.next() }
}

// Returns the machine as it is, and at each point of its next two boots and of a confirmation.
fn Machine.futures(self, images: Images, edit rng: random.Rng) -> List<Machine> {
  var futures: List<Machine> = [copy self], now = copy self
  for _ in 0..2 {
    futures.push(now.after(:confirm, images))
    for after in 0..now.operations_of(:boot, images) {
      futures.push(now.after(:boot, images, any_cut(after, edit rng)))
    }

    now = now.after(:boot, images)
    futures.push(now)
  }

  futures
}

// Bits are numbered from the start of the chip.
fn flip(edit chip: Chip, bit: Size) { chip.damage(0, bit / 8, u8(1 << (bit % 8))) }

fn bits_of(chip: Chip, span: Span, value: u8) -> List<Size> {
  start = 8 * (span.sector * sector_size + span.offset)
  List
    .filled_by(8 * span.size, at => Size(start + at))
    .filter(bit => (chip.sector(span.sector)[bit / 8 % sector_size] >> (bit % 8)) & 1 == value)
}

// Returns the bits that a cut write may have cleared: just about none of them, half or all, which
// is where one flip could decide whether it counts.
fn tears_of(zeros: [Size]) -> List<List<Size>> {
  var tears: List<List<Size>> = [[zeros[0], zeros[zeros.size - 1]]]
  for count in [0, 1, 2, 3, zeros.size / 2 - 1, zeros.size / 2, zeros.size - 1, zeros.size] {
    tears.push_unique(copy zeros.first_items(count))
    tears.push_unique(copy zeros.last_items(count))
  }

  tears
}

// Returns a one and a zero of each byte.
fn flips_in(chip: Chip, span: Span, edit rng: random.Rng) -> List<Size> {
  var flips = List<Size>()
  for value in [u8(0), 1] {
    for bits in bits_of(chip, span, value).chunks_by(bit => bit / 8) {
      flips.push(bits[rng.below(bits.size)])
    }
  }

  flips
}

fn flip_in_one_write(
  start: Machine,
  call: Call,
  after: Size,
  images: Images,
  edit rng: random.Rng,
) {
  whole = start.after(call, images, Cut { after, tear: :everything }).chip
  span = whole.torn_write else return
  if span.sector >= scratch_sector { return }

  for cleared in tears_of(bits_of(whole, span, 0)) {
    var torn = start.after(call, images, Cut { after, tear: :nothing })
    for bit in cleared { flip(edit torn.chip, bit) }
    for future in torn.futures(images, edit rng) {
      for bit in flips_in(future.chip, span, edit rng) {
        var machine = copy future
        flip(edit machine.chip, bit)
        if rng.below(2) == 0 {
          machine = machine.after(:boot, images, any_cut(rng.below(12), edit rng))
        }

        for _ in 0..3 { machine.make(:boot, images) }
      }
    }
  }
}

fn flip_in_every_write(images: Images, edit rng: random.Rng) {
  new = Machine { chip: Chip(layout, images.earlier) }
  flip_in_one_write(new, :stage, new.operations_of(:stage, images) - 1, images, edit rng)

  staged = new.after(:stage, images)
  on_trial = staged.after(:boot, images)
  flip_in_one_write(on_trial, :confirm, 0, images, edit rng)

  var damaged = copy staged
  damaged.chip.damage(layout.sector(:spare, 0), 30)
  for start in if images.earlier.is_empty() {
    [staged, on_trial][..]
  } else {
    [staged, on_trial, damaged][..]
  } {
    for after in 0..start.operations_of(:boot, images) {
      flip_in_one_write(start, :boot, after, images, edit rng)
    }
  }
}

// Here many writes are cut, some of them twice, and most are left with just a few zeros.
fn flip_in_a_random_history(images: Images, edit rng: random.Rng) {
  var machine = Machine { chip: Chip(layout, images.earlier) }, spans = List<Span>()
  (steps, flip_at) = (40, rng.below(40))
  for step in 0..steps {
    if step == flip_at and not spans.is_empty() {
      span = spans[spans.size - 1 - rng.below(if rng.below(2) == 0 { 1 } else { spans.size })]
      flips = flips_in(machine.chip, span, edit rng)
      flip(edit machine.chip, flips[rng.below(flips.size)])
    }

    // Only the update can confirm itself.
    confirms = rng.below(8) == 0 and machine.chip.slot(:running).starts_with(images.update)
    call: Call = if step == 0 { :stage } else if confirms { :confirm } else { :boot }
    after = if step == 0 { machine.operations_of(call, images) - 1 } else { rng.below(6) }
    whole = machine.after(call, images, Cut { after, tear: :everything }).chip
    if whole.torn_write is some(span) and span.sector < scratch_sector {
      machine = machine.after(call, images, Cut { after, tear: :nothing })
      var zeros = bits_of(whole, span, 0)
      if step > 0 { rng.shuffle(edit zeros) }
      count = if step == 0 { zeros.size / 2 + rng.below(3) } else { rng.below(4) }
      for bit in zeros.first_items(count) { flip(edit machine.chip, bit) }
      spans.push(span)
    } else {
      machine = machine.after(call, images, any_cut(after, edit rng))
    }
  }

  for _ in 0..3 { machine.make(:boot, images) }
}

fn check(images: Images, edit rng: random.Rng) {
  flip_in_every_write(images, edit rng)
  for _ in 0..5000 { flip_in_a_random_history(images, edit rng) }
}

fn main() {
  var rng = random.new(1)
  noise = rng.bytes(2 * layout.slot_size())
  for (old_sectors, new_sectors) in [(3, 3), (1, 1), (1, 3), (3, 1), (0, 1), (0, 3)] {
    earlier = if old_sectors == 0 { [] } else { image.pack(1, noise[..old_sectors * 4000]) }
    update = image.pack(2, noise.last_items(new_sectors * 4000))
    check(Images { earlier, update }, edit rng)
  }

  // These two share their middle sector, which a swap skips.
  (earlier, update) = (noise[..12_000], noise[..11_999] + [~noise[11_999]])
  check(Images { earlier: image.pack(1, earlier), update: image.pack(2, update) }, edit rng)
}
