// Flips bits in a machine's journals, and fails unless it then does all that it could have done
// without them. It knows nothing of the journal's format.

import fwswap { Download }
import random
import fwswap/flash { Flash, Interrupted, Layout, erased, scratch_sector, sector_size }
import fwswap/image
import fwswap/simulator { Chip, Cut, Span, Tear }

const layout = Layout { slot_sectors: 4 }
pub const journal_bytes = scratch_sector * sector_size
const images = List.filled_by(4, n => image.pack(u32(n), List.filled(10_000, u8(n))))

// Each number is an image's version. `write` sends its next 1,000 bytes to the download that was
// begun or resumed, if there is one, and `finish` sends all the rest.
pub type Call =
  | boot
  | confirm
  | clear
  | stage(Size)
  | begin
  | resume(Size)
  | write(Size)
  | finish(Size)

// A download that's dropped after 9,000 bytes, and the calls that then carry on with it.
pub const dropped: List<Call> = [Call.begin] + List.filled(9, Call.write(2)) + [Call.boot]
pub const carrying_on: List<Call> = [:resume(2), :write(2), :write(2), :finish(2), :boot]

// An update that's reverted, and then one that's confirmed and has a download after it.
pub const first_update: List<Call> = [:begin, :finish(2), :boot, :boot]
pub const later_update: List<Call> = [:stage(3), :boot, :confirm, :begin]

// `flip` is a bit of the journals that goes wrong before the call, as any earlier one comes right.
pub data Step { call: Call, flip: Size? = none, outage: Outage? = none }

// With no tear, a cut write to a journal clears just one bit, so that it looks like a flip.
pub data Outage { after: Size, tear: Tear?, seed: u64 = 0 }

// All that can be seen of a call.
pub data Answer {
  said: Text,
  status: fwswap.Status,
  progress: fwswap.Progress?,
  slots: List<u8>,
  operations: Size,
  erases: Int,
}

// A chip, what has happened to its journals, and the download that was begun on it.
data Machine {
  chip: Chip,
  wrong_bit: Size? = none,
  was_cut: List<Bool> = List.filled(journal_bytes, false),
  download: Download? = none,
  sent: Size = 0,
}

fn Machine.new() -> Machine { Machine { chip: Chip(layout, images[1]) } }

// Does nothing in a write that was cut, or to flip a bit back next to one, since that may make a
// difference. ../flips_in_cut_writes.stet tests what's promised there.
fn Machine.flip(edit self, bit: Size) {
  if @was_cut[bit / 8] { return }
  if @wrong_bit is some(earlier) {
    at = earlier / 8
    if @was_cut.get(at - 1) == true or @was_cut.get(at + 1) == true { return }
    @chip.damage(0, at, u8(1 << (earlier % 8)))
  }

  @chip.damage(0, bit / 8, u8(1 << (bit % 8)))
  @wrong_bit = bit
}

fn make(call: Call, edit download: Download?, edit sent: Size) -> Text {
  match call {
    :boot => return "{fwswap.boot(layout)}"
    :confirm => fwswap.confirm(layout)
    :clear => return "{fwswap.clear_spare(layout)} erased"
    :stage(version) => return "{fwswap.stage(layout, images[version])}"
    :begin => (download, sent) = (Download.begin(layout), 0)
    :resume(version) => {
      (resumed, from) = Download.resume(layout, images[version])
      (download, sent) = (resumed, from)
      return "from {from}"
    }
    :write(version) => {
      edit begun = download else return "no download"
      chunk = images[version][sent..].first_items(1000)
      begun.write(chunk)
      sent += chunk.size
    }
    :finish(version) => {
      var begun = download.take() else return "no download"
      begun.write(images[version][sent..])
      return "{begun.finish()}"
    }
  }

  "done"
}

fn Machine.take_step(edit self, step: Step) -> Answer {
  if step.flip is some(bit) { @flip(bit) }
  @chip.plug_in(step.outage.map(outage => {
    Cut { after: outage.after, tear: outage.tear else :nothing, seed: outage.seed }
  }))

  erases = [@chip.erases_of(0), @chip.erases_of(1)]
  said = with Flash = edit @chip { make(step.call, edit @download, edit @sent) } catch e { "{e}" }
  for sector, earlier in erases {
    if @chip.erases_of(sector) > earlier { @note_erase(sector) }
  }

  if step.outage is some(outage) and @chip.torn_write is some(span) { @note_cut(span, outage) }

  @chip.plug_in()
  (status, progress) = with Flash = edit @chip { (fwswap.status(layout), fwswap.progress(layout)) }
  slots = @chip.slot(:running) + @chip.slot(:spare)
  Answer { said, status, progress, slots, operations: @chip.operations, erases: @chip.erases() }
}

fn Machine.note_erase(edit self, sector: Size) {
  @was_cut[sector * sector_size..(sector + 1) * sector_size].fill(false)
  if @wrong_bit is some(bit) and bit / 8 / sector_size == sector { @wrong_bit = none }
}

fn Machine.note_cut(edit self, span: Span, outage: Outage) {
  if span.sector >= scratch_sector { return }
  start = span.sector * sector_size + span.offset
  @was_cut[start..start + span.size].fill(true)
  if outage.tear is none { @chip.damage(0, start + Int(outage.seed % u64(span.size))) }
}

pub fn run(history: [Step]) -> List<Answer> {
  var machine = Machine(), answers = List<Answer>()
  for step in history { answers.push(machine.take_step(step)) }
  answers
}

// A history with no flips, and each way that it can go. A flip may decide whether a cut write
// counts.
pub data Twin { history: List<Step>, allowed: List<List<Answer>> }

pub fn Twin.new(history: [Step]) -> Twin {
  var versions: List<List<Step>> = [copy history]
  for at, step in history {
    outage = step.outage else continue
    tears: [Tear?; 3] = [outage.tear, :nothing, :everything]
    versions = versions.flat_map(version => tears.map(tear => {
      var torn = copy version
      torn[at].outage = Outage { ..outage, tear }
      torn
    }))
  }

  Twin { history, allowed: versions.map(version => run(version)) }
}

// Each flip is the position of a step, and a bit.
pub fn Twin.check(self, flips: [(Size, Size)]) {
  var flipped = copy @history
  for (at, bit) in flips { flipped[at].flip = bit }
  if @allowed.has(run(flipped)) { return }
  for step in flipped { Console.print("{step}") }
  panic("a flip made a difference to that history")
}

pub fn uncut(calls: [Call]) -> List<Step> { calls.map(call => Step { call }) }

// Checks a cut in each operation of a step, which is followed by `later`. A bit of each byte that's
// in use flips before that step, or before one of the next two.
pub fn flip_around_every_cut(life: [Call], at: Size, later: [Call], edit rng: random.Rng) {
  (bytes, answers) = (bytes_in_use(), run(uncut(life)))
  operations = answers[at].operations - (answers.get(at - 1)?.operations else 0)
  for after in 0..operations {
    for tear in [none, some(Tear.all[rng.below(Tear.all.size)])] {
      cut = Step { call: life[at], outage: Outage { after, tear, seed: rng.next() } }
      unflipped = Twin(uncut(life[..at]) + [cut] + uncut(later))
      for byte in bytes {
        for flip_at in at..at + 3 { unflipped.check([(flip_at, 8 * byte + rng.below(8))]) }
      }
    }
  }
}

// Does that for each call of an update, on a machine that has been through `past`.
pub fn flip_around_an_update(past: [Call], update: [Call], seed: Int) {
  var rng = random.new(seed)
  life = past + update
  for at in past.size..life.size { flip_around_every_cut(life, at, [:boot, :boot], edit rng) }
}

// Returns the bytes of the journals that an update and its revert write, and those that follow
// them.
pub fn bytes_in_use() -> List<Size> {
  var machine = Machine()
  for step in uncut([:stage(2), :boot, :boot, :stage(3), :boot, :boot]) {
    _ = machine.take_step(step)
  }

  journals = machine.chip.sector(0) + machine.chip.sector(1)
  List
    .filled_by(journal_bytes, at => Size(at))
    .filter(at => journals[..at + 1].last_items(33).any(byte => byte != erased))
}
