// Runs generated histories of downloads, and compares them with a model that only knows which bytes
// have been sent.

import ../flash { Flash, Interrupted, sector_size }
import ../fwswap { Download, DownloadError, Progress, clear_spare, progress, status }
import ../image { Damage, header_size }
import ../simulator { Chip, Cut, Tear }
import ./helpers { booted, firmware, layout, plain_firmware }

// Two of these only differ in their payloads and checksums.
const images = [
  plain_firmware(2),
  image.pack(2, List.filled(10_000, u8(9))),
  firmware(3, layout.slot_size()),
]

type Choice = Int where 0 <= it < 3
type Halves = Int where 1 <= it <= 8

// A cut comes in the first few sectors of a try, each of which takes three operations or more.
data Outage { after: Int, tear: Tear, seed: u64 } where 0 <= after <= 9

// One try at an image, which sends chunks of so many half sectors, and pads its end with zeros.
data Attempt {
  clears_first: Bool,
  choice: Choice,
  is_from_scratch: Bool,
  chunks: List<Halves>,
  is_garbled: Bool,
  finishes: Bool,
  outage: Outage?,
}

// `sent` is what counts towards the image that's chosen.
data Model { choice: Choice = 0, sent: List<u8> = [], is_staged: Bool = false }

fn Model.saved(self) -> Size {
  min(@sent.size, images[@choice].size) / sector_size * sector_size
}

fn Model.progress(self) -> Progress? {
  if @saved() == 0 { return none }
  whole = images[@choice]
  Progress { version: whole.load_le32(12), size: whole.size, saved: @saved() }
}

// Takes the model along. Before each call, `if_cut` is given each model that a cut could leave.
fn try_download(attempt: Attempt, edit model: Model, edit if_cut: List<Model>) {
  whole = images[attempt.choice]
  var bytes = whole + List.filled(layout.slot_size() - whole.size, u8(0))
  if attempt.is_garbled { bytes[5000] ^= 1 }

  if attempt.clears_first {
    if_cut = [copy model, Model {}]
    model = Model {}
    _ = clear_spare(layout)
  }

  carries_on = not attempt.is_from_scratch and attempt.choice == model.choice
  from = if carries_on { model.saved() } else { 0 }
  if_cut = [copy model]
  model = Model { choice: attempt.choice, sent: copy model.sent[..from] }
  if_cut.push(model)
  var (download, told) = if attempt.is_from_scratch {
    (Download.begin(layout), Size(0))
  } else {
    Download.resume(layout, whole[..header_size])
  }

  expect told == from
  for halves in attempt.chunks {
    chunk = bytes[model.sent.size..].first_items(halves * sector_size / 2)
    if_cut = [copy model]
    for half in chunk.chunks(sector_size / 2) {
      model.sent.extend(half)
      if_cut.push(model)
    }

    download.write(chunk)
    expect progress(layout) == model.progress()
  }

  if not attempt.finishes { return }
  if model.sent.size < whole.size {
    expect download.finish() fails Damage.truncated
    return
  }

  is_right = model.sent.starts_with(whole)
  if_cut = [copy model]
  model = Model { choice: attempt.choice, is_staged: is_right }
  if_cut.push(model)
  _ = download.finish() catch Damage.wrong_checksum {
    expect not is_right
    return
  }

  expect is_right
}

fn check_history(attempts: [Attempt]) {
  var chip = Chip(layout, plain_firmware(1)), model = Model {}
  for attempt in attempts {
    chip.plug_in(attempt.outage.map(cut => Cut {
      after: cut.after,
      tear: cut.tear,
      seed: cut.seed,
    }))

    var if_cut = List<Model>()
    with Flash = edit chip {
      try_download(attempt, edit model, edit if_cut)
    } catch Interrupted(_) {}

    var allowed = if chip.has_power { List.filled(1, model) } else { if_cut }
    chip.plug_in()

    found = with Flash = edit chip { (progress(layout), status(layout) == :staged) }
    allowed.retain(each => (each.progress(), each.is_staged) == found)
    expect not allowed.is_empty()
    model = copy allowed[0]
    if model.is_staged {
      expect chip.slot(:spare).starts_with(images[model.choice])
    } else {
      expect chip.slot(:spare).starts_with(model.sent[..model.saved()])
      with Flash = edit chip { expect booted() == (1, :idle) }
    }
  }
}

test "progress is always what the model says" (attempts: List<Attempt>) {
  check_history(attempts.map(attempt => Attempt { ..attempt, clears_first: false }))
}

test "so it is if the spare slot is cleared between tries" (attempts: List<Attempt>) {
  check_history(attempts)
}
