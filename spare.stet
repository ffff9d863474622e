// When the spare slot may be given up, for a download or a clearing.

part of fwswap

// Why the spare slot can't be cleared or take a download, however good its image is.
pub type DownloadError =
  | busy       // The last update hasn't been confirmed or reverted yet.
  | abandoned  // This download was cut, met a flipped bit or was replaced, or the slot was cleared.

pub DownloadError is Shown {
  fn text(self) -> Text {
    match self {
      :busy => "the last update hasn't been confirmed or reverted"
      :abandoned => "the download was abandoned, and has to be resumed or begun again"
    }
  }
}

// Says whether the spare slot holds something that the machine may still have to run.
table needs_spare_slot(status: Status) -> Bool {
  :installing or :on_trial or :reverting or :restoring                 => true
  :idle or :staged or :refused or :confirmed or :reverted or :stranded => false
}

spec fn found_no_unsettled_update() -> Bool {
  latest_update returned _
    and every Journal.status(_, _) returned found {
      found is not (:installing | :on_trial | :reverting | :restoring)
    }
}
