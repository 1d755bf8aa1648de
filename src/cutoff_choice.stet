// Reads the value of `send --large`, which is an amount or "none".
import ./large { Cutoff }
import ./money
import ./protocol

pub data CutoffChoice { cutoff: Cutoff? }

pub CutoffChoice is Shown {
  fn text(self) -> Text {
    if @cutoff is some(cents) { money.text(cents) } else { "none" }
  }
}

pub CutoffChoice is FromText {
  misfit = "has to be a positive amount, or none"

  fn read(text: Str) -> CutoffChoice? {
    if text == "none" { return CutoffChoice { cutoff: none } }
    CutoffChoice { cutoff: try protocol.parse_cutoff(text) }
  }
}
