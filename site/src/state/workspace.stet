// What the author is looking at. None of it is saved or undone.
import ../rules/machine { Machine }

pub table Step | label: Str {
  listing      | "Listing"
  names        | "Names"
  words        | "Words"
  blocks       | "Blocks"
  details      | "Details"
}

pub table Outcome | label: Str {
  preview         | "Preview"
  visitors        | "Every visitor"
  files           | "Files"
}

pub var step = Step.listing
pub var outcome = Outcome.preview
pub var visitor = Machine.windows_x64

// The block whose settings are shown.
pub var open_block_id: Int? = none

pub fn go_to(next: Step) { @step = next }

// Moving the focus also scrolls there, which matters on a phone, where the steps are out of sight.
pub fn jump_to(next: Step, focus_on: Str = "step-top") {
  @step = next
  Window.focus(focus_on)
}

pub fn show(next: Outcome) { @outcome = next }

pub fn visit_as(machine: Machine) {
  @visitor = machine
  @outcome = :preview
}

pub fn open_block(id: Int?) { @open_block_id = id }
