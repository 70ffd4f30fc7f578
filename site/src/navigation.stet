// Which screen is showing. It isn't saved, so a visit always begins at the letter.
import ./grammar/kind { Kind }
import ./grammar/pair { Contrast }
import ./state

pub table Screen | label: Str {
  letter         | "Letter"
  pairs          | "Pairs"
  habits         | "My habits"
  style          | "Office style"
  proofread      | "Proofread"
}

pub var screen = Screen.letter

pub fn select(chosen: Screen) { @screen = chosen }

// For a button that leads to another screen, and so goes away itself.
pub fn go_to(chosen: Screen) {
  @screen = chosen
  Window.focus("task")
}

pub fn practice(contrast: Contrast, marks: [Kind] = []) {
  state.start_round(contrast, marks)
  go_to(:pairs)
}
