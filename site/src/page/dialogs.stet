// Which dialogs are open.
import ../keep/tag { Id }
import ../play/notation { WrittenRow, written_rows }
import ./session

// The written pattern, as it was when it was opened.
pub var pattern: List<WrittenRow>? = none

pub var is_wardrobe_open = false

pub fn is_any_open() -> Bool { @pattern is not none or @is_wardrobe_open }

pub fn open_pattern() {
  @pattern = if session.world.outfit.in_sight() is some(knitter) {
    written_rows(knitter)
  } else {
    List<WrittenRow>()
  }
}

pub fn close_pattern() { @pattern = none }

// A stroke isn't in the wardrobe until it's finished.
pub fn open_wardrobe() {
  session.carry_out([:end_stroke(:color_in)])
  @is_wardrobe_open = true
}

pub fn close_wardrobe() { @is_wardrobe_open = false }

pub fn choose(id: Id) {
  close_wardrobe()
  session.choose(id)
}
