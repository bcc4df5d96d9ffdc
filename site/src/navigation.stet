// Which screen is showing, and which dialog is open over it.
import ./rules/blades { Name }

pub table Screen | label: Str {
  board          | "Board"
  register       | "Blades"
  setup          | "Models and sites"
}

pub type Sheet =
  | regroup(turbine: Name)
  | match_spares
  | blade(serial: Name)
  | turbine(name: Name)
  | new_blade
  | new_turbine
  | project

pub var screen = Screen.board
pub var sheet: Sheet? = none

pub fn show(next: Screen) {
  (@screen, @sheet) = (next, none)
  Window.scroll_to("top")
}

pub fn open(next: Sheet) { @sheet = next }
pub fn close() { @sheet = none }
