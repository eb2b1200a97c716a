// How figures are written on every screen.
import locale

pub fn crates(count: Int) -> Text {
  "{locale.number(count)} {if count == 1 { "crate" } else { "crates" }}"
}
