// How figures are written on every screen.
import locale
import ../../share/weeks

pub fn crates(count: Int) -> Text {
  "{locale.number(count)} {if count == 1 { "crate" } else { "crates" }}"
}

// Such as "W9".
pub fn week(number: Int) -> Text { "W{weeks.iso_number(number)}" }

// Such as "W9–W12", or "W9" if that's the only one.
pub fn week_range(first: Int, last: Int) -> Text {
  if first == last { week(first) } else { "{week(first)}–{week(last)}" }
}

// Such as "W9 · Mar 1, 2027".
pub fn dated_week(number: Int) -> Text { "{week(number)} · {locale.date(weeks.monday(number))}" }

// From the first week's Monday to the last one's Sunday.
pub fn dates(first: Int, last: Int) -> Text {
  "{locale.date(weeks.monday(first))} – {locale.date(weeks.sunday(last))}"
}
