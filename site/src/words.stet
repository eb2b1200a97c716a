// How figures are written on every screen.
import locale
import ../../share/weeks

pub fn crates(count: Int) -> Text {
  "{locale.number(count)} {if count == 1 { "crate" } else { "crates" }}"
}

pub fn more_crates(count: Int) -> Text {
  "{locale.number(count)} more {if count == 1 { "crate" } else { "crates" }}"
}

// Such as "W9". A number comes round again each year, so this needs a date beside it.
pub fn week(number: Int) -> Text { "W{weeks.iso_number(number)}" }

// Such as "W9", or "W9 2028" if it's a year or more ahead.
pub fn week_ahead(number: Int, this_week: Int) -> Text {
  if number - this_week < weeks_in_year { week(number) } else { week_and_year(number) }
}

const weeks_in_year = 52  // at least

fn week_and_year(number: Int) -> Text { "{week(number)} {weeks.iso_year(number)}" }

// Such as "W9–W12", "W9 2027–W9 2028", or "W9" if that's the only one.
pub fn week_range(first: Int, last: Int) -> Text {
  if last - first >= weeks_in_year { return "{week_and_year(first)}–{week_and_year(last)}" }
  if first == last { week(first) } else { "{week(first)}–{week(last)}" }
}

// Such as "W9 · Mar 1, 2027".
pub fn dated_week(number: Int) -> Text { "{week(number)} · {locale.date(weeks.monday(number))}" }

// From the first week's Monday to the last one's Sunday.
pub fn dates(first: Int, last: Int) -> Text {
  "{locale.date(weeks.monday(first))} – {locale.date(weeks.sunday(last))}"
}

pub fn capacity(crates_a_week: Int?) -> Text {
  crates_a_week.map(it => locale.number(it)) else "Not entered"
}

// Such as "12.5%". A few crates aren't rounded down to nothing.
pub fn share_of(part: Int, whole: Int) -> Text {
  if part > 0 and 1_000 * part < whole { return "Under {locale.percent(0.001, max_decimals: 1)}" }
  locale.percent(F64(part) / F64(max(1, whole)), max_decimals: 1)
}

// Such as "2 weeks later".
pub fn shift(from: Int, to: Int) -> Text {
  "{(to - from).abs().with_noun("week", "weeks")} {if to > from { "later" } else { "earlier" }}"
}
