// Lets the keyboard reach a row of bars, and so their tooltips. Tab stops at the first, and the
// arrows go along. `row` is a name that no other row on the screen has.
import widgets/list_keys

pub fn id(row: Str, at: Int) -> HtmlName { "bar-{row}-{at}" }

pub fn tabindex(at: Int) -> Int {
  if at == 0 { 0 } else { -1 }
}

pub fn move_focus(event: KeyEvent, row: Str, at: Int, count: Int) {
  move = list_keys.move_for(event.key, :row) else return
  to = list_keys.item_after(move, Size(at), Size(count), :stop, _ => true) else return
  event.prevent_default()
  Window.focus(id(row, to))
}
