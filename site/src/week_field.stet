// A field for choosing a week.
import editing { Draft }
import ../../share/weeks { Week }
import ./words

// Offers the weeks from `first` through `last`, and the one that's chosen if it's another.
pub view WeekField(label: Str, edit week: Draft<Week>, first: Int, last: Int, ...select) {
  live chosen = Int(@week.value() else first)

  <div>
    <label>
      {label}
      <select value={edit @week} ...>
        if @chosen < first {
          <option value={@chosen}>{words.dated_week(@chosen)}</option>
        }
        for offered in first..=last key offered {
          <option value={offered}>{words.dated_week(offered)}</option>
        }
        if @chosen > last {
          <option value={@chosen}>{words.dated_week(@chosen)}</option>
        }
      </select>
    </label>
  </div>
}
