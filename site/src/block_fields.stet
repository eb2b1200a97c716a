// The fields of the form for a block.
import editing { Draft }
import ../../share/block { Block }
import ../../share/limits { planted_weeks_ago, planting_weeks_ahead }
import ../../share/weeks { Week }
import ../../src/varieties { ListedVariety }
import ./allowed_weeks { Span, last_allowed }
import ./layout { Field }
import ./week_field { WeekField }

// `saved` is none for a new block.
pub view BlockFields(
  edit draft: Draft<Block>,
  saved: Block?,
  offered: List<ListedVariety>,
  this_week: Week,
) {
  live is_locked = saved?.is_planted == true
  live is_planted = @draft.is_planted.value() == true
  live saved_weeks = saved.map(it => Span.of(it)) else Span.only(this_week)
  live allowed = last_allowed(@saved_weeks, @draft.week.value())

  fn allow_chosen_week() {
    weeks = @allowed.choose(@draft.week.value() else return, @draft)
    @draft.earliest.set(weeks.earliest)
    @draft.latest.set(weeks.latest)
  }

  <Field label="Name" value={edit @draft.name} required autocomplete="off"/>
  <div class="pair">
    <div>
      <label>
        "Variety"
        <select value={edit @draft.variety_id} disabled={@is_locked}>
          for it in offered { <option value={it.id}>{it.variety.name}</option> }
        </select>
      </label>
    </div>
    <Field label="Hectares" inputmode="decimal" value={edit @draft.hectares} required/>
  </div>
  if not @is_locked {
    <label>
      <input type="checkbox" checked={edit @draft.is_planted}/>
      "It's already planted"
    </label>
  }
  <WeekField
    label="Planting week"
    week={edit @draft.week}
    first={if @is_planted { this_week - planted_weeks_ago } else { this_week }}
    last={if @is_planted { this_week } else { this_week + planting_weeks_ahead }}
    disabled={@is_locked}
    on.change={allow_chosen_week()}
  />
  if @is_locked {
    <p class="muted">
      "This block is planted. To change its week or its variety, reopen it from your list of blocks."
    </p>
  } else if not @is_planted {
    <AllowedWeeks draft={edit @draft} this_week={this_week} on.set={@allowed.take_from(@draft)}/>
  }
}

view AllowedWeeks(edit draft: Draft<Block>, this_week: Int, on.set) {
  live week = Int(@draft.week.value() else this_week)

  <fieldset>
    <legend>"Weeks that you could plant in"</legend>
    <div class="pair">
      <WeekField
        label="Earliest"
        week={edit @draft.earliest}
        first={this_week}
        last={@week}
        on.change={on.set()}
      />
      <WeekField
        label="Latest"
        week={edit @draft.latest}
        first={max(@week, this_week)}
        last={this_week + planting_weeks_ahead}
        on.change={on.set()}
      />
    </div>
    <small class="muted">
      "A suggestion never goes outside these, and you decide whether to take it."
    </small>
  </fieldset>
}
