// The fields of the form for a block.
import editing { Draft }
import ../../share/block { Block }
import ../../share/limits { planted_weeks_ago, planting_weeks_ahead }
import ../../src/varieties { ListedVariety }
import ./layout { Field }
import ./week_field { WeekField }

// `is_locked` says that the block has been saved as planted.
pub view BlockFields(
  edit draft: Draft<Block>,
  offered: List<ListedVariety>,
  this_week: Int,
  is_locked: Bool = false,
) {
  live is_planted = @draft.is_planted.value() == true

  // A week outside the allowed ones becomes the only one that's allowed, since it's for the grower
  // to say how far around it they can go.
  fn allow_chosen_week() {
    week = @draft.week.value() else return
    if (@draft.earliest.value() else week) <= week <= (@draft.latest.value() else week) { return }
    @draft.earliest.set(week)
    @draft.latest.set(week)
  }

  <Field label="Name" value={edit @draft.name} required autocomplete="off"/>
  <div class="pair">
    <div>
      <label>
        "Variety"
        <select value={edit @draft.variety_id} disabled={is_locked}>
          for it in offered { <option value={it.id}>{it.variety.name}</option> }
        </select>
      </label>
    </div>
    <Field label="Hectares" inputmode="decimal" value={edit @draft.hectares} required/>
  </div>
  if not is_locked {
    <label>
      <input type="checkbox" checked={edit @draft.is_planted}/>
      "It's already planted"
    </label>
  }
  <WeekField
    label="Planting week"
    week={edit @draft.week}
    first={if @is_planted { this_week - planted_weeks_ago } else { this_week }}
    last={if @is_planted { this_week } else { this_week + planting_weeks_ahead }}
    disabled={is_locked}
    on.change={allow_chosen_week()}
  />
  if is_locked {
    <p class="muted">
      "This block is planted. To change its week or its variety, reopen it from your list of blocks."
    </p>
  } else if not @is_planted {
    <AllowedWeeks draft={edit @draft} this_week={this_week}/>
  }
}

view AllowedWeeks(edit draft: Draft<Block>, this_week: Int) {
  live week = Int(@draft.week.value() else this_week)

  <fieldset>
    <legend>"Weeks that you could plant in"</legend>
    <div class="pair">
      <WeekField label="Earliest" week={edit @draft.earliest} first={this_week} last={@week}/>
      <WeekField
        label="Latest"
        week={edit @draft.latest}
        first={max(@week, this_week)}
        last={this_week + planting_weeks_ahead}
      />
    </div>
    <small class="muted">
      "A suggestion never goes outside these, and you decide whether to take it."
    </small>
  </fieldset>
}
