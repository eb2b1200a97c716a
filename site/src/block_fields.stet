// The fields of the form for a block.
import drafts
import editing { Draft }
import json { Json }
import router
import storage
import ../../share/block { Block }
import ../../share/limits { planted_weeks_ago, planting_weeks_ahead }
import ../../share/weeks { Week }
import ../../src/varieties { ListedVariety }
import ./layout { Field }
import ./week_field { WeekField }

pub data Span { earliest: Week, latest: Week }
pub Span is Json

// `saved` has the weeks that the block allows, or that a new one starts with. `is_locked` says that
// the block has been saved as planted.
pub view BlockFields(
  edit draft: Draft<Block>,
  saved: Span,
  offered: List<ListedVariety>,
  this_week: Int,
  is_locked: Bool = false,
) {
  live is_planted = @draft.is_planted.value() == true

  // The weeks that the grower last allowed, if they aren't the saved ones. The draft can't hold
  // them while a week outside them is chosen, so they're kept on the device beside it.
  live unsaved =
    storage.slot<Span?>("allowed weeks {router.segments().join("/")}", none, area: :unsent)

  live has_draft = drafts.exists("block")
  var chosen_week: Week? = none

  // The draft also goes if choosing a week happens to make it the same as what's saved.
  task forget_with_the_draft {
    restart on @has_draft

    if not @has_draft and @chosen_week != @draft.week.value() { forget() }
  }

  fn forget() {
    if @unsaved.value is not none { @unsaved.set(none) }
  }

  fn remember() {
    shown = Span {
      earliest: @draft.earliest.value() else return,
      latest: @draft.latest.value() else return,
    }

    if shown == saved { forget() } else { @unsaved.set(shown) }
  }

  // A week outside the allowed ones is the only one that's allowed while it's chosen, since it's
  // for the grower to say how far around it they can go.
  fn allow_chosen_week() {
    week = @draft.week.value() else return
    @chosen_week = week

    // This takes in any change from another device. A single week may only have been passed
    // through.
    if @draft.earliest.value() != @draft.latest.value() { remember() }
    last = @unsaved.value else saved
    is_among = last.earliest <= week <= last.latest
    @draft.earliest.set(if is_among { last.earliest } else { week })
    @draft.latest.set(if is_among { last.latest } else { week })
  }

  <Field label="Name" value={edit @draft.name} required autocomplete="off"/>
  <div class="pair">
    <div>
      <label>
        "Variety"
        <select value={edit @draft.variety_id} disabled={is_locked}>
          for it in offered { <option value={it.id}>{it.variety.name}</option> }
        </select>
      </label>
    </div>
    <Field label="Hectares" inputmode="decimal" value={edit @draft.hectares} required/>
  </div>
  if not is_locked {
    <label>
      <input type="checkbox" checked={edit @draft.is_planted}/>
      "It's already planted"
    </label>
  }
  <WeekField
    label="Planting week"
    week={edit @draft.week}
    first={if @is_planted { this_week - planted_weeks_ago } else { this_week }}
    last={if @is_planted { this_week } else { this_week + planting_weeks_ahead }}
    disabled={is_locked}
    on.change={allow_chosen_week()}
  />
  if is_locked {
    <p class="muted">
      "This block is planted. To change its week or its variety, reopen it from your list of blocks."
    </p>
  } else if not @is_planted {
    <AllowedWeeks draft={edit @draft} this_week={this_week} on.set={remember()}/>
  }
}

view AllowedWeeks(edit draft: Draft<Block>, this_week: Int, on.set) {
  live week = Int(@draft.week.value() else this_week)

  <fieldset>
    <legend>"Weeks that you could plant in"</legend>
    <div class="pair">
      <WeekField
        label="Earliest"
        week={edit @draft.earliest}
        first={this_week}
        last={@week}
        on.change={on.set()}
      />
      <WeekField
        label="Latest"
        week={edit @draft.latest}
        first={max(@week, this_week)}
        last={this_week + planting_weeks_ahead}
        on.change={on.set()}
      />
    </div>
    <small class="muted">
      "A suggestion never goes outside these, and you decide whether to take it."
    </small>
  </fieldset>
}
