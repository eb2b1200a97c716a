// The shifts that would save crates, beside the chart.
import calls { Edit, Seen }
import icons { Icon }
import locale
import widgets/toasts
import ../../share/block { Block }
import ../../src/blocks
import ../../src/suggestions { Advice, Offer, Suggestion }
import ./words

// `previewed` is the id of the block whose shift is drawn on the chart. `is_above_chart` is where
// the best shift goes on a phone.
pub view AdvicePanel(
  advice: Advice,
  unpicked: Int,
  is_planner: Bool,
  is_above_chart: Bool,
  is_proposal_waiting: Bool,
  edit previewed: Text?,
) {
  <aside class="stack" class.leads={is_above_chart} aria-label="Suggestions" tabindex="-1">
    <h2 id="advice" tabindex="-1">
      if is_planner { "Each farm's best shift" } else { "Your best shift" }
    </h2>
    if advice.suggestions.is_empty() {
      <NoShift unpicked={unpicked} has_leeway={advice.has_leeway} is_planner={is_planner}/>
    } else if is_proposal_waiting {
      <p class="alert warning">
        "A proposal is waiting for answers, and these suggestions don't allow for it."
      </p>
    }
    for i, it in advice.suggestions key it.offer.block_id {
      if i == 1 and not is_planner { <h3>"Or instead"</h3> }
      <SuggestionCard
        key={@own_changes}
        suggestion={it}
        unpicked={unpicked}
        is_best={i == 0}
        is_previewed={@previewed == it.offer.block_id}
        on.preview={@previewed = if value { it.offer.block_id } else { none }}
      />
    }
    if advice.suggestions.size > 1 {
      <small class="muted">
        "Each saving is for all the farms together, if nothing else moves, so they don't add up."
      </small>
    }
  </aside>
}

view NoShift(unpicked: Int, has_leeway: Bool, is_planner: Bool) {
  <div class="card stack no-shift">
    if unpicked == 0 {
      <b class="success"><Icon name={icons.circle_check}/>" Every crate gets picked"</b>
      <p class="muted">"The crop fits the fleet in every week, so nothing needs to move."</p>
    } else if is_planner {
      <b>"No single shift would help"</b>
      <p class="muted">
        "Several moves together still might. So might more capacity, or growers allowing more planting weeks."
      </p>
      <a href="/capacity">"Change the capacity"</a>
    } else {
      if has_leeway {
        <b>"No single shift of yours would help"</b>
        <p class="muted">"Several moves together still might."</p>
      } else {
        <b>"None of your blocks can move"</b>
        <p class="muted">
          "To get suggestions, allow more weeks for a block that's still to be planted."
        </p>
      }
      <a href="/blocks">"Go to your blocks"</a>
    }
  </div>
}

view SuggestionCard(
  suggestion: Suggestion,
  unpicked: Int,
  is_best: Bool,
  is_previewed: Bool,
  on.preview: Bool,
) {
  live offer = suggestion.offer
  live decision = calls.deciding_on(@offer)
  live name = @offer.block.name

  <article class="card stack suggestion" class.best={is_best}>
    if not suggestion.may_take { <small class="muted">{suggestion.farm}</small> }
    <h3>"{@name}: plant {words.shift(@offer.block.week, @offer.to)}"</h3>
    <p class="muted">"{words.dated_week(@offer.to)}, instead of {words.week(@offer.block.week)}"</p>
    <p>
      <strong class="saving">"Saves {words.crates(@offer.saving)}"</strong>
      <span class="muted">" of {locale.number(unpicked)}"</span>
    </p>
    if is_best {
      <div class="meter" aria-hidden="true">
        <span style.width="{100 * @offer.saving / max(1, unpicked)}%"></span>
      </div>
    }
    <div class="row">
      if suggestion.may_take {
        <button
          class.primary={is_best}
          aria-label="Move to {words.week(@offer.to)}: {@name}"
          on.click={await take_offer(@decision.seen)}
        >
          "Move to {words.week(@offer.to)}"
        </button>
      }
      <button
        aria-label="Preview {@name}"
        aria-pressed={is_previewed}
        on.click={on.preview(not is_previewed)}
      >
        <Icon name={icons.eye}/>
        "Preview"
      </button>
    </div>
  </article>
}

// The shift that can still be undone. It's kept here since its card goes as soon as it's taken.
var last_taken: Offer? = none

// A card stops the next press if its offer changes, in case the grower hasn't noticed. They expect
// that after a change of their own, so the cards start afresh whenever this goes up.
var own_changes = 0

fn take_offer(seen: Seen<Offer>) {
  await Server.suggestions.accept(seen)
  @last_taken = seen.value
  @own_changes += 1

  // The button goes with its card, and on a phone the panel has no box that could take the focus.
  Window.focus("advice")
}

// If an action did the waiting, leaving the page meanwhile would count as abandoning a save.
task offer_undo {
  restart on @last_taken

  offer = @last_taken else return
  done = "{offer.block.name} is now planned for {words.dated_week(offer.to)}."
  if await toasts.show_with_button(done, "Undo", kind: :success) { undo(offer) }
  @last_taken = none
}

action undo(offer: Offer) {
  queue if running

  moved = Block { ..offer.block, week: offer.to }
  _ = await Server.blocks.update(offer.block_id, Edit.of(moved, offer.block))
  @own_changes += 1
}
