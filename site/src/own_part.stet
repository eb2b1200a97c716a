// What the open proposal asks of the reader's own farm, at the top of their plan.
import icons { Icon }
import widgets/dialog
import ../../share/move { Move }
import ../../src/answers { OwnPart, Prospects }
import ./move_list { MoveList, StandingBadge }
import ./take_back { TakeBackButton }
import ./unpicked_figures { UnpickedFigures }
import ./words

// The actions are given the part as it was when the button was pressed, so that a yes can't answer
// one that was sent during the question.
pub view OwnPartCard(own: OwnPart, is_previewed: Bool, on.preview: Bool, on.take_back) {
  action accept(asked: OwnPart) {
    skip if running

    loss = asked.prospects.map(it => loss_alone(it) else "") else ""
    detail = "{summary(asked.moves)} You can take it back while the proposal is open. {loss}"
    if await dialog.confirm("Accept your part?", detail: detail.trim(), accept: "Accept") {
      await Server.answers.accept(asked.id)
    }
  }

  action decline(id: Text) {
    skip if running

    detail = "None of your blocks will move, and you won't be able to accept it afterward."
    if await dialog.confirm(
      "Decline your part?",
      detail: detail,
      accept: "Decline",
      is_destructive: true,
    ) {
      await Server.answers.decline(id)
    }
  }

  <article class="card stack part" class.waiting={own.standing is :waiting} tabindex="-1">
    <div class="row">
      <h2>"Your part of the proposal"</h2> <StandingBadge standing={own.standing}/>
    </div>
    if own.standing is :accepted | :declined | :taken_back {
      <details>
        <summary>"What you were asked"</summary>
        <MoveList listed={own.moves}/>
      </details>
      if own.way_back is some(back) {
        <TakeBackButton way_back={back} on.ask={on.take_back()}/>
      }
    } else {
      <MoveList listed={own.moves}/>
      if own.prospects is some(prospects) {
        <UnpickedFigures
          figures={[
            ("Now", prospects.now),
            ("If only you accept", prospects.if_own_accepted),
            ("If every waiting farm does", prospects.if_all_accept),
          ]}
        />
        if loss_alone(prospects) is some(loss) { <p class="alert warning">{loss}</p> }
      }
      if own.standing is :out_of_date(lapse) {
        <p class="alert warning">"{move_list.reason(lapse)} So this part can only be declined."</p>
      }
      <div class="row">
        if own.standing is :waiting {
          <button class="primary" on.click={accept(own)}>"Accept…"</button>
        }
        <button on.click={decline(own.id)}>"Decline…"</button>
        if own.standing is :waiting {
          <button
            aria-label="Preview your part"
            aria-pressed={is_previewed}
            on.click={on.preview(not is_previewed)}
          >
            <Icon name={icons.eye}/>
            "Preview"
          </button>
        }
      </div>
    }
  </article>
}

fn loss_alone(prospects: Prospects) -> Text? {
  more = prospects.if_own_accepted - prospects.now
  if more <= 0 { return none }
  saved = prospects.now - prospects.if_all_accept
  outcome: Text = if saved > 0 {
    "If every waiting farm accepts, that saves {words.crates(saved)}."
  } else {
    "Even if every waiting farm accepts, nothing is saved."
  }

  "Your part alone loses {words.more_crates(more)}. {outcome}"
}

// Names the first few moves, which is enough to tell one proposal from another.
fn summary(listed: [Move]) -> Text {
  named = listed[..min(listed.size, 3)].map(
    it => "{it.block.name} will move to {words.dated_week(it.to)}."
  )
  if named.size == listed.size { return named.join(" ") }
  "{named.join(" ")} {(listed.size - named.size).with_noun("other block", "other blocks")} will move too."
}
