// What a grower is shown about taking back a part that they accepted.
import calls { Seen }
import widgets/dialog
import ../../share/move { Change }
import ../../src/answers { OwnPart }
import ../../src/way_back { HeldBlock, WayBack }
import ./move_list { MoveList }
import ./unpicked_figures { UnpickedFigures }
import ./words

pub view TakeBackButton(way_back: WayBack, on.ask) {
  if way_back.moves.is_empty() {
    <p class="muted">"There's nothing to take back, since none of its blocks can go back."</p>
    <HeldBlocks held={way_back.held}/>
  } else {
    <div class="row"><button on.click={on.ask()}>"Take back…"</button></div>
  }
}

// `asked` is the part as it was when the button was pressed, so that a yes is to just those moves.
// The question outlasts the part's card, so a grower whose proposal has just closed is told why.
pub view TakeBackQuestion(edit asked: OwnPart?) {
  action take_back(id: Text, shown: List<Change>) {
    overlap if running

    @asked = none

    // allow(unchecked-edit): no refresh changes the question, so it's just what was shown.
    await Server.answers.take_back(id, Seen.of(shown))
  }

  if @asked is some(own) and own.way_back is some(back) {
    <dialog.AlertDialog
      aria-labelledby="take-back-title"
      aria-describedby="take-back-detail"
      on.close={@asked = none}
    >
      <div class="stack question">
        <h2 id="take-back-title">"Take back your part?"</h2>
        <p id="take-back-detail" class="muted">
          "{back.moves.size.with_noun("block", "blocks")} will go back, and you won't be able to accept again."
        </p>
        <MoveList listed={back.moves}/>
        <HeldBlocks held={back.held}/>
        <UnpickedFigures figures={[("Now", back.now), ("Afterward", back.afterward)]}/>
        if back.afterward > back.now {
          <p class="alert warning">
            "{words.more_crates(back.afterward - back.now)} would be lost."
          </p>
        }
      </div>
      <footer>
        <button autofocus on.click={@asked = none}>"Cancel"</button>
        <button class="primary" on.click={take_back(own.id, back.moves.map(it => it.change()))}>
          "Take back"
        </button>
      </footer>
    </dialog.AlertDialog>
  }
}

view HeldBlocks(held: List<HeldBlock>) {
  if not held.is_empty() {
    <ul class="held">
      for it in held { <li>"{it.name} stays where it is, since {reason(it)}."</li> }
    </ul>
  }
}

fn reason(it: HeldBlock) -> Text {
  match it.obstacle {
    :planted => "it's marked as planted"
    :week_passed => "{words.dated_week(it.old_week)} has passed"
    :not_allowed => "you no longer allow {words.dated_week(it.old_week)}"
  }
}
