// One farm's part of a proposal, as its grower and the planners both see it.
import ../../share/move { Move }
import ../../src/moves { Lapse, Standing }
import ./words

pub view MoveList(listed: List<Move>) {
  <ul class="list moves">
    for it in listed {
      <li>
        <div>
          "{it.block.name}: plant {words.shift(it.block.week, it.to)}"
          <small>"{words.dated_week(it.to)}, instead of {words.dated_week(it.block.week)}"</small>
        </div>
      </li>
    }
  </ul>
}

pub view StandingBadge(standing: Standing) {
  match standing {
    :waiting => <span class="badge hue-1">"Waiting"</span>
    :accepted => <span class="badge success">"Accepted"</span>
    :declined => <span class="badge">"Declined"</span>
    :taken_back => <span class="badge">"Taken back"</span>
    :out_of_date(_) => <span class="badge warning">"Out of date"</span>
  }
}

pub fn reason(lapse: Lapse) -> Text {
  match lapse {
    :farm_left => "The farm has been taken out of the plan."
    :block_gone(it) => "{it.block.name} has been deleted."
    :block_changed(it) =>
      "{it.block.name} has been changed or marked as planted since the proposal was sent."
    :old_week_passed(it) =>
      "{it.block.name} was planned for {words.dated_week(it.block.week)}, which has passed."
    :new_week_passed(it) =>
      "{it.block.name} would move to {words.dated_week(it.to)}, which has passed."
  }
}
