// Works out the plan as it would be if one farm's moves were made, and no other farm's.
import server/backend { User }
import ../share/move { Move }
import ../share/outlook { Outlook }
import ../share/weeks { Week }
import ./forecast
import ./moves
import ./plan
import ./promises
import ./state { State }

// The figures are unpicked crates, and `preview` is the plan afterward.
pub data Effect { now: Int, afterward: Int, preview: Outlook }

// `own` has moves of the user's blocks.
pub fn of(db: State, user: User, this_week: Week, own: [Move]) -> Effect {
  claim result.preview.this_week == this_week
  claim if db.growers_have_names() { result.now == forecast.unpicked(db, this_week) }
  claim every after: State {
    if db.growers_have_names()
        and promises.fit(db, user.id, own)
        and promises.has_moves(db, after, user.id, own) {
      forecast.is_shown_by(after, result.preview)
        and result.afterward == forecast.unpicked(after, this_week)
    }
  }

  var supposed = copy db

  // allow(lost-edit): nothing moves until the grower says yes.
  moves.make(edit supposed, user.id, own)
  (outlook, preview) =
    (plan.outlook_for(db, user, this_week), plan.outlook_for(supposed, user, this_week))
  proof if db.growers_have_names() { forecast.totals_agree(db, outlook) }
  proof if db.growers_have_names() and promises.fit(db, user.id, own) {
    promises.preview_foretells(supposed, preview)
  }

  Effect { now: outlook.unpicked(), afterward: preview.unpicked(), preview }
}
