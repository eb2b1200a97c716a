// Proves that a preview shows what the plan shows once the change is saved. Nothing calls this
// code. Each function takes the page's steps, through the real exports: it reads the plan, makes
// the preview, and saves the change.
import calls { Edit, Seen }
import server/backend { Now, Tx, User }
import ../share/block { Block }
import ../share/harvest { Harvest }
import ../share/outlook { Outlook }
import ../share/weeks { Week }
import ./blocks
import ./forecast
import ./plan
import ./shifts { Planting }
import ./state { State }
import ./suggestions { Offer }

pub fn a_changed_block_is_as_previewed(
  user: User,
  edit db: State,
  now: Now,
  id: Text,
  typed: Block,
) -> ProofOnly<Bool> {
  claim if succeeds and (old db).growers_have_names() { result }

  spec before = db
  (shown, saved) = (plan.outlook(user, db, now), blocks.to_edit(user, db, id))
  preview = shown.replacing(user.id, harvest_of(db, saved), harvest_of(db, typed))
  _ = blocks.update(user, edit db, now, id, Edit.of(saved, typed))
  proof if before.growers_have_names() and preview is some(it) {
    forecast.preview_follows(before, db, id, user.id, shown, it)
  }

  proof_only(shows_the_plan(db, preview))
}

pub fn a_new_block_is_as_previewed(
  user: User,
  edit db: State,
  edit tx: Tx,
  typed: Block,
) -> ProofOnly<Bool> {
  claim if succeeds and (old db).departed.row(user.id) is none { result }

  spec before = db
  shown = plan.outlook(user, db, tx.now)
  preview = shown.replacing(user.id, none, harvest_of(db, typed))
  _id = blocks.add(user, edit db, edit tx, typed)
  proof if before.departed.row(user.id) is none and preview is some(it) {
    forecast.preview_follows(before, db, _id, user.id, shown, it)
  }

  proof_only(shows_the_plan(db, preview))
}

// This also says that a suggestion which has just been shown to its grower is never refused.
pub fn a_shift_is_as_previewed(user: User, edit db: State, now: Now, at: Int) -> ProofOnly<Bool> {
  claim if (old db).growers_have_names() { succeeds and result }

  spec before = db
  shown = plan.outlook(user, db, now)
  advice = suggestions.advice(user, db, now)
  it = advice.suggestions.get(at) else return proof_only(true)
  if not it.may_take { return proof_only(true) }
  harvest = Harvest.of(it.offer.block, it.variety)
  preview = shown.shifting(it.farm_id, harvest, it.offer.to)
  suggestions.accept(user, edit db, now, Seen.of(it.offer))
  proof if before.growers_have_names() and preview is some(shifted) {
    forecast.preview_follows(before, db, it.offer.block_id, user.id, shown, shifted)
  }

  proof_only(shows_the_plan(db, preview))
}

// This holds for a planner too, who previews other farms' shifts and can't take them.
pub fn a_preview_saves_what_is_said(user: User, db: State, now: Now, at: Int) -> Bool {
  claim if db.growers_have_names() { succeeds and result }

  shown = plan.outlook(user, db, now)
  advice = suggestions.advice(user, db, now)
  it = advice.suggestions.get(at) else return true
  Offer { block_id, block, to, saving } = it.offer
  proof if db.growers_have_names() {
    forecast.saving_farm_is_shown(db, shown, block_id, it.farm_id, block, to)
    suggestions.savings_agree(db, shown, Planting { id: block_id, block, variety: it.variety })
  }

  previewed_saving(shown, it.farm_id, Planting { id: block_id, block, variety: it.variety }, to)
    == saving
}

fn previewed_saving(shown: Outlook, farm_id: Str, planting: Planting, to: Week) -> Int? {
  claim if shown.farms.any(farm => farm.id == farm_id) {
    result == shifts.saving_of(shown, planting, to)
  }

  Planting { block, variety, .. } = planting
  harvest = Harvest.of(block, variety)
  prove every week: Int {
    harvest.crates_in(week) == forecast.block_crates(block, variety, week)
  }

  preview = try shown.shifting(farm_id, harvest, to)
  shown.unpicked() - preview.unpicked()
}

spec fn shows_the_plan(db: State, preview: Outlook?) -> Bool {
  preview is some(it) and forecast.is_shown_by(db, it)
}

fn harvest_of(db: State, block: Block) -> Harvest {
  claim db.varieties.row(block.variety_id) is some(variety) and every week: Int {
    result.crates_in(week) == forecast.block_crates(block, variety, week)
  }

  Harvest.of(block, db.variety_of(block))
}
