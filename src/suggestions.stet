// Shows people the shifts that would save crates, and lets a grower take one.
import calls { Seen }
import server/backend { Now, User }
import server/private_rows { Private }
import ../share/block { Block }
import ../share/outlook { Outlook }
import ../share/variety { Variety }
import ../share/weeks { Week }
import ./access { VisibleBlock }
import ./calendar
import ./forecast
import ./leeway { Leeway }
import ./plan
import ./shifts { Planting, Shift }
import ./state { State }

part proofs/suggestions

// All that a grower's decision rests on.
pub data Offer { key block_id: Text, block: Block, to: Week, saving: Int }

pub data Suggestion { offer: Offer, variety: Variety, farm_id: Text, farm: Text, may_take: Bool }

// `has_leeway` says whether any of the blocks has another week that it's allowed to move to.
pub data Advice { suggestions: List<Suggestion>, has_leeway: Bool }

// ## The rules, as the claims below use them

// The offer is for that grower's block as it's saved, is allowed, and saves just what it says.
spec fn is_true(db: State, this_week: Week, grower_id: Str, offer: Offer) -> Bool {
  forecast.has_block(db, offer.block_id, grower_id, offer.block)
    and shifts.is_allowed(offer.block, this_week, offer.to)
    and offer.saving > 0
    and offer.saving == forecast.saving(db, this_week, offer.block, offer.to)
}

// Any other allowed week saves less, or as much but is further off, or is as far off but later.
spec fn is_best(db: State, this_week: Week, offer: Offer) -> Bool {
  every to: Week {
    if shifts.is_allowed(offer.block, this_week, to) {
      saving = forecast.saving(db, this_week, offer.block, to)
      saving < offer.saving
        or (saving == offer.saving and shifts.is_as_near(offer.block, offer.to, to))
    }
  }
}

// The user may see it, and it's the best shift of its block.
spec fn is_fit_to_show(db: State, user: User, this_week: Week, it: Suggestion) -> Bool {
  access.sees(db, user, it.farm_id)
    and it.may_take == (it.farm_id == user.id)
    and db.names.row(it.farm_id) == it.farm
    and db.varieties.row(it.offer.block.variety_id) == it.variety
    and is_true(db, this_week, it.farm_id, it.offer)
    and is_best(db, this_week, it.offer)
}

// Someone's own blocks each get a suggestion, and any other farm gets one for all of its blocks.
spec fn stands_for(it: Suggestion, user: User, grower_id: Str, block_id: Str) -> Bool {
  it.farm_id == grower_id and (grower_id != user.id or it.offer.block_id == block_id)
}

// No allowed shift of this block saves more than the suggestion that stands for it.
spec fn is_covered(db: State, user: User, this_week: Week, shown: [Suggestion], id: Text) -> Bool {
  stored = db.blocks.row(id) else return true
  block = forecast.block_in(stored) else return true
  every to: Week {
    saving = forecast.saving(db, this_week, block, to)
    if access.sees(db, user, stored.owner)
        and shifts.is_allowed(block, this_week, to)
        and saving > 0 {
      any it in shown {
        stands_for(it, user, stored.owner, id) and it.offer.saving >= saving
      }
    }
  }
}

// The largest saving is first, and no block is there twice.
spec fn is_ranked(shown: [Suggestion]) -> Bool {
  shown.all_distinct(it => it.offer.block_id) and every i in 0..shown.size {
    every j in i + 1..shown.size { shown[i].offer.saving >= shown[j].offer.saving }
  }
}

spec fn has_no_other_farm_twice(shown: [Suggestion]) -> Bool {
  every i in 0..shown.size {
    every j in i + 1..shown.size { shown[j].may_take or shown[i].farm_id != shown[j].farm_id }
  }
}

// ## The exports

// A grower gets the best shift of each of their blocks, and a planner the best of each farm's. The
// one that saves the most is first.
export query advice(user: User, db: State, now: Now) -> Advice {
  spec this_week = calendar.week_at(now)
  claim succeeds and is_ranked(result.suggestions) and has_no_other_farm_twice(result.suggestions)
  claim if succeeds and db.growers_have_names() {
    every it in result.suggestions { is_fit_to_show(db, user, this_week, it) }
  }

  claim if succeeds and db.growers_have_names() {
    every id: Text { is_covered(db, user, this_week, result.suggestions, id) }
  }

  // It's made from these alone, which is what privacy.stet relies on.
  claim if succeeds {
    identical(
      result,
      advice_from(plan.outlook_for(db, user, this_week), access.visible_blocks(db, user)),
    )
  }

  outlook = plan.outlook_for(db, user, calendar.week_at(now))
  visible = access.visible_blocks(db, user)
  made = advice_from(outlook, visible)
  proof if db.growers_have_names() {
    holds_of_saved_blocks(db, user, outlook, visible, made.suggestions)
  }

  made
}

fn advice_from(outlook: Outlook, visible: [VisibleBlock]) -> Advice {
  claim if visible.all_distinct(it => it.id) {
    is_ranked(result.suggestions)
      and has_no_other_farm_twice(result.suggestions)
      and are_best_shifts(outlook, visible, result.suggestions)
  }

  Advice {
    suggestions: best_of_each_farm(for_each_block(outlook, visible)),
    has_leeway: visible.any(
      it => Leeway.of(it.block, outlook.this_week)?.has_another_week() == true
    ),
  }
}

// The best shift of each block that has one, with the largest saving first.
fn for_each_block(outlook: Outlook, visible: [VisibleBlock]) -> List<Suggestion> {
  claim if visible.all_distinct(it => it.id) {
    is_ranked(result) and every it in result {
      any source in visible { is_shift_of(outlook, source, it) }
    }
  }

  claim if visible.all_distinct(it => it.id) {
    every source in visible {
      shifts.saves_at_most(outlook, planting_in(source), 0)
        or any it in result { is_shift_of(outlook, source, it) }
    }
  }

  by_id = Map.of(visible, it => (it.id, it))
  plantings = visible.map(it => Planting { id: it.id, block: it.block, variety: it.variety })
  prove if visible.all_distinct(it => it.id) {
    every it in visible { identical(by_id.get(it.id), some(it)) }
  }

  prove if visible.all_distinct(it => it.id) { plantings.all_distinct(it => it.id) }
  shifts.ranked(outlook, plantings).map(shift => {
    source = by_id.get(shift.planting.id) else panic("a shift is for one of the plantings")
    suggestion_of(shift, source)
  })
}

// Keeps all of the user's own, and the first of each other farm's.
fn best_of_each_farm(all: [Suggestion]) -> List<Suggestion> {
  claim has_no_other_farm_twice(result)
  claim if is_ranked(all) { is_ranked(result) }
  claim every it in result { all.has(it) }
  claim every it in all {
    if it.may_take {
      result.has(it)
    } else if is_ranked(all) {
      any kept in result {
        kept.farm_id == it.farm_id and kept.offer.saving >= it.offer.saving
      }
    }
  }

  var kept = List<Suggestion>()
  for it in all {
    if it.may_take or not kept.any(other => other.farm_id == it.farm_id) { kept.push(it) }
  }

  kept
}

// The shift is worked out again here, so what the page sends can't move a block anywhere else. If
// two growers aim at the same quiet week, the second finds that their saving has changed.
// allow(mass-assignment): what was seen is only compared.
export mutation accept(user: User, edit db: State, now: Now, seen: Seen<Offer>) {
  spec this_week = calendar.week_at(now)
  spec offer = seen.value

  // It changes that block's week to an allowed one, and nothing else.
  claim if fails {
    identical(db, old db)
  } else {
    forecast.has_block(old db, offer.block_id, user.id, offer.block)
      and shifts.is_allowed(offer.block, this_week, offer.to)
      and forecast.has_block(db, offer.block_id, user.id, Block { ..offer.block, week: offer.to })
      and forecast.only_block_differs(old db, db, offer.block_id)
  }

  // It takes every offer that still holds, and no other.
  claim if (old db).growers_have_names() {
    succeeds
      == (access.sees(old db, user, user.id)
        and is_true(old db, this_week, user.id, offer)
        and is_best(old db, this_week, offer))
  }

  // Afterward the plan loses fewer crates, by just as many as the grower was told.
  claim if succeeds and (old db).growers_have_names() {
    forecast.unpicked(db, this_week) == forecast.unpicked(old db, this_week) - offer.saving
  } by {
    moving_saves(old db, db, this_week, user.id, offer)
  }

  id = seen.value.block_id
  block = access.own_block(db, user, id)
  if block.is_planted {
    fail calls.invalid("{block.name} has been planted, so it can't be moved.")
  }

  outlook = plan.outlook_for(db, user, calendar.week_at(now))
  planting = Planting { id, block, variety: db.variety_of(block) }
  proof if db.growers_have_names() { savings_agree(db, outlook, planting) }
  shift = shifts.best_shift(outlook, planting)
    else fail calls.invalid("The plan has changed, and {block.name} has no shift to take now.")
  seen.check_unchanged(
    offer_of(shift),
    message: "The plan has changed since you saw that suggestion. Have a look at the new one.",
  )

  db.blocks.put(id, Private(user.id, Block { ..block, week: shift.to }))
}

fn offer_of(shift: Shift) -> Offer {
  Offer {
    block_id: shift.planting.id,
    block: shift.planting.block,
    to: shift.to,
    saving: shift.saving,
  }
}

fn suggestion_of(shift: Shift, source: VisibleBlock) -> Suggestion {
  Suggestion {
    offer: offer_of(shift),
    variety: shift.planting.variety,
    farm_id: source.grower_id,
    farm: source.farm,
    may_take: source.may_change,
  }
}
