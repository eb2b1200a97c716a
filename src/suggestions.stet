// Shows people the shifts that would save crates, and lets a grower take one.
import calls { Seen }
import server/backend { Now, User }
import server/private_rows { Private }
import ../share/block { Block }
import ../share/outlook { Outlook }
import ../share/sums
import ../share/variety { Variety }
import ../share/weeks { Week }
import ./access { VisibleBlock }
import ./account
import ./calendar
import ./forecast
import ./plan
import ./shifts { Planting, Shift }
import ./state { State }

// All that a grower's decision rests on.
pub data Offer { key block_id: Text, block: Block, to: Week, saving: Int }

pub data Suggestion { offer: Offer, variety: Variety, farm_id: Text, farm: Text, may_take: Bool }

// `has_leeway` says whether any of the blocks has another week that it's allowed to move to.
pub data Advice { suggestions: List<Suggestion>, has_leeway: Bool }

// ## The rules, as the claims below use them

// The offer is for that grower's block as it's saved, is allowed, and saves just what it says.
spec fn is_true(db: State, this_week: Week, grower_id: Str, offer: Offer) -> Bool {
  forecast.has_block(db, offer.block_id, grower_id, offer.block)
    and shifts.is_allowed(offer.block, this_week, offer.to)
    and offer.saving > 0
    and offer.saving == forecast.saving(db, this_week, offer.block, offer.to)
}

// Any other allowed week saves less, or as much but is further off, or is as far off but later.
spec fn is_best(db: State, this_week: Week, offer: Offer) -> Bool {
  every to: Week {
    if shifts.is_allowed(offer.block, this_week, to) {
      saving = forecast.saving(db, this_week, offer.block, to)
      saving < offer.saving
        or (saving == offer.saving and shifts.is_as_near(offer.block, offer.to, to))
    }
  }
}

// ## The exports

// A grower gets the best shift of each of their blocks, and a planner the best of each farm's. The
// one that saves the most is first.
export query advice(user: User, db: State, now: Now) -> Advice {
  outlook = plan.outlook_for(db, user, calendar.week_at(now))
  visible = access.visible_blocks(db, user)
  by_id = Map.of(visible, it => (it.id, it))
  plantings = visible.map(it => planting_of(db, it.id, it.block))

  var suggestions = List<Suggestion>()
  for shift in shifts.ranked(outlook, plantings) {
    source = by_id.get(shift.planting.id) else panic("a shift is for one of the plantings")
    if source.may_change or not suggestions.any(it => it.farm_id == source.grower_id) {
      suggestions.push(suggestion_of(db, shift, source))
    }
  }

  Advice { suggestions, has_leeway: visible.any(it => has_leeway(it.block, outlook.this_week)) }
}

// The shift is worked out again here, so what the page sends can't move a block anywhere else. If
// two growers aim at the same quiet week, the second finds that their saving has changed.
// allow(mass-assignment): what was seen is only compared.
export mutation accept(user: User, edit db: State, now: Now, seen: Seen<Offer>) {
  spec this_week = calendar.week_at(now)
  spec offer = seen.value

  // It changes that block's week to an allowed one, and nothing else.
  claim if fails {
    identical(db, old db)
  } else {
    forecast.has_block(old db, offer.block_id, user.id, offer.block)
      and shifts.is_allowed(offer.block, this_week, offer.to)
      and forecast.has_block(db, offer.block_id, user.id, Block { ..offer.block, week: offer.to })
      and forecast.only_block_differs(old db, db, offer.block_id)
  }

  // It takes every offer that still holds, and no other.
  claim if (old db).growers_have_names() {
    succeeds
      == (access.sees(old db, user, user.id)
        and is_true(old db, this_week, user.id, offer)
        and is_best(old db, this_week, offer))
  }

  // Afterward the plan loses fewer crates, by just as many as the grower was told.
  claim if succeeds and (old db).growers_have_names() {
    forecast.unpicked(db, this_week) == forecast.unpicked(old db, this_week) - offer.saving
  } by {
    moving_saves(old db, db, this_week, user.id, offer)
  }

  id = seen.value.block_id
  block = access.own_block(db, user, id)
  if block.is_planted {
    fail calls.invalid("{block.name} has been planted, so it can't be moved.")
  }

  outlook = plan.outlook_for(db, user, calendar.week_at(now))
  planting = planting_of(db, id, block)
  proof if db.growers_have_names() { savings_agree(db, outlook, planting) }
  shift = shifts.best_shift(outlook, planting)
    else fail calls.invalid("The plan has changed, and {block.name} has no shift to take now.")
  seen.check_unchanged(
    offer_of(shift),
    message: "The plan has changed since you saw that suggestion. Have a look at the new one.",
  )

  db.blocks.put(id, Private(user.id, Block { ..block, week: shift.to }))
}

fn planting_of(db: State, id: Str, block: Block) -> Planting {
  Planting { id, block, variety: db.variety_of(block) }
}

fn offer_of(shift: Shift) -> Offer {
  Offer {
    block_id: shift.planting.id,
    block: shift.planting.block,
    to: shift.to,
    saving: shift.saving,
  }
}

fn suggestion_of(db: State, shift: Shift, source: VisibleBlock) -> Suggestion {
  Suggestion {
    offer: offer_of(shift),
    variety: shift.planting.variety,
    farm_id: source.grower_id,
    farm: account.name_of(db, source.grower_id),
    may_take: source.may_change,
  }
}

fn has_leeway(block: Block, this_week: Week) -> Bool {
  shifts.may_move(block, this_week) and max(block.earliest, this_week) < block.latest
}

// The search's savings are those of the saved blocks.
proof fn savings_agree(db: State, outlook: Outlook, planting: Planting) {
  require db.growers_have_names() and forecast.is_shown_by(db, outlook)
  require db.varieties.row(planting.block.variety_id) == planting.variety
  claim every to: Week {
    shifts.saving_of(outlook, planting, to)
      == forecast.saving(db, outlook.this_week, planting.block, to)
  } by {
    forecast.totals_agree(db, outlook)
    sums.term_by_term(
      outlook.weeks,
      forecast.plan_weeks(outlook.this_week),
      load => max(
        0,
        load.by_farm.sum()
          + forecast.gain(planting.block, planting.variety, to, load.week)
          - (load.capacity else 0),
      ),
      week => max(
        0,
        forecast.crop(db, week)
          + forecast.gain(planting.block, planting.variety, to, week)
          - forecast.capacity(db, week),
      ),
    )
  }
}

proof fn moving_saves(before: State, after: State, this_week: Week, grower_id: Text, offer: Offer) {
  require is_true(before, this_week, grower_id, offer) and before.departed.row(grower_id) is none
  require forecast.has_block(after, offer.block_id, grower_id, Block {
    ..offer.block,
    week: offer.to,
  })

  require forecast.only_block_differs(before, after, offer.block_id)
  claim forecast.unpicked(after, this_week) == forecast.unpicked(before, this_week) - offer.saving

  if before.varieties.row(offer.block.variety_id) is some(variety) {
    prove every week in forecast.plan_weeks(this_week) {
      forecast.crop(after, week)
        == forecast.crop(before, week) + forecast.gain(offer.block, variety, offer.to, week)
    } by {
      forecast.crates_follow(before, after, offer.block_id, grower_id, week)
    }
  }
}
