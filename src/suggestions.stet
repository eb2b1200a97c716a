// Shows people the shifts that would save crates, and lets a grower take one.
import calls { Seen }
import server/backend { Now, User }
import server/private_rows { Private }
import ../share/block { Block }
import ../share/variety { Variety }
import ../share/weeks { Week }
import ./access { VisibleBlock }
import ./account
import ./calendar
import ./plan
import ./shifts { Planting, Shift }
import ./state { State }

// All that a grower's decision rests on.
pub data Offer { key block_id: Text, block: Block, to: Week, saving: Int }

pub data Suggestion { offer: Offer, variety: Variety, farm_id: Text, farm: Text, may_take: Bool }

// `has_leeway` says whether any of the blocks has another week that it's allowed to move to.
pub data Advice { suggestions: List<Suggestion>, has_leeway: Bool }

// A grower gets the best shift of each of their blocks, and a planner the best of each farm's. The
// one that saves the most is first.
export query advice(user: User, db: State, now: Now) -> Advice {
  outlook = plan.outlook_for(db, user, calendar.week_at(now))
  visible = access.visible_blocks(db, user)
  by_id = Map.of(visible, it => (it.id, it))
  plantings = visible.map(it => planting_of(db, it.id, it.block))

  var suggestions = List<Suggestion>()
  for shift in shifts.ranked(outlook, plantings) {
    source = by_id.get(shift.planting.id) else panic("a shift is for one of the plantings")
    if source.may_change or not suggestions.any(it => it.farm_id == source.grower_id) {
      suggestions.push(suggestion_of(db, shift, source))
    }
  }

  Advice { suggestions, has_leeway: visible.any(it => has_leeway(it.block, outlook.this_week)) }
}

// The shift is worked out again here, so what the page sends can't move a block anywhere else. If
// two growers aim at the same quiet week, the second finds that their saving has changed.
// allow(mass-assignment): what was seen is only compared.
export mutation accept(user: User, edit db: State, now: Now, seen: Seen<Offer>) {
  id = seen.value.block_id
  block = access.own_block(db, user, id)
  if block.is_planted {
    fail calls.invalid("{block.name} has been planted, so it can't be moved.")
  }

  outlook = plan.outlook_for(db, user, calendar.week_at(now))
  shift = shifts.best_shift(outlook, planting_of(db, id, block))
    else fail calls.invalid("The plan has changed, and {block.name} has no shift to take now.")
  seen.check_unchanged(
    offer_of(shift),
    message: "The plan has changed since you saw that suggestion. Have a look at the new one.",
  )

  db.blocks.put(id, Private(user.id, Block { ..block, week: shift.to }))
}

fn planting_of(db: State, id: Str, block: Block) -> Planting {
  Planting { id, block, variety: db.variety_of(block) }
}

fn offer_of(shift: Shift) -> Offer {
  Offer {
    block_id: shift.planting.id,
    block: shift.planting.block,
    to: shift.to,
    saving: shift.saving,
  }
}

fn suggestion_of(db: State, shift: Shift, source: VisibleBlock) -> Suggestion {
  Suggestion {
    offer: offer_of(shift),
    variety: shift.planting.variety,
    farm_id: source.grower_id,
    farm: account.name_of(db, source.grower_id),
    may_take: source.may_change,
  }
}

fn has_leeway(block: Block, this_week: Week) -> Bool {
  shifts.may_move(block, this_week) and max(block.earliest, this_week) < block.latest
}
