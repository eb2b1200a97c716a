// Lemmas for the claims about suggestions.
part of suggestions

// The search's savings are those of the saved blocks.
pub proof fn savings_agree(db: State, outlook: Outlook, planting: Planting) {
  require db.growers_have_names() and forecast.is_shown_by(db, outlook)
  require db.varieties.row(planting.block.variety_id) == planting.variety
  claim every to: Week {
    shifts.saving_of(outlook, planting, to)
      == forecast.saving(db, outlook.this_week, planting.block, to)
  } by {
    forecast.totals_agree(db, outlook)
  }
}

// Once the block has moved, the plan loses as many fewer crates as the offer said.
proof fn moving_saves(before: State, after: State, this_week: Week, grower_id: Text, offer: Offer) {
  require is_true(before, this_week, grower_id, offer) and before.departed.row(grower_id) is none
  require forecast.has_block(after, offer.block_id, grower_id, Block {
    ..offer.block,
    week: offer.to,
  })

  require forecast.only_block_differs(before, after, offer.block_id)
  claim forecast.unpicked(after, this_week) == forecast.unpicked(before, this_week) - offer.saving

  if before.varieties.row(offer.block.variety_id) is some(variety) {
    prove every week in forecast.plan_weeks(this_week) {
      forecast.crop(after, week)
        == forecast.crop(before, week) + forecast.gain(offer.block, variety, offer.to, week)
    } by {
      forecast.crates_follow(before, after, offer.block_id, grower_id, week)
    }
  }
}

spec fn planting_in(source: VisibleBlock) -> Planting {
  Planting { id: source.id, block: source.block, variety: source.variety }
}

spec fn is_shift_of(outlook: Outlook, source: VisibleBlock, it: Suggestion) -> Bool {
  shift = Shift { planting: planting_in(source), to: it.offer.to, saving: it.offer.saving }
  identical(it, suggestion_of(shift, source))
    and shifts.is_best(outlook, shift)
    and shifts.wins_its_ties(outlook, shift)
}

// What `advice_from` can say with only the outlook to go by.
spec fn are_best_shifts(outlook: Outlook, visible: [VisibleBlock], shown: [Suggestion]) -> Bool {
  (every it in shown {
    any source in visible { is_shift_of(outlook, source, it) }
  })
    and every source in visible {
      shifts.saves_at_most(outlook, planting_in(source), 0) or any it in shown {
        it.farm_id == source.grower_id
          and (not source.may_change or it.offer.block_id == source.id)
          and shifts.saves_at_most(outlook, planting_in(source), it.offer.saving)
      }
    }
}

// What the search found in the outlook is true of the saved blocks.
proof fn holds_of_saved_blocks(
  db: State,
  user: User,
  outlook: Outlook,
  visible: [VisibleBlock],
  shown: [Suggestion],
) {
  require db.growers_have_names() and forecast.is_shown_by(db, outlook)
  require access.are_visible(db, user, visible) and are_best_shifts(outlook, visible, shown)
  claim every it in shown { is_fit_to_show(db, user, outlook.this_week, it) }
  claim every id: Text { is_covered(db, user, outlook.this_week, shown, id) }

  prove every source in visible {
    every to: Week {
      shifts.saving_of(outlook, planting_in(source), to)
        == forecast.saving(db, outlook.this_week, source.block, to)
    }
  } by {
    savings_agree(db, outlook, planting_in(source))
  }
}
