// Lemmas for the claims about suggestions.
part of suggestions

// The search's savings are those of the saved blocks.
pub proof fn savings_agree(db: State, outlook: Outlook, planting: Planting) {
  require db.growers_have_names() and forecast.is_shown_by(db, outlook)
  require db.varieties.row(planting.block.variety_id) == planting.variety
  claim every to: Week {
    shifts.saving_of(outlook, planting, to)
      == forecast.saving(db, outlook.this_week, planting.block, to)
  } by {
    forecast.totals_agree(db, outlook)
    sums.term_by_term(
      outlook.weeks,
      forecast.plan_weeks(outlook.this_week),
      load => max(
        0,
        load.by_farm.sum()
          + forecast.gain(planting.block, planting.variety, to, load.week)
          - (load.capacity else 0),
      ),
      week => max(
        0,
        forecast.crop(db, week)
          + forecast.gain(planting.block, planting.variety, to, week)
          - forecast.capacity(db, week),
      ),
    )
  }
}

proof fn moving_saves(before: State, after: State, this_week: Week, grower_id: Text, offer: Offer) {
  require is_true(before, this_week, grower_id, offer) and before.departed.row(grower_id) is none
  require forecast.has_block(after, offer.block_id, grower_id, Block {
    ..offer.block,
    week: offer.to,
  })

  require forecast.only_block_differs(before, after, offer.block_id)
  claim forecast.unpicked(after, this_week) == forecast.unpicked(before, this_week) - offer.saving

  if before.varieties.row(offer.block.variety_id) is some(variety) {
    prove every week in forecast.plan_weeks(this_week) {
      forecast.crop(after, week)
        == forecast.crop(before, week) + forecast.gain(offer.block, variety, offer.to, week)
    } by {
      forecast.crates_follow(before, after, offer.block_id, grower_id, week)
    }
  }
}

proof fn holds_of_saved_blocks(
  db: State,
  user: User,
  outlook: Outlook,
  visible: [VisibleBlock],
  shown: [Suggestion],
) {
  require db.growers_have_names() and forecast.is_shown_by(db, outlook)
  require access.are_visible(db, user, visible) and are_best_shifts(outlook, visible, shown)
  claim every it in shown { is_fit_to_show(db, user, outlook.this_week, it) }
  claim every id: Text { is_covered(db, user, outlook.this_week, shown, id) }

  prove every source in visible {
    every to: Week {
      shifts.saving_of(outlook, planting_in(source), to)
        == forecast.saving(db, outlook.this_week, source.block, to)
    }
  } by {
    savings_agree(db, outlook, planting_in(source))
  }
}
