// Finds the change of planting week that leaves the fewest crates unpicked, on all farms together.
import ../share/block { Block }
import ../share/harvest { Harvest }
import ../share/limits { planting_weeks_ahead, weeks_in_plan }
import ../share/outlook { Outlook }
import ../share/variety { Variety }
import ../share/weeks { Week }
import ./forecast
import ./leeway { Choice, Leeway }

pub data Planting { id: Text, block: Block, variety: Variety }

// Planting the block in the week `to` would save this many crates.
pub data Shift { planting: Planting, to: Week, saving: Int }

// ## The rules, as the claims below use them

// What's unpicked now, less what would be with the block's crop taken out and put back in `to`.
pub spec fn saving_of(outlook: Outlook, planting: Planting, to: Int) -> Int {
  Planting { block, variety, .. } = planting
  outlook.weeks.sum(load => max(0, load.by_farm.sum() - (load.capacity else 0)))
    - outlook.weeks.sum(load => {
      max(
        0,
        load.by_farm.sum() + forecast.gain(block, variety, to, load.week) - (load.capacity else 0),
      )
    })
}

pub spec fn is_allowed(block: Block, this_week: Week, to: Int) -> Bool {
  not block.is_planted
    and block.week >= this_week
    and block.earliest <= to <= block.latest
    and this_week <= to <= this_week + planting_weeks_ahead
}

spec fn is_sound(outlook: Outlook, shift: Shift) -> Bool {
  is_allowed(shift.planting.block, outlook.this_week, shift.to)
    and shift.saving > 0
    and shift.saving == saving_of(outlook, shift.planting, shift.to)
}

pub spec fn saves_at_most(outlook: Outlook, planting: Planting, most: Int) -> Bool {
  every to: Week {
    if is_allowed(planting.block, outlook.this_week, to) {
      saving_of(outlook, planting, to) <= most
    }
  }
}

// No allowed week of that block saves more.
pub spec fn is_best(outlook: Outlook, shift: Shift) -> Bool {
  is_sound(outlook, shift) and saves_at_most(outlook, shift.planting, shift.saving)
}

// `to` is nearer to the planned week than `other` is, or is as near and no later.
pub spec fn is_as_near(block: Block, to: Int, other: Int) -> Bool {
  (distance, other_distance) = ((to - block.week).abs(), (other - block.week).abs())
  distance < other_distance or (distance == other_distance and to <= other)
}

pub spec fn wins_its_ties(outlook: Outlook, shift: Shift) -> Bool {
  every to: Week {
    if is_allowed(shift.planting.block, outlook.this_week, to)
        and saving_of(outlook, shift.planting, to) == shift.saving {
      is_as_near(shift.planting.block, shift.to, to)
    }
  }
}

// ## The search

// Returns none if no allowed week saves anything.
pub fn best_shift(outlook: Outlook, planting: Planting) -> Shift? {
  claim if result is some(shift) { shift.planting == planting and is_sound(outlook, shift) }
  claim saves_at_most(outlook, planting, result?.saving else 0)
  claim if result is some(shift) { wins_its_ties(outlook, shift) }

  // The page's preview of a shift is proved to save this much.
  claim if result is some(shift) {
    shift.saving == outlook.saving(Harvest.of(planting.block, planting.variety), shift.to)
  }

  block = planting.block
  weeks = try Leeway.of(block, outlook.this_week)
  harvest = Harvest.of(block, planting.variety)
  prove every week: Int {
    harvest.crates_in(week) == forecast.block_crates(block, planting.variety, week)
  }

  var best = Choice { week: block.week, saving: 0 }
  for to in weeks.first..=weeks.last {
    // The best week so far is as near as any that saves as much.
    invariant every tried in weeks.first..to {
      if best.saving > 0 and saving_of(outlook, planting, tried) == best.saving {
        is_as_near(block, best.week, tried)
      }
    }

    invariant every tried in weeks.first..to { saving_of(outlook, planting, tried) <= best.saving }

    choice = Choice { week: to, saving: outlook.saving(harvest, to) }
    prove choice.saving == saving_of(outlook, planting, to)
    if weeks.prefers(choice, best) { best = choice }
  }

  if best.saving > 0 { Shift { planting, to: best.week, saving: best.saving } } else { none }
}

// The best shift of each block that has one, with the largest saving first. Each saving supposes
// that nothing else moves.
pub fn ranked(outlook: Outlook, plantings: [Planting]) -> List<Shift> {
  claim every shift in result { plantings.has(shift.planting) and is_best(outlook, shift) }
  claim every shift in result { wins_its_ties(outlook, shift) }
  claim every i in 0..result.size {
    every j in i..result.size { result[i].saving >= result[j].saving }
  }

  // A block is only left out if it has nothing to save, and none is listed twice.
  claim every planting in plantings {
    saves_at_most(outlook, planting, 0) or any shift in result { shift.planting == planting }
  }

  claim if plantings.all_distinct(it => it.id) { result.all_distinct(shift => shift.planting.id) }
  claim every planting in plantings {
    saves_at_most(outlook, planting, result.first()?.saving else 0)
  }

  var shifts = List<Shift>()
  for done, planting in plantings {
    invariant every shift in shifts { plantings[..done].has(shift.planting) }

    if best_shift(outlook, planting) is some(shift) { shifts.push(shift) }
  }

  shifts.sort_by(shift => -shift.saving)
  shifts
}

// A shift can't seem to save crates by pushing them into the past, or off the end of the plan.
pub proof fn no_crate_drops_out_of_sight(outlook: Outlook, shift: Shift, week: Int) {
  require is_sound(outlook, shift)
  require forecast.block_crates(
    Block { ..shift.planting.block, week: shift.to },
    shift.planting.variety,
    week,
  ) > 0
  claim outlook.this_week <= week < outlook.this_week + weeks_in_plan
}
