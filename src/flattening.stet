// Finds a week for each of many blocks at once, so that none of them could do better by moving.
import ../share/harvest { Harvest }
import ../share/outlook { Outlook }
import ../share/weeks { Week }
import ./leeway { Choice, Leeway }
import ./shifts { Planting }

// Returns the week for each planting, all of which have to be in the outlook.
//
// It takes the best single shift, and then gives each block in turn its best week, until none
// changes. That ends, since each change either saves crates, or saves as many in a week that wins
// the tie.
pub fn flatten(outlook: Outlook, plantings: [Planting]) -> List<Week> {
  claim are_allowed(plantings, outlook.this_week, result)

  var fleet = Fleet(outlook), weeks = plantings.map(it => it.block.week)
  var movable = List<Movable>()
  for index, it in plantings {
    invariant every made in movable { keeps_to_its_block(made, plantings, outlook.this_week) }

    if Leeway.of(it.block, outlook.this_week) is some(allowed) {
      movable.push(Movable { index, harvest: Harvest.of(it.block, it.variety), leeway: allowed })
    }
  }

  savings = movable.map(it => fleet.best_saving(it))
  best = savings.find(savings.max() else 0) else return weeks
  weeks[movable[best].index] = fleet.replant(movable[best], movable[best].leeway.planned)

  loop {
    invariant are_allowed(plantings, outlook.this_week, weeks)

    var is_settled = true
    for it in movable {
      invariant are_allowed(plantings, outlook.this_week, weeks)

      to = fleet.replant(it, weeks[it.index])
      if to != weeks[it.index] { is_settled = false }
      weeks[it.index] = to
    }

    if is_settled { return weeks }
  }
}

// Each block stays, or goes to a week that a suggestion could take it to.
spec fn are_allowed(plantings: [Planting], this_week: Week, weeks: [Week]) -> Bool {
  weeks.size == plantings.size and every i, it in plantings {
    weeks[i] == it.block.week or shifts.is_allowed(it.block, this_week, weeks[i])
  }
}

spec fn keeps_to_its_block(it: Movable, plantings: [Planting], this_week: Week) -> Bool {
  block = plantings.get(it.index)?.block else return false
  it.leeway.planned == block.week
    and every to in it.leeway.first..=it.leeway.last { shifts.is_allowed(block, this_week, to) }
}

// `index` is its place among the plantings, and `harvest` is as it's planned.
data Movable { index: Int, harvest: Harvest, leeway: Leeway }

// A draft counts in its own way. A suggestion uses `Outlook.saving`, which is proved and agrees
// with the page's preview, but goes through all of the plan's weeks for each week that it tries. A
// draft tries every block's weeks in each of many rounds, and each move changes the plan. So it
// keeps the room that's left, and only reads or changes the weeks of one harvest. The figures that
// a planner is shown come from an Outlook, and not from this.
//
// `room` is each week's capacity less its crop, so it's negative where crates go unpicked.
type Fleet { this_week: Week, room: List<Int> }

fn Fleet.new(outlook: Outlook) -> Fleet {
  room = outlook.weeks.map(load => (load.capacity else 0) - load.crop())
  Fleet { this_week: outlook.this_week, room }
}

// Moves a block from the week that it's in to its best one, which it returns.
fn Fleet.replant(edit self, it: Movable, from: Week) -> Week {
  claim result == it.leeway.planned or it.leeway.first <= result <= it.leeway.last

  @lift(it.harvest, from)
  to = @best_for(it).week
  @plant(it.harvest, to)
  to
}

// What a block that's in its planned week would save by moving. The fleet ends as it began.
fn Fleet.best_saving(edit self, it: Movable) -> Int {
  planned = it.leeway.planned
  @lift(it.harvest, planned)
  saving = @best_for(it).saving
  @plant(it.harvest, planned)
  saving
}

// For a block that has been lifted.
fn Fleet.best_for(self, it: Movable) -> Choice {
  as_planned = @picked(it.harvest, it.leeway.planned)
  var best = Choice { week: it.leeway.planned, saving: 0 }
  for to in it.leeway.first..=it.leeway.last {
    choice = Choice { week: to, saving: @picked(it.harvest, to) - as_planned }
    if it.leeway.prefers(choice, best) { best = choice }
  }

  best
}

// How many of a lifted harvest's crates there's room for, if it's planted in this week.
fn Fleet.picked(self, harvest: Harvest, week: Week) -> Int {
  start = @start_of(harvest, week)
  room = @room[start..start + harvest.crates.size]
  var total = 0
  for i, crates in harvest.crates { total += min(crates, max(0, room[i])) }
  total
}

fn Fleet.lift(edit self, harvest: Harvest, week: Week) {
  start = @start_of(harvest, week)
  for i, crates in harvest.crates { @room[start + i] += crates }
}

fn Fleet.plant(edit self, harvest: Harvest, week: Week) {
  start = @start_of(harvest, week)
  for i, crates in harvest.crates { @room[start + i] -= crates }
}

fn Fleet.start_of(self, harvest: Harvest, week: Week) -> Int {
  week + harvest.weeks_to_harvest - @this_week
}
