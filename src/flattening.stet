// Finds a week for each of many blocks at once, so that none of them could do better by moving.
import ../share/harvest { Harvest }
import ../share/limits { planting_weeks_ahead }
import ../share/outlook { Outlook }
import ../share/weeks { Week }
import ./shifts { Planting }

// Returns the week for each planting, all of which have to be in the outlook.
//
// It takes the best single shift, and then gives each block in turn its best week, until none
// changes. That ends, since each change either saves crates, or saves as many in a week that wins
// the tie.
pub fn flatten(outlook: Outlook, plantings: [Planting]) -> List<Week> {
  claim are_allowed(plantings, outlook.this_week, result)

  var fleet = Fleet(outlook), weeks = plantings.map(it => it.block.week)
  var movable = List<Movable>()
  for index, it in plantings {
    invariant every made in movable { keeps_to_its_block(made, plantings, outlook.this_week) }

    if shifts.may_move(it.block, outlook.this_week) {
      movable.push(Movable(index, it, outlook.this_week))
    }
  }

  savings = movable.map(it => fleet.best_saving(it))
  best = savings.find(savings.max() else 0) else return weeks
  weeks[movable[best].index] = fleet.replant(movable[best], movable[best].harvest.planted)

  loop {
    invariant are_allowed(plantings, outlook.this_week, weeks)

    var is_settled = true
    for it in movable {
      invariant are_allowed(plantings, outlook.this_week, weeks)

      to = fleet.replant(it, weeks[it.index])
      if to != weeks[it.index] { is_settled = false }
      weeks[it.index] = to
    }

    if is_settled { return weeks }
  }
}

// Each block stays, or goes to a week that a suggestion could take it to.
spec fn are_allowed(plantings: [Planting], this_week: Week, weeks: [Week]) -> Bool {
  weeks.size == plantings.size and every i, it in plantings {
    weeks[i] == it.block.week or shifts.is_allowed(it.block, this_week, weeks[i])
  }
}

spec fn keeps_to_its_block(it: Movable, plantings: [Planting], this_week: Week) -> Bool {
  block = plantings.get(it.index)?.block else return false
  it.harvest.planted == block.week
    and every to in it.first..=it.last { shifts.is_allowed(block, this_week, to) }
}

// `harvest` is as it's planned. It may be planted from the week `first` through `last`.
data Movable { index: Int, harvest: Harvest, first: Week, last: Week }

fn Movable.new(index: Int, planting: Planting, this_week: Week) -> Movable {
  block = planting.block
  Movable {
    index,
    harvest: Harvest.of(block, planting.variety),
    first: max(block.earliest, this_week),
    last: min(block.latest, this_week + planting_weeks_ahead),
  }
}

// `room` is each week's capacity less its crop, so it's negative where crates go unpicked.
type Fleet { this_week: Week, room: List<Int> }

fn Fleet.new(outlook: Outlook) -> Fleet {
  room = outlook.weeks.map(load => (load.capacity else 0) - load.crop())
  Fleet { this_week: outlook.this_week, room }
}

// Moves a block from the week that it's in to its best one, which it returns.
fn Fleet.replant(edit self, it: Movable, from: Week) -> Week {
  claim result == it.harvest.planted or it.first <= result <= it.last

  @lift(it.harvest, from)
  to = @best_week(it)
  @plant(it.harvest, to)
  to
}

// What a block that's in its planned week would save by moving. The fleet ends as it began.
fn Fleet.best_saving(edit self, it: Movable) -> Int {
  planned = it.harvest.planted
  @lift(it.harvest, planned)
  saving = @picked(it.harvest, @best_week(it)) - @picked(it.harvest, planned)
  @plant(it.harvest, planned)
  saving
}

// For a block that has been lifted. Ties go to the nearest to the planned week, and then the
// earlier.
fn Fleet.best_week(self, it: Movable) -> Week {
  planned = it.harvest.planted
  var best = planned, most = @picked(it.harvest, planned)
  for to in it.first..=it.last {
    picked = @picked(it.harvest, to)
    is_nearer = (to - planned).abs() < (best - planned).abs()
    if picked > most or (picked == most and is_nearer) { (best, most) = (to, picked) }
  }

  best
}

// How many of a lifted harvest's crates there's room for, if it's planted in this week.
fn Fleet.picked(self, harvest: Harvest, week: Week) -> Int {
  start = @start_of(harvest, week)
  room = @room[start..start + harvest.crates.size]
  var total = 0
  for i, crates in harvest.crates { total += min(crates, max(0, room[i])) }
  total
}

fn Fleet.lift(edit self, harvest: Harvest, week: Week) {
  start = @start_of(harvest, week)
  for i, crates in harvest.crates { @room[start + i] += crates }
}

fn Fleet.plant(edit self, harvest: Harvest, week: Week) {
  start = @start_of(harvest, week)
  for i, crates in harvest.crates { @room[start + i] -= crates }
}

fn Fleet.start_of(self, harvest: Harvest, week: Week) -> Int {
  week + harvest.weeks_to_harvest - @this_week
}
