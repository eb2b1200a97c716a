import ../share/outlook { outlook_of }

// It's week 100. A hectare of this gives 50 crates, in the week after it's planted.
const quick = Variety { name: "Quick", weeks_to_harvest: 1, crates: [50] }

pub fn planting(
  id: Str,
  earliest: Week,
  week: Week,
  latest: Week,
  variety: Variety = quick,
) -> Planting {
  block = Block {
    name: "Block",
    hectares: 1,
    variety_id: "",
    week,
    earliest,
    latest,
    is_planted: false,
  }

  Planting { id, block, variety }
}

fn best(outlook: Outlook, asked: Planting) -> (Int, Int)? {
  best_shift(outlook, asked).map(shift => (Int(shift.to), shift.saving))
}

test "the best week is the one with the most room, among those that are allowed" {
  outlook = outlook_of([(0, 0), (0, 99), (0, 10), (50, 0), (0, 20), (0, 30), (0, 99)])
  expect best(outlook, planting("a", 101, 102, 104)) == (104, 30)
  expect best(outlook, planting("a", 101, 102, 102)) == (101, 10)
  expect best(outlook, planting("a", 102, 102, 102)) is none
}

test "of weeks that save as much, the nearest wins, and then the earlier" {
  outlook = outlook_of([(0, 0), (0, 99), (0, 99), (50, 0), (0, 99), (0, 99)])
  expect best(outlook, planting("a", 100, 102, 104)) == (101, 50)
  expect best(outlook, planting("a", 102, 102, 104)) == (103, 50)
}

test "a block stays if it's planted, or if its week has passed" {
  outlook = outlook_of([(50, 0), (50, 0), (0, 99)])
  var due = planting("a", 90, 100, 101)
  expect best(outlook, due) == (101, 50)
  due.block.is_planted = true
  expect best(outlook, due) is none
  expect best(outlook, planting("a", 90, 99, 101)) is none
}

test "nothing is saved by moving a crop to a week that has passed, or has no capacity" {
  outlook = outlook_of([(0, 99), (50, 0), (0, none), (0, 0)])
  expect best(outlook, planting("a", 90, 100, 102)) is none
}

// ## Against a plain model

type Few = Int where 0 <= it <= 4
pub type Tens = Int where 0 <= it <= 9

pub data Drawn {
  earliest: Few,
  later: Few,
  latest: Few,
  is_planted: Bool,
  crates: (Tens, Tens, Tens),
}

// Some of these are in weeks that have passed.
pub fn planting_from(id: Int, drawn: Drawn) -> Planting {
  (a, b, c) = drawn.crates
  variety = Variety { name: "Drawn", weeks_to_harvest: 2, crates: [10 * a, 10 * b, 10 * c] }
  week = 97 + drawn.earliest + drawn.later
  var made = planting("{id}", 97 + drawn.earliest, week, week + drawn.latest, variety)
  made.block.is_planted = drawn.is_planted
  made
}

// Lays every harvest out afresh, with none of the app's counting.
pub fn weekly_crop(plantings: [Planting]) -> List<Int> {
  var crop = List.filled(20, 0)
  for it in plantings {
    for i, crates in it.variety.crates {
      at = it.block.week + 2 + i - 100
      if at >= 0 { crop[at] += crates }
    }
  }

  crop
}

pub fn lost(plantings: [Planting], capacity: [Int]) -> Int {
  var total = 0
  for i, crop in weekly_crop(plantings) {
    if crop > capacity[i] { total += crop - capacity[i] }
  }

  total
}

test "the shifts are each block's best, in the order that trying them all finds" (
  drawn: List<Drawn>,
  tens: [Tens; 20],
) {
  plantings = List.filled_by(min(drawn.size, 6), i => planting_from(i, drawn[i]))
  (capacity, crop) = (tens.map(it => 15 * it), weekly_crop(plantings))
  var savings = Map<(Text, Int), Int>()
  for i, it in plantings {
    if it.block.is_planted or it.block.week < 100 { continue }
    for to in max(100, it.block.earliest)..=it.block.latest {
      var moved = copy plantings
      moved[i].block.week = to
      savings[(it.id, to)] = lost(plantings, capacity) - lost(moved, capacity)
    }
  }

  found = ranked(outlook_of(List.filled_by(20, i => (crop[i], some(Size(capacity[i]))))), plantings)
  expect (found.first()?.saving else 0) == (savings.values().max() else 0)
  var bests = Map<Text, Int>()
  for (id, _), saving in savings {
    if saving > (bests.get(id) else 0) { bests[id] = saving }
  }

  expect Map.of(found, shift => (shift.planting.id, shift.saving)) == bests
  expect found.map(shift => shift.saving) == bests.values().sorted().reversed()
  for shift in found {
    expect savings.get((shift.planting.id, shift.to)) == shift.saving
  }
}
