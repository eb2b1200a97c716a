import ../share/outlook { outlook_of }
import ./shifts { Drawn, Tens, lost, planting, planting_from, weekly_crop }

// It's week 100, and each of these blocks gives 50 crates in the week after it's planted.
test "a block makes way for another that couldn't have moved first" {
  outlook = outlook_of([(0, 0), (50, 0), (50, 50), (0, 40)])
  (early, late) = (planting("early", 100, 100, 101), planting("late", 101, 101, 102))
  expect flatten(outlook, [copy early, copy late]) == [100, 101]

  // With less room where it is, the late one goes, and the early one takes its place.
  tighter = outlook_of([(0, 0), (50, 0), (50, 30), (0, 40)])
  expect flatten(tighter, [early, late]) == [101, 102]
}

test "of weeks that lose as few, the nearest to the planned one wins, and then the earlier" {
  outlook = outlook_of([(0, 0), (0, 99), (0, 99), (50, 0), (0, 99), (0, 99)])
  expect flatten(outlook, [planting("a", 100, 102, 104)]) == [101]
  expect flatten(outlook, [planting("a", 102, 102, 104)]) == [103]
  expect flatten(outlook, []).is_empty()
}

// ## Against a plain model

// The weeks that a block may move to: those that its grower allows, and that haven't passed.
fn allowed_weeks(it: Planting) -> List<Week> {
  if it.block.is_planted or it.block.week < 100 { return [] }
  first = max(100, it.block.earliest)
  List.filled_by(it.block.latest - first + 1, i => Week(first + i))
}

fn lost_with(plantings: [Planting], i: Int, to: Week, capacity: [Int]) -> Int {
  var moved = copy plantings
  moved[i].block.week = to
  lost(moved, capacity)
}

// The first `asked` of the blocks may move, and all of them count.
test "every block ends in its best week, and no single shift would have saved more" (
  drawn: [Drawn; 8],
  tens: [Tens; 20],
  unasked: Tens,
) {
  plantings = List.filled_by(8, i => planting_from(i, drawn[i]))
  (asked, capacity, crop) = (8 - unasked / 3, tens.map(it => 20 * it), weekly_crop(plantings))
  outlook = outlook_of(List.filled_by(20, i => (crop[i], some(Size(capacity[i])))))
  found = flatten(outlook, plantings[..asked])
  expect found.size == asked

  var moved = copy plantings
  for i, to in found { moved[i].block.week = to }
  for i, it in plantings[..asked] {
    planned = it.block.week
    best =
      allowed_weeks(it).min_by(to => (lost_with(moved, i, to, capacity), (to - planned).abs(), to))
    expect found[i] == (best else planned)
    for to in allowed_weeks(it) {
      expect lost(moved, capacity) <= lost_with(plantings, i, to, capacity)
    }
  }
}
