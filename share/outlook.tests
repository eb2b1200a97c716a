// Each pair is one week's crop and its capacity, from week 100 on.
pub fn outlook_of(loads: [(Int, Size?)]) -> Outlook {
  var outlook = Outlook {
    this_week: 100,
    farms: [Farm { id: "ana", name: "Ana", is_own: true }],
    weeks: [],
  }

  for i, (crop, capacity) in loads {
    outlook.weeks.push(WeekLoad { week: 100 + i, by_farm: [crop], capacity })
  }

  outlook
}

test "spare capacity is carried neither forward nor back" {
  outlook = outlook_of([(0, 900), (130, 100), (100, 100), (10, 900), (170, 100)])
  expect outlook.weeks.map(load => load.unpicked()) == [0, 30, 0, 0, 70]
  expect outlook.weeks.map(load => load.spare()) == [900, 0, 0, 890, 0]
  expect outlook.unpicked() == 100 and outlook.crop() == 410
}

test "nothing is picked in a week that has no capacity entered" {
  expect outlook_of([(40, none), (40, 0)]).unpicked() == 80
}

test "the worst week loses the most, even if another has a larger crop" {
  expect outlook_of([(900, 890), (50, 0), (60, 10)]).worst_week()?.week == 101
  expect outlook_of([(50, 50)]).worst_week() is none
}

test "the harvest's weeks include a gap in it, and nothing before or after" {
  outlook = outlook_of([(0, 9), (5, 9), (0, 9), (5, 9), (0, 9)])
  expect outlook.harvest_weeks().map(load => load.week) == [101, 102, 103]
  expect outlook_of([(0, 9)]).harvest_weeks().is_empty()
}

test "a preview changes one farm's crates, and there's none for a farm that isn't in the plan" {
  var outlook = outlook_of([(0, 50), (30, 50), (10, 50), (0, none)])
  outlook.farms.push(Farm { id: "bea", name: "Bea", is_own: false })
  for edit load in outlook.weeks { load.by_farm.push(40) }

  harvest = Harvest { planted: 100, weeks_to_harvest: 1, crates: [30, 10] }
  expect outlook.shifting("ana", harvest, 101)?.weeks.map(load => load.by_farm)
    == [[0, 40], [0, 40], [30, 40], [10, 40]]
  expect outlook.replacing("bea", none, harvest)?.weeks.map(load => load.by_farm)
    == [[0, 40], [30, 70], [10, 50], [0, 40]]
  expect outlook.replacing("cruz", none, harvest) is none
}
