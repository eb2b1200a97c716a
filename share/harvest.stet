// The crates that one block gives, and when.
import ./block { Block, Hectares }
import ./limits { weeks_in_plan }
import ./variety { Variety, WeeksToHarvest, max_harvest_weeks }
import ./weeks { Week }

// `crates[0]` ripens `weeks_to_harvest` weeks after the week that it's `planted` in.
pub data Harvest { planted: Week, weeks_to_harvest: WeeksToHarvest, crates: List<Size> }
  where crates.size <= max_harvest_weeks

pub fn Harvest.new(variety: Variety, hectares: Hectares, planted: Week) -> Harvest {
  claim result.planted == planted and result.weeks_to_harvest == variety.weeks_to_harvest
  claim result.crates.size == variety.crates.size

  // Each week's figure is the nearest whole crate. `units` is in hundredths of a hectare.
  claim every i, crates in result.crates {
    -50 < 100 * crates - variety.crates[i] * hectares.units <= 50
  }

  crates = variety.crates.map(per_hectare => Size((per_hectare * hectares.units + 50) / 100))
  Harvest { planted, weeks_to_harvest: variety.weeks_to_harvest, crates }
}

// A block's harvest, in the week that it's planned for. `variety` has to be the block's.
pub fn Harvest.of(block: Block, variety: Variety) -> Harvest {
  Harvest(variety, block.hectares, block.week)
}

pub fn Harvest.first_week(self) -> Int { @planted + @weeks_to_harvest }
pub fn Harvest.last_week(self) -> Int { @first_week() + @crates.size - 1 }

pub fn Harvest.crates_in(self, week: Int) -> Size {
  claim every i, crates in @crates {
    if week == @planted + @weeks_to_harvest + i { result == crates }
  }

  claim if not (0 <= week - @planted - @weeks_to_harvest < @crates.size) { result == 0 }

  if @first_week() <= week <= @last_week() { @crates[week - @first_week()] } else { 0 }
}

// The crates that ripen in this week or later.
pub fn Harvest.crates_from(self, week: Int) -> Int {
  @crates[(week - @first_week()).clamp(0, @crates.size)..].sum()
}

pub fn Harvest.moved_to(self, planted: Week) -> Harvest { Harvest { ..self, planted } }

// The crates of all these harvests together, in each of the plan's weeks.
pub fn weekly_totals(harvests: [Harvest], this_week: Week) -> List<Int> {
  claim result.size == weeks_in_plan
  claim every i, total in result { total == harvests.sum(it => it.crates_in(this_week + i)) }

  List.filled_by(weeks_in_plan, i => harvests.sum(it => it.crates_in(this_week + i)))
}

test "a harvest is scaled by the block's area, and begins after its variety's wait" {
  variety = Variety { name: "Fortuna", weeks_to_harvest: 2, crates: [101, 300, 1] }
  harvest = Harvest(variety, 2.5, 100)
  expect [101, 102, 103, 104, 105].map(week => harvest.crates_in(week)) == [0, 253, 750, 3, 0]
}
