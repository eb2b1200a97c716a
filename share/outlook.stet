// The crop against the capacity, week by week. The server and the page both count with these.
import ./harvest { Harvest }
import ./weeks { Week }

// `by_farm` is in the order of `Outlook.farms`. `capacity` is none if the planner hasn't entered
// it.
pub data WeekLoad { key week: Week, by_farm: List<Int>, capacity: Size? }

pub data Farm { id: Text, name: Text, is_own: Bool }

// `weeks` has this week, and each one after it that any harvest can reach.
pub data Outlook { this_week: Week, farms: List<Farm>, weeks: List<WeekLoad> }

// All that's left of a crop once the fleet has picked as much as it can.
pub fn excess(crop: Int, capacity: Size?) -> Int {
  claim result >= 0 and crop - result <= (capacity else 0)
  claim result == 0 or crop - result == (capacity else 0)

  max(0, crop - (capacity else 0))
}

pub fn WeekLoad.crop(self) -> Int { @by_farm.sum() }
pub fn WeekLoad.unpicked(self) -> Int { excess(@crop(), @capacity) }
pub fn WeekLoad.spare(self) -> Int { max(0, (@capacity else 0) - @crop()) }

pub fn Outlook.crop(self) -> Int { @weeks.sum(load => load.crop()) }

pub fn Outlook.unpicked(self) -> Int {
  claim result == @weeks.sum(load => max(0, load.by_farm.sum() - (load.capacity else 0)))

  // However idle the fleet is at other times, it never makes up for a week that's over.
  claim every load in @weeks { result >= load.by_farm.sum() - (load.capacity else 0) }

  @weeks.sum(load => load.unpicked())
}

// How many fewer crates would be unpicked if this harvest, which is in the outlook, were planted in
// the week `to`. It's negative if more would be.
pub fn Outlook.saving(self, harvest: Harvest, to: Week) -> Int {
  claim result
    == @unpicked() - @weeks.sum(load => {
      gone = harvest.crates_in(load.week)
      come = harvest.crates_in(load.week - (to - harvest.planted))
      max(0, load.by_farm.sum() - gone + come - (load.capacity else 0))
    })

  // It never promises more crates than are being lost.
  claim result <= @unpicked()

  moved = harvest.moved_to(to)
  @weeks.sum(load => load.saving(harvest.crates_in(load.week), moved.crates_in(load.week)))
}

// Most weeks don't change, and adding up their farms would be most of a search's work.
fn WeekLoad.saving(self, gone: Int, come: Int) -> Int {
  if gone == come { 0 } else { @unpicked() - excess(@crop() - gone + come, @capacity) }
}

// ## Previews

// The outlook as it would be if one farm gave up a harvest, if any, and had another in its place.
// Returns none if that farm isn't in the outlook.
pub fn Outlook.replacing(self, farm_id: Str, gone: Harvest?, come: Harvest) -> Outlook? {
  claim (result is not none) == @farms.any(it => it.id == farm_id)
  claim if result is some(preview) {
    preview.this_week == @this_week
      and preview.farms == @farms
      and preview.weeks.size == @weeks.size
      and every i, load in @weeks {
        preview.weeks[i].week == load.week
          and preview.weeks[i].capacity == load.capacity
          and preview.weeks[i].by_farm.size == load.by_farm.size
      }
  }

  // That farm's crates change by the difference between the two harvests, and no other farm's do.
  claim if result is some(preview) {
    every i, load in @weeks {
      every f, crates in load.by_farm {
        is_that_farm = @farms.find_where(it => it.id == farm_id) == f
        change = if is_that_farm { gain(gone, come, load.week) } else { 0 }
        preview.weeks[i].by_farm[f] == crates + change
      }
    }
  }

  // No preview leaves out the harvest that it's about.
  claim if result is some(preview) {
    every i, load in @weeks {
      preview.weeks[i].by_farm.sum() == load.by_farm.sum() + gain(gone, come, load.week)
    }
  }

  farm = try @farms.find_where(it => it.id == farm_id)
  var changed = copy self
  for edit load in changed.weeks {
    load.by_farm[farm] += come.crates_in(load.week)
      - (gone.map(it => it.crates_in(load.week)) else 0)
  }

  changed
}

spec fn gain(gone: Harvest?, come: Harvest, week: Int) -> Int {
  come.crates_in(week) - if gone is some(harvest) { harvest.crates_in(week) } else { 0 }
}

// The outlook as it would be if one farm planted this harvest in the week `to`.
pub fn Outlook.shifting(self, farm_id: Str, harvest: Harvest, to: Week) -> Outlook? {
  claim result == @replacing(farm_id, harvest, Harvest { ..harvest, planted: to })

  // A shift's preview saves just as many crates as its suggestion says.
  claim if result is some(preview) { preview.unpicked() == @unpicked() - @saving(harvest, to) }

  @replacing(farm_id, copy harvest, harvest.moved_to(to))
}

// ## Which weeks to show

// The earliest of the weeks that lose the most, or none if every crate is picked.
pub fn Outlook.worst_week(self) -> WeekLoad? {
  claim (result is none) == (@unpicked() == 0)
  claim if result is some(worst) {
    @weeks.has(worst) and every load in @weeks {
      load.unpicked() < worst.unpicked()
        or (load.unpicked() == worst.unpicked() and load.week >= worst.week)
    }
  }

  @weeks.filter(load => load.unpicked() > 0).min_by(load => (-load.unpicked(), load.week))
}

// The weeks from the first that has any crop through the last.
pub fn Outlook.harvest_weeks(self) -> List<WeekLoad> {
  // The chart, the table and the download show these, so none of them hides a crate.
  claim every load in @weeks {
    if load.crop() > 0 { result.has(load) }
  }

  claim any first in 0..=@weeks.size - result.size { result == @weeks[first..first + result.size] }

  first = @weeks.find_where(load => load.crop() > 0) else return []
  last = @weeks.find_last_where(load => load.crop() > 0) else return []
  @weeks[first..=last]
}
