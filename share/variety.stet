// What the planner says about a variety. A form shows the message that follows each `where`.
import json { Json }

pub type VarietyName = Text
  where not it.is_blank() and it.char_count() <= 60, "Enter a name of up to 60 characters."

pub type CratesPerHectare = Int where 0 <= it <= 50_000, "Enter a whole number from 0 to 50,000."

pub const max_weeks_to_harvest = 52
pub const max_harvest_weeks = 52

pub type WeeksToHarvest = Int
  where 1 <= it <= max_weeks_to_harvest, "Enter a number of weeks from 1 to 52."

pub type WeeklyCrates = List<CratesPerHectare>
  where 1 <= it.size <= max_harvest_weeks, "Enter the crates for 1 to 52 weeks."

// `crates[0]` ripens `weeks_to_harvest` weeks after planting, and the rest in the weeks that
// follow.
pub data Variety { name: VarietyName, weeks_to_harvest: WeeksToHarvest, crates: WeeklyCrates }

// Everyone may see all of a variety, and the planner enters all of it.
pub Variety is Json

// How many weeks after planting the last crates ripen.
pub fn Variety.weeks_to_last_crates(self) -> Int { @weeks_to_harvest + @crates.size - 1 }
