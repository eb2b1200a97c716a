// How far the plan reaches. The page offers these weeks, and the server refuses any others.
import ./variety { max_harvest_weeks, max_weeks_to_harvest }

pub const planting_weeks_ahead = 52

// A block that was planted before this has no crates left to give.
pub const planted_weeks_ago = max_weeks_to_harvest + max_harvest_weeks

// Counting this week, these reach the last crates of the latest planting.
pub const weeks_in_plan = planting_weeks_ahead + max_weeks_to_harvest + max_harvest_weeks

// For each farm, so that nobody can make the plan slow for everyone.
pub const max_blocks = 200
