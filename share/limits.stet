// How far the plan reaches. The page offers these weeks, and the server refuses any others.
import ./variety { max_harvest_weeks, max_weeks_to_harvest }

pub const planting_weeks_ahead = 52

// This covers the last crates of the latest planting.
pub const capacity_weeks_ahead = planting_weeks_ahead + max_weeks_to_harvest + max_harvest_weeks
