// The weeks that a block may be moved to, and which of them wins. Suggestions and drafts both go by
// this.
import ../share/block { Block }
import ../share/limits { planting_weeks_ahead }
import ../share/weeks { Week }

// A block that's `planned` for one week may go to any from `first` through `last`.
pub data Leeway { planned: Week, first: Week, last: Week }

// Returns none if the block has to stay. One whose week has passed may be in the ground, even if
// its grower hasn't said so yet.
pub fn Leeway.of(block: Block, this_week: Week) -> Leeway? {
  if block.is_planted or block.week < this_week { return none }
  Leeway {
    planned: block.week,
    first: max(block.earliest, this_week),
    last: min(block.latest, this_week + planting_weeks_ahead),
  }
}

pub fn Leeway.has_another_week(self) -> Bool { @first < @last }

// Planting in this week would save that many crates.
pub data Choice { week: Week, saving: Int }

// Of weeks that save as much, the nearest to the planned one wins, and then the earlier.
pub fn Leeway.prefers(self, one: Choice, other: Choice) -> Bool {
  if one.saving != other.saving { return one.saving > other.saving }
  ((one.week - @planned).abs(), one.week) < ((other.week - @planned).abs(), other.week)
}
