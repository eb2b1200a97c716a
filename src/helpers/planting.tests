// What scenes enter in the plan: a variety, the capacity and blocks.
import calls { Edit, Seen }
import server/scenarios { TestClient }
import ../../share/block { Block }
import ../../share/variety { Variety }
import ../../share/weeks { Week }
import ../blocks { SavedBlock }
import ../capacity { Capacity, Stretch }
import ../varieties
import ./accounts { signed_in }

// Scenes start on Monday, March 1, 2027, which is in week 9. This returns a week of that year.
pub fn w(iso_number: Int) -> Week { 2973 + iso_number }

// From the start of a scene until two minutes before week 10 begins in Spain.
pub const until_sunday_night = 6 * 24h + 13h + 58m

// A hectare gives 100, 300 and 200 crates, from the second week after planting.
pub const fortuna = Variety { name: "Fortuna", weeks_to_harvest: 2, crates: [100, 300, 200] }

pub fn add_fortuna() -> Text { signed_in("admin").send(Server.varieties.add(fortuna)) }

// Sets the capacity from one week of 2027 through another.
pub fn set_capacity(planner: TestClient, first: Int, last: Int, crates: Capacity) {
  seen = Seen.of(planner.send(Server.capacity.schedule()).stretches)
  planner.send(Server.capacity.set(seen, Stretch { first: w(first), last: w(last), crates }))
}

// ## Blocks

// A hectare that's to be planted in this week of 2027, and in no other.
pub fn planned(name: Str, variety_id: Str, week: Int) -> Block {
  Block {
    name,
    hectares: 1,
    variety_id,
    week: w(week),
    earliest: w(week),
    latest: w(week),
    is_planted: false,
  }
}

pub fn add_block(grower: TestClient, block: Block) -> SavedBlock {
  SavedBlock { id: grower.send(Server.blocks.add(block)), block }
}

// Changes the grower's block of that name, starting from how it's saved now.
pub fn change_block(grower: TestClient, name: Str, change: fn(edit Block)) {
  saved = saved_block(grower, name)
  var block = copy saved.block
  change(edit block)
  _ = grower.send(Server.blocks.update(saved.id, Edit.of(saved.block, block)))
}

pub fn saved_blocks(client: TestClient) -> List<SavedBlock> {
  client.send(Server.blocks.list()).blocks.map(it => it.saved)
}

pub fn saved_block(grower: TestClient, name: Str) -> SavedBlock {
  saved_blocks(grower).first_where(it => it.block.name == name) else panic("it isn't saved")
}

// The ISO week of each block that this person sees, with the oldest first.
pub fn planting_weeks(client: TestClient) -> List<Int> {
  saved_blocks(client).map(it => it.block.week - w(0))
}
