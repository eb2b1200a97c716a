// Proves that a grower's queries reveal nothing of a neighbor's block but its crates. Nothing calls
// this code.
import server/backend { Now, User }
import server/private_rows { Private }
import ../share/block { Block }
import ./access { VisibleBlock }
import ./blocks
import ./calendar
import ./forecast
import ./plan
import ./roles { Role }
import ./state { State }
import ./suggestions

// Every query that a grower can call and that reads blocks. Add a case for each new one. The
// exception is `answers.inbox`, whose figures do change if a neighbor's part goes out of date. Its
// own claims say what it shows.
pub type Query = outlook | advice | block_list | block_to_edit(id: Text)

// A neighbor's block can be swapped for any other that gives the same crates in each week, and
// every reply and refusal stays the same.
pub fn no_reply_differs(
  edit db: State,
  user: User,
  now: Now,
  query: Query,
  id: Text,
  other: Private<Block>,
) -> ProofOnly<Bool> fails nothing {
  claim if differs_in_secret(old db, user, id, other) { result }

  before = copy db
  db.blocks.put(id, other)

  // The replies are made from these, so the proof shows that they're the same first.
  this_week = calendar.week_at(now)
  (blocks_a, blocks_b) = (access.visible_blocks(before, user), access.visible_blocks(db, user))
  (crops_a, crops_b) =
    (plan.farm_crops(before, user, this_week), plan.farm_crops(db, user, this_week))
  proof if differs_in_secret(before, user, id, other) {
    same_blocks(before, db, id, other, user, blocks_a, blocks_b)
    same_crates(before, db, id, other, user)
    prove identical(crops_a, crops_b)
  }

  match query {
    :outlook => agree(before, db, it => plan.outlook(user, it, now))
    :advice => agree(before, db, it => suggestions.advice(user, it, now))
    :block_list => agree(before, db, it => blocks.list(user, it, now))
    :block_to_edit(asked) => agree(before, db, it => blocks.to_edit(user, it, asked))
  }
}

// The user is a grower, the block is someone else's, and `other` gives the same crates.
spec fn differs_in_secret(db: State, user: User, id: Text, other: Private<Block>) -> Bool {
  stored = db.blocks.row(id) else return false
  user.role < Role.planner.rank()
    and stored.owner != user.id
    and other.owner == stored.owner
    and every week: Int {
      forecast.row_crates(db, other, week) == forecast.row_crates(db, stored, week)
    }
}

type Outcome<T, E> = replied(T) | refused(E)

fn outcome<T, E>(ask: fn() -> T fails E) -> Outcome<T, E> {
  :replied(ask() catch refusal { return :refused(refusal) })
}

fn agree<T, E>(a: State, b: State, ask: fn(State) -> T fails E) -> ProofOnly<Bool> {
  (first, second) = (outcome(() => ask(a)), outcome(() => ask(b)))
  proof_only(identical(first, second))
}

// ## Lemmas

proof fn same_blocks(
  a: State,
  b: State,
  id: Text,
  other: Private<Block>,
  user: User,
  xs: [VisibleBlock],
  ys: [VisibleBlock],
) {
  require forecast.only_block_differs(a, b, id) and identical(b.blocks.row(id), some(other))
  require differs_in_secret(a, user, id, other)
    and access.are_visible(a, user, xs)
    and access.are_visible(b, user, ys)
  claim identical(xs, ys)

  prove every x in xs {
    any y in ys { identical(x, y) }
  } by {
    prove identical(b.blocks.row(x.id), a.blocks.row(x.id))
  }

  same_members_sorted(xs, ys, (x, y) => x.id < y.id)
}

proof fn same_crates(a: State, b: State, id: Text, other: Private<Block>, user: User) {
  require forecast.only_block_differs(a, b, id) and identical(b.blocks.row(id), some(other))
  require differs_in_secret(a, user, id, other)
  claim every farm_id: Text {
    every week: Int {
      forecast.farm_crates(a, farm_id, week) == forecast.farm_crates(b, farm_id, week)
    }
  }
}
