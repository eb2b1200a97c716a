// What the server saves, and the rules that it follows. Rows are held in memory, and each change is
// synced to a log on disk before the reply is sent.
import unicode
import server/members
import server/private_rows { Private }
import server/saved_state
import server/store
import ../share/block { Block }
import ../share/move { Move }
import ../share/variety { Variety }
import ../share/weeks { Week }
import ./roles { Role }

part rules/accounts
part rules/blocks
part rules/proposals

// A form shows the message that follows each `where`.
pub type UserName = Text
  where not it.is_blank() and it.char_count() <= 100, "Enter a name of up to 100 characters."

// What an admin who comes from the server's settings is called, even if that's taken.
pub const first_admin_name = "Admin"

// Whose word an invitation is on. Its sender is whoever last sent it. Its restorer, if it has one,
// enabled it or raised its role when the sender couldn't have sent it.
pub data Backers { sender_id: Text, restorer_id: Text? }

// In crates a week.
pub type Capacity = Int where 0 <= it <= 10_000_000, "Enter a whole number from 0 to 10,000,000."

pub data BlockIndexes { grower: store.Index<Text>, variety: store.Index<Text> }

pub BlockIndexes is store.Indexes<Text, Private<Block>> {
  fn add_keys(edit self, _id: Text, stored: Private<Block>) {
    @grower.add(stored.owner)
    @variety.add(stored.read_for_index(@variety).variety_id)
  }
}

// `unpicked` is how many crates its draft would have left.
pub data Proposal { id: Text, unpicked: Int }

pub type Answer = accepted | declined | taken_back

// What a proposal asks of one farm. Only its answer ever changes, so its id stands for its moves.
pub data Part { id: Text, moves: List<Move>, answer: Answer? } where has_no_block_twice(moves)

fn has_no_block_twice(moves: [Move]) -> Bool {
  claim result == moves.all_distinct(it => it.block_id)

  for i, it in moves {
    if moves[..i].any(earlier => earlier.block_id == it.block_id) { return false }
  }

  true
}

pub type State {
  // By user id. Show these to others, and not email addresses.
  pub names: store.Table<Text, UserName> = store.Table(),

  // Those that haven't been accepted, by the invited user's id. Earlier versions recorded none.
  pub invitations: store.Table<Text, Backers> = store.Table(),

  // When each farm that has left was taken out of the plan, by user id. Its blocks don't count.
  pub departed: store.Table<Text, Moment> = store.Table(),

  pub varieties: store.Table<Text, Variety> = store.Table(),  // by id
  pub capacity: store.Table<Week, Capacity> = store.Table(),

  // By id. A block's owner is its grower.
  pub blocks: store.Table<Text, Private<Block>, store.InMemory, BlockIndexes> = store.Table(),

  pub proposal: Proposal? = none,  // the one that's open

  // This outlasts them, so it tells whether any has been sent since a planner was asked.
  pub proposals_sent: Int = 0,

  // The open proposal's, by the id of the grower, who is also the part's owner.
  pub parts: store.Table<Text, Private<Part>> = store.Table(),
}

pub State is store.Tables

pub fn State.block_ids_of(self, grower_id: Str) -> List<Text> {
  claim result == @blocks.entries().filter(it => it.1.owner == grower_id).map(it => it.0)

  ids = @blocks.all_with_key(it => it.grower, grower_id).keys()
  spec wanted = @blocks.entries().filter(it => it.1.owner == grower_id).map(it => it.0)
  prove every id in wanted { @blocks.row(id)?.owner == grower_id }
  prove every id in wanted { ids.has(id) }
  prove every id in ids { wanted.has(id) }
  prove ids.strictly_sorted((a, b) => a < b)
  prove wanted.strictly_sorted((a, b) => a < b)
  proof same_members_sorted(ids, wanted, (a, b) => a < b)
  ids
}

pub fn State.count_blocks_of_grower(self, id: Str) -> Int { @blocks.count_by(it => it.grower, id) }

pub fn State.count_blocks_of_variety(self, id: Str) -> Int {
  @blocks.count_by(it => it.variety, id)
}

pub fn State.variety_of(self, block: Block) -> Variety {
  claim identical(@varieties.row(block.variety_id), some(result))

  @varieties.get(block.variety_id) else panic("every block has a variety")
}

// The plan finds its farms in `names`, so it would leave out the block of a grower who had none.
// `invariants` keeps this true of the saved data.
pub spec fn State.growers_have_names(self) -> Bool {
  every id: Text {
    if @blocks.row(id) is some(stored) { @names.row(stored.owner) is not none }
  }
}

pub proof fn new_state_is_valid() { claim State {}.growers_have_names() }

pub const database = saved_state.Database<State>.new()

// Users sign in with an email address that they've shown is theirs. Their session is in a cookie.
pub const store_options: saved_state.Options = saved_state.Options {
  members: members.Options {
    token_transport: :cookie,
    names: :confirmed_emails,
    // So that an admin who leaves can be removed by another.
    top_role: Role.admin.rank(),
  },
}

pub State is saved_state.Stored {
  keeps_members = true
  keeps_jobs = true
  staff_role = Role.planner.rank()  // The lowest rank for an export that takes `Staff`.

  // This runs after every change, whichever mutation or job made it. If a rule is broken,
  // nothing is saved. `stet prove` shows that no mutation breaks one that has a `proved require`.
  // That only works in the functions that this calls while it has such a line of its own.
  fn rules(before: State, after: State, edit tx: saved_state.Tx) {
    // A new field won't compile until it's listed here, as a reminder to give it its rules.
    State {
      names: _,
      invitations: _,
      departed: _,
      varieties: _,
      capacity: _,
      blocks: _,
      proposal: _,
      proposals_sent: _,
      parts: _,
    } = after

    keep_account_rules(before, after, edit tx)

    kept_varieties = tx.keeps_rule(
      "only a planner changes a variety",
      is_by_planner(tx) or after.varieties.all_changes(before.varieties, (_, _, _) => false),
    )
    proved require kept_varieties

    kept_capacity = tx.keeps_rule(
      "only a planner changes the capacity",
      is_by_planner(tx) or after.capacity.all_changes(before.capacity, (_, _, _) => false),
    )
    proved require kept_capacity

    keep_block_rules(before, after, edit tx)
    keep_proposal_rules(before, after, edit tx)
  }

  // These are tested on all the saved rows too, when a release starts.
  fn invariants(before: State, after: State, edit checks: saved_state.Checks) {
    State { names, varieties, blocks, .. } = after

    variety_exists = blocks.all_new_values(
      before.blocks,
      stored => look_inside(stored).variety_id,
      id => varieties.has(id),
    )
    kept_variety = checks.keeps_rule("a block's variety exists", variety_exists)
    proved require kept_variety

    none_in_use = varieties.all_changes(
      before.varieties,
      (id, _, _) => varieties.has(id) or after.count_blocks_of_variety(id) == 0,
    )
    kept_in_use = checks.keeps_rule("a variety that's in use isn't deleted", none_in_use)
    proved require kept_in_use

    has_name = blocks.all_new_values(before.blocks, stored => stored.owner, id => names.has(id))
    kept_has_name = checks.keeps_rule("a block's grower has a name", has_name)
    proved require kept_has_name

    names_stay = names.all_changes(
      before.names,
      (id, _, _) => names.has(id) or after.count_blocks_of_grower(id) == 0,
    )
    kept_names = checks.keeps_rule("a grower who has blocks keeps a name", names_stay)
    proved require kept_names

    // At a start, every block is new.
    prove every id: Text {
      if checks.have_passed() and blocks.row(id) is some(stored) and before.blocks.row(id) is none {
        names.row(stored.owner) is not none
      }
    }

    proved require if before.growers_have_names() and checks.have_passed() {
      after.growers_have_names()
    }
  }
}

fn is_by_planner(tx: saved_state.Tx) -> Bool { tx.role >= Role.planner.rank() }

// The rules look at every grower's rows. main.stet keeps any query from calling this.
fn look_inside<T: Copy + Owned>(stored: Private<T>) -> T {
  stored.read(private_rows.read_as(stored.owner)) else panic("an owner can read their row")
}
