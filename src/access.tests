import calls { Edit, Seen }
import server/access_test { Customer }
import server/request_search
import server/scenarios { TestClient, anonymous, served_routes }
import server/two_worlds
import ../share/block { Block }
import ../share/variety { Variety }
import ./answers
import ./blocks { SavedBlock }
import ./helpers/accounts { disable_and_take_out, id_of, invited, joined, signed_in }
import ./helpers/planting { add_block, add_fortuna, fortuna, planned, set_capacity, w }
import ./helpers/proposing {
  accept_part, close_proposal, decline_part, drafted, part_of, propose, take_part_back,
}
import ./helpers/samples { ThreeFarms, three_farms }
import ./main { play }
import ./people { Departure }
import ./proposals { Terms }
import ./suggestions
import ./varieties { ListedVariety }

// This fails if a user can see or change what's another's, or use what's only for staff. It finds
// each export by itself. What the app is meant to share is listed here.
test "each route keeps users apart" with scenarios {
  set_time_limit(5m)
  access_test.run(play_with_late_fleet, set_up_users, [
    :shared("/_calls/reset/*"),
    :shared_reply("/_calls/answers/inbox"),  // A part's figures and preview count every farm.
    :shared_reply("/_calls/capacity/schedule"),
    :shared_reply("/_calls/plan/outlook"),
    :shared_reply("/_calls/varieties/list"),
    :shared_input("/_calls/blocks/*", "variety_id"),  // Every grower chooses from the same ones.
  ])
}

test "a visitor can only sign in, or choose a password" with scenarios {
  play(() => {
    paths = served_routes().map(it => it.1).filter(path => path.starts_with("/_calls/"))
    expect paths.has("/_calls/suggestions/advice")
    expect paths.filter(path => anonymous().post(path, "\{}").status() != 401).sorted() == [
      "/_calls/account/sign_in",
      "/_calls/live",  // This follows only the queries that a visitor may call, and there are none.
      "/_calls/reset/send_link",
      "/_calls/reset/set_password",
    ]
  })
}

// The first test lets a `:shared` route send anything. This one plays a scene twice, changing only
// a secret, and fails if any route then sends an outsider something different.
test "only a planner can tell what a member's email address is" with scenarios {
  set_time_limit(5m)
  two_worlds.run(play_with_late_fleet, worlds => {
    (admin, (bo, _)) = (signed_in("admin"), invited("bo"))
    _ = worlds.secretly_either(
      owner: admin,
      outsiders: [bo, anonymous()],
      () => admin.post_call(Server.people.invite("Ann", "ann@example.com", :grower)),
      () => admin.post_call(Server.people.invite("Ann", "amy@example.com", :grower)),
    )
    try_writes(bo, add_fortuna())
  })
}

test "a neighbor can't tell a block's name, or which weeks its grower allows" with scenarios {
  set_time_limit(5m)
  two_worlds.run(play, worlds => {
    (variety_id, ana, bea) = (add_fortuna(), joined("ana"), joined("bea"))
    set_capacity(signed_in("admin"), 9, 20, 300)
    fixed = planned("North", variety_id, 10)
    _ = worlds.secretly_either(
      owner: ana,
      outsiders: [bea, anonymous()],
      () => ana.post_call(Server.blocks.add(fixed)),
      () => ana.post_call(Server.blocks.add(Block { ..fixed, name: "South", latest: w(14) })),
    )
    try_writes(bea, variety_id)
  })
}

// Either way A2 goes to week 17, so the figures that Bea is shown are the same.
test "a neighbor can't tell anything of the blocks in another farm's part" with scenarios {
  set_time_limit(5m)
  two_worlds.run(play, worlds => {
    ThreeFarms { planner, ana, bea, cruz, a2, .. } = three_farms()
    (renamed, widened) = (Block { ..a2.block, name: "Low" }, Block { ..a2.block, latest: w(17) })
    _ = worlds.secretly_either(
      owner: ana,
      outsiders: [copy bea, copy cruz, anonymous()],
      () => ana.post_call(Server.blocks.update(a2.id, Edit.of(a2.block, renamed))),
      () => ana.post_call(Server.blocks.update(a2.id, Edit.of(a2.block, widened))),
    )
    propose(planner)
    for outsider in [copy bea, copy cruz] {
      expect drafted(outsider, []) fails _
      _ = outsider.send(Server.answers.inbox())
    }

    accept_part(bea)
    take_part_back(bea)
    try_writes(cruz, a2.block.variety_id)
  })
}

test "no request breaks a rule, or makes the server panic" (seed: request_search.Seed)
    with scenarios {
  set_time_limit(10m)
  request_search.run(play_with_late_fleet, seed, set_up_with_proposal, requests: 200)
}

// These are the writes whose arguments two_worlds can't make up.
fn try_writes(outsider: TestClient, variety_id: Str) {
  own = add_block(outsider, Block { ..planned("North", variety_id, 10), latest: w(14) })
  _ = outsider.send(Server.blocks.update(own.id, Edit.of(own.block, Block {
    ..own.block,
    name: "South",
  })))

  offer = copy outsider.send(Server.suggestions.advice()).suggestions[0].offer
  outsider.send(Server.suggestions.accept(Seen.of(offer)))
  expect set_capacity(outsider, 9, 9, 1) fails _
  departure = Departure { farm_id: id_of(signed_in("admin"), "admin"), crates: 0, planted: 0 }
  expect outsider.send(Server.people.take_out(Seen.of(departure))) fails _
  terms = Terms { moves: [], unpicked_before: 0, unpicked_after: 0 }
  expect outsider.send(Server.proposals.send([], Seen.of(terms), 0)) fails _
}

// List what a lower role may use after `except`, so that a route that's added later is refused too.
const only_for_admins = """
  /_calls/people/* except /_calls/people/list /_calls/people/invite /_calls/people/withdraw
  /_calls/people/set_disabled /_calls/people/departure /_calls/people/take_out
  /_calls/people/invitations_at_stake
  """

// Nothing is picked before week 14, so each user's block has a suggestion.
fn play_with_late_fleet(scene: fn()) {
  play(() => {
    set_capacity(signed_in("admin"), 14, 30, 1_000_000)
    scene()
  })
}

// The search for a bad request starts from requests that have worked.
fn use_spare_block(user: TestClient, block: Block) {
  id = add_block(user, block).id
  resized = user.send(Server.blocks.update(id, Edit.of(block, Block { ..block, hectares: 2 })))
  user.send(Server.blocks.set_planted(Seen.of(SavedBlock { id, block: resized }), true))
  planted = Block { ..resized, is_planted: true }
  user.send(Server.blocks.delete(Seen.of(SavedBlock { id, block: planted })))
}

fn take_spare_suggestion(user: TestClient, block: Block) {
  id = add_block(user, block).id
  advice = user.send(Server.suggestions.advice())
  offered = advice.suggestions.first_where(it => it.offer.block_id == id) else panic("it has one")
  user.send(Server.suggestions.accept(Seen.of(offered.offer)))
}

// This leaves none open, since the two users' set-ups have to send the same requests.
fn answer_proposals(user: TestClient, planner: TestClient, name: Str, variety_id: Str) {
  _ = add_block(user, Block { ..planned("{name}'s asked", variety_id, 9), latest: w(12) })
  propose(planner, [name])
  accept_part(user)
  take_part_back(user)
  close_proposal(planner)
  _ = add_block(user, Block { ..planned("{name}'s block", variety_id, 9), latest: w(12) })
  propose(planner, [name])
  decline_part(user)
  close_proposal(planner)
}

fn use_spare_variety(planner: TestClient) {
  spare = Variety { ..fortuna, name: "Spare" }
  id = planner.send(Server.varieties.add(spare))
  later = Variety { ..spare, weeks_to_harvest: 3 }
  variety = planner.send(Server.varieties.update(id, Edit.of(spare, later)))
  planner.send(Server.varieties.delete(Seen.of(ListedVariety { id, variety })))
}

// The search can only answer a part that's still open.
fn set_up_with_proposal(name: Str) -> Customer {
  customer = set_up_users(name)
  propose(customer.staff[1], [name])
  _ = part_of(customer.people[0])
  customer
}

// This is called for each of two users, on one server. If the test can't make an export work, it
// prints a line to add here, and a release waits for that.
fn set_up_users(name: Str) -> Customer {
  (user, signed_out, admin) = (joined(name), joined("old-{name}"), signed_in("admin"))
  expect signed_out.post("/_calls/sign_out", "").status() == 204
  admin.send(Server.people.set_role(id_of(admin, "old-{name}"), :planner))
  ((clerk, _), (leaver, leaver_id)) =
    (invited("clerk-{name}", :planner), invited("left-{name}", :planner))
  variety_id = admin.send(Server.varieties.add(Variety { ..fortuna, name: "Fortuna {name.size}" }))

  use_spare_block(user, planned("{name}'s spare", variety_id, 9))
  take_spare_suggestion(user, Block { ..planned("{name}'s mover", variety_id, 9), latest: w(12) })
  answer_proposals(user, clerk, name, variety_id)

  // This puts the name back as it was, so that a replay can change it again.
  for (from, to) in [(Text(name), "Finca {name}"), ("Finca {name}", Text(name))] {
    _ = user.send(Server.account.rename(Edit.of(from, to)))
  }

  // This is left disabled, for the search to take out of the plan again.
  clerk.send(Server.people.invite("gone-{name}", "gone-{name}@example.com", :grower))
  disable_and_take_out(clerk, "gone-{name}")
  for is_disabled in [false, true] {
    clerk.send(Server.people.set_disabled(id_of(clerk, "gone-{name}"), is_disabled))
  }

  // This puts the schedule back as it was, so that what a replay has seen is still true.
  for crates in [500, 1_000_000] { set_capacity(clerk, 30, 30, crates) }

  // This is left for the search to withdraw.
  clerk.send(Server.people.invite("spare-{name}", "spare-{name}@example.com", :grower))
  use_spare_variety(clerk)
  Customer {
    people: [user],
    staff: [copy admin, copy clerk],  // They may see every user's data.
    staff_only: [
      "/_calls/people/*", "/_calls/capacity/set", "/_calls/varieties/add",
      "/_calls/varieties/update", "/_calls/varieties/delete", "/_calls/varieties/to_edit",
      "/_calls/varieties/usual_harvest_weeks", "/_calls/proposals/*",
    ],
    refused: [(signed_out, "/_calls/account/my_name"), (clerk, only_for_admins)],
    leavers: [(leaver, admin.new_call(Server.people.set_disabled(leaver_id, true)))],
  }
}
