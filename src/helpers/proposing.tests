// What scenes do with a proposal, as a planner and as a grower.
import calls { ExportCall, Seen }
import test_tabs { BrowserTab, css }
import server/scenarios { TestClient }
import ../../share/move { Move }
import ../answers { OwnPart }
import ../moves { Standing }
import ../proposals { Draft, Progress }
import ./accounts { id_of }
import ./planting { w }

// Such as "A1 to 14".
pub fn in_words(listed: [Move]) -> List<Text> {
  listed.map(it => "{it.block.name} to {it.to - w(0)}")
}

// ## The planner

pub const everyone: [Str] = ["ana", "bea", "cruz"]

pub fn drafted(planner: TestClient, names: [Str] = everyone) -> Draft {
  planner.send(Server.proposals.draft(names.map(name => id_of(planner, name))))
}

// Sends a draft in place of any proposal that's open, as a yes to the question does.
pub fn send_draft(planner: TestClient, it: Draft) {
  history = planner.send(Server.proposals.history())
  planner.send(Server.proposals.send(it.asked, Seen.of(it.terms), history.sent))
}

pub fn propose(planner: TestClient, names: [Str] = everyone) {
  send_draft(planner, drafted(planner, names))
}

pub fn close_proposal(planner: TestClient) {
  planner.send(Server.proposals.close(progress_of(planner).id))
}

pub fn progress_of(planner: TestClient) -> Progress {
  planner.send(Server.proposals.progress()) else panic("no proposal is open")
}

// If all goes as drafted, now, and if every waiting farm accepts.
pub fn planners_figures(planner: TestClient) -> (Int, Int, Int) {
  open = progress_of(planner)
  (open.as_sent, open.now, open.if_all_accept)
}

pub fn standings(planner: TestClient) -> List<Standing> {
  progress_of(planner).parts.map(it => it.standing)
}

// ## The growers

pub fn part_of(grower: TestClient) -> OwnPart {
  grower.send(Server.answers.inbox()).own else panic("they have no part")
}

// Now, if only this farm accepts, and if every waiting farm does.
pub fn growers_figures(grower: TestClient) -> (Int, Int, Int)? {
  part_of(grower).prospects.map(it => (it.now, it.if_own_accepted, it.if_all_accept))
}

pub fn is_any_waiting(client: TestClient) -> Bool {
  client.send(Server.answers.inbox()).is_any_waiting
}

pub fn accept_part(grower: TestClient) { grower.send(Server.answers.accept(part_of(grower).id)) }

pub fn decline_part(grower: TestClient) { grower.send(Server.answers.decline(part_of(grower).id)) }

// Returns the call that a yes would make, to the question that they'd be asked now.
pub fn yes_to_taking_back(grower: TestClient) -> ExportCall<()> {
  own = part_of(grower)
  shown = own.way_back?.moves else []
  Server.answers.take_back(own.id, Seen.of(shown.map(it => it.change())))
}

pub fn take_part_back(grower: TestClient) { grower.send(yes_to_taking_back(grower)) }

// ## Through the page

pub fn part_figures(tab: BrowserTab) -> List<Text> { tab.texts(css(".part .facts dd")) }

pub fn part_badges(tab: BrowserTab) -> List<Text> { tab.texts(css(".part .badge")) }
