// Runs drawn steps on the real server and on a plain list of blocks, and compares what everyone
// sees after each. The model uses none of the app's counting, and none of forecast.stet.
import calls { Edit, Seen }
import server/scenarios { TestClient, kill, move_clock, start }
import ../share/block { Block, Hectares }
import ../share/move { Change, Move }
import ../share/variety { Variety }
import ../share/weeks { Week }
import ./answers
import ./blocks { SavedBlock }
import ./helpers/accounts { id_of, joined, signed_in }
import ./helpers/planting { add_block, add_fortuna, fortuna, saved_blocks, set_capacity, w }
import ./helpers/proposing { accept_part, close_proposal, decline_part, drafted, part_of, propose }
import ./main { play }
import ./people { Departure }
import ./plan
import ./proposals
import ./suggestions { Offer }
import ./varieties

type Grower = ana | bea
type Few = Int where 0 <= it <= 3

// The earliest week may have passed.
data Drawn { earliest: Few, later: Few, latest: Few, size: Few, is_planted: Bool }

type Step =
  | add(Grower, Drawn)
  | change(Grower, Drawn)
  | mark(Grower, is_planted: Bool)
  | delete(Grower)
  | look(Grower)
  | accept(Grower)
  | set_capacity(weeks_ahead: Few, hundreds: Few)
  | set_variety(weeks: Few, hundreds: Few)
  | disable_or_enable(Grower)
  | take_out(Grower, disables_first: Bool)
  | ask_to_send
  | propose(leaves_out: Grower?, asks_first: Bool)
  | accept_part(Grower)
  | decline_part(Grower)
  | take_back(Grower, looks_first: Bool)
  | close
  | next_week
  | restart

type Steps = List<Step> where it.size <= 12

data ModelBlock { id: Text, grower: Grower, block: Block }

data ModelPart {
  grower: Grower,
  moves: List<Move>,
  is_accepted: Bool? = none,
  is_taken_back: Bool = false,
}

// The weeks are those of 2027, as `w` takes them.
data Model {
  now: Int = 9,
  variety_id: Text,
  variety: Variety = fortuna,
  capacity: Map<Int, Int> = Map(),
  blocks: List<ModelBlock> = [],
  disabled: List<Grower> = [],
  taken_out: List<Grower> = [],
  as_sent: Int? = none,
  is_sent_since_question: Bool = false,
  parts: List<ModelPart> = [],
}

// No drawn harvest reaches beyond these.
const weeks_compared = 30

fn Model.crates(self, blocks: [ModelBlock], week: Int) -> Int {
  var total = 0
  for it in blocks {
    if @taken_out.has(it.grower) { continue }
    for i, crates in @variety.crates {
      if it.block.week + @variety.weeks_to_harvest + i == w(week) {
        total += (2 * crates * it.block.hectares.units + 100) / 200
      }
    }
  }

  total
}

fn Model.lost(self, blocks: [ModelBlock]) -> Int {
  var total = 0
  for week in @now..@now + weeks_compared {
    total += max(0, @crates(blocks, week) - (@capacity.get(week) else 0))
  }

  total
}

fn Model.crates_to_come(self, blocks: [ModelBlock]) -> Int {
  var total = 0
  for week in @now..@now + weeks_compared { total += @crates(blocks, week) }
  total
}

// Tries every week for each of the grower's blocks.
fn Model.offers(self, grower: Grower) -> List<Offer> {
  var best = List<Offer>()
  for i, it in @blocks {
    if it.grower != grower or it.block.is_planted or it.block.week < w(@now) { continue }
    var tried = List<Offer>()
    for to in max(w(@now), it.block.earliest)..=it.block.latest {
      var moved = copy @blocks
      moved[i].block.week = to
      saving = @lost(@blocks) - @lost(moved)
      if saving > 0 {
        tried.push(Offer { block_id: it.id, block: it.block, to, saving })
      }
    }

    first = tried.min_by(offer => (-offer.saving, (offer.to - it.block.week).abs(), offer.to))
    if first is some(offer) { best.push(offer) }
  }

  best.sorted_by(offer => -offer.saving)
}

fn Model.block_from(self, name: Str, drawn: Drawn) -> Block {
  week = @now - 1 + drawn.earliest + drawn.later
  sizes: [Hectares] = [1, 0.33, 2, 0.5]
  Block {
    name,
    hectares: sizes[drawn.size],
    variety_id: @variety_id,
    week: w(week),
    earliest: w(week - drawn.later),
    latest: w(week + drawn.latest),
    is_planted: drawn.is_planted,
  }
}

fn Model.may_save(self, was: Block?, block: Block) -> Bool {
  is_moved = was?.week != block.week
  if is_moved and was?.is_planted == true { return false }
  if block.is_planted { block.week <= w(@now) } else { block.week >= w(@now) or not is_moved }
}

fn with_moves(blocks: [ModelBlock], made: [Move]) -> List<ModelBlock> {
  var moved = copy blocks
  for edit it in moved {
    for move in made {
      if move.block_id == it.id { it.block.week = move.to }
    }
  }

  moved
}

fn Model.is_waiting(self, asked: ModelPart) -> Bool {
  asked.is_accepted is none and not @taken_out.has(asked.grower) and asked.moves.all(move => {
    @blocks.any(it => it.id == move.block_id and it.block == move.block)
      and min(move.block.week, move.to) >= w(@now)
  })
}

fn Model.lost_if_all_accept(self) -> Int {
  @lost(with_moves(@blocks, @parts.filter(it => @is_waiting(it)).flat_map(it => it.moves)))
}

// Returns none unless the grower's part stands accepted.
fn Model.moves_back(self, grower: Grower) -> List<Move>? {
  asked = try @parts.first_where(it => it.grower == grower)
  if asked.is_accepted != true or asked.is_taken_back { return none }
  var back = List<Move>()
  for it in @blocks {
    for made in asked.moves {
      if made.block_id != it.id or made.to != it.block.week or it.block.is_planted { continue }
      if max(w(@now), it.block.earliest) <= made.block.week <= it.block.latest {
        back.push(Move { block_id: it.id, block: it.block, to: made.block.week })
      }
    }
  }

  back
}

fn Model.question(self, grower: Grower) -> List<Change> {
  (@moves_back(grower) else []).map(it => Change {
    block_id: it.block_id,
    from: it.block.week,
    to: it.to,
  })
}

// Many drafts would do, so the model doesn't make its own, and tests the server's.
fn Model.check_draft(self, asked: [Grower], made: [Move]) {
  moved = with_moves(@blocks, made)
  for i, it in @blocks {
    planned = it.block.week
    var tried: List<(Int, Int, Week)> = []
    if asked.has(it.grower) and not it.block.is_planted and planned >= w(@now) {
      for to in max(w(@now), it.block.earliest)..=it.block.latest {
        var other = copy moved
        other[i].block.week = to
        tried.push((@lost(other), (to - planned).abs(), to))
      }
    }

    expect moved[i].block.week == (tried.min()?.2 else planned)
  }

  for offer in asked.flat_map(grower => @offers(grower)) {
    expect @lost(@blocks) - @lost(moved) >= offer.saving
  }
}

// ## The server

// `seen` has the suggestion that each grower last looked at, and `seen_back` their moves back.
// `seen_sent` is from the planner's last question before sending. Any may since have lapsed.
data Farms {
  planner: TestClient,
  growers: List<TestClient>,
  seen: List<Offer?> = [none, none],
  seen_back: List<List<Change>> = [[], []],
  seen_sent: Int = 0,
}

fn is_done(call: fn() fails calls.CallError) -> Bool {
  call() catch e {
    expect e.kind is :invalid or e.code == "changed_elsewhere"
    return false
  }

  true
}

fn take_step(edit model: Model, edit farms: Farms, step: Step, name: Str) {
  match step {
    :add(grower, _)
        | :change(grower, _)
        | :mark(grower, _)
        | :delete(grower)
        | :look(grower)
        | :accept(grower) => {
      if not model.disabled.has(grower) {
        take_growers_step(edit model, edit farms, grower, step, name)
      }
    }
    :set_capacity(ahead, hundreds) => {
      first = model.now + 2 + ahead
      set_capacity(farms.planner, first, first + 1, 200 * hundreds)
      for week in first..=first + 1 { model.capacity[week] = 200 * hundreds }
    }
    :set_variety(weeks, hundreds) => {
      variety = Variety { ..fortuna, weeks_to_harvest: 1 + weeks, crates: [250, 100 * hundreds] }
      _ = farms.planner.send(
        Server.varieties.update(model.variety_id, Edit.of(model.variety, variety))
      )
      model.variety = variety
    }
    :disable_or_enable(grower) => {
      was_disabled = model.disabled.has(grower)
      farms.planner.send(
        Server.people.set_disabled(id_of(farms.planner, grower.name), not was_disabled)
      )
      if was_disabled {
        model.disabled.retain(it => it != grower)
        model.taken_out.retain(it => it != grower)
        farms.growers[Int(grower)] = signed_in(grower.name)
      } else {
        model.disabled.push(grower)
      }
    }
    :take_out(grower, disables_first) => {
      farm_id = id_of(farms.planner, grower.name)
      if disables_first {
        farms.planner.send(Server.people.set_disabled(farm_id, true))
        model.disabled.push(grower)
      }

      // The server refuses any figures but its own.
      own = model.blocks.filter(it => it.grower == grower)
      seen = Seen.of(Departure {
        farm_id,
        crates: model.crates_to_come(own),
        planted: model.crates_to_come(own.filter(it => it.block.is_planted)),
      })

      is_taken_out = is_done(() => farms.planner.send(Server.people.take_out(seen)))
      expect is_taken_out == (model.disabled.has(grower) and not model.taken_out.has(grower))
      if is_taken_out { model.taken_out.push(grower) }
    }
    :ask_to_send => {
      farms.seen_sent = farms.planner.send(Server.proposals.history()).sent
      model.is_sent_since_question = false
    }
    :propose(leaves_out, asks_first) => {
      if asks_first { take_step(edit model, edit farms, :ask_to_send, name) }
      chosen = Grower.all.filter(it => leaves_out != it)
      draft = drafted(farms.planner, chosen.map(it => it.name))
      made = draft.parts.flat_map(it => it.moves)
      model.check_draft(chosen.filter(it => not model.disabled.has(it)), made)
      expect draft.terms.unpicked_before == model.lost(model.blocks)
      expect draft.terms.unpicked_after == model.lost(with_moves(model.blocks, made))
      yes = Server.proposals.send(draft.asked, Seen.of(draft.terms), farms.seen_sent)
      is_sent = is_done(() => farms.planner.send(yes))
      expect is_sent == not (made.is_empty() or model.is_sent_since_question)
      if not is_sent { return }
      model.is_sent_since_question = true
      model.as_sent = draft.terms.unpicked_after
      model.parts = Grower.all
        .map(grower => ModelPart {
          grower,
          moves: made.filter(
            move => model.blocks.any(it => it.id == move.block_id and it.grower == grower)
          ),
        })
        .filter(it => not it.moves.is_empty())
    }
    :accept_part(grower) | :decline_part(grower) => {
      at = model.parts.find_where(it => it.grower == grower) else return
      if model.disabled.has(grower) { return }
      (client, asked) = (copy farms.growers[Int(grower)], copy model.parts[at])
      accepts = step is :accept_part(_)
      is_answered = is_done(() => if accepts { accept_part(client) } else { decline_part(client) })
      expect is_answered
        == if accepts { model.is_waiting(asked) } else { asked.is_accepted is none }
      if is_answered { model.parts[at].is_accepted = accepts }
      if is_answered and accepts { model.blocks = with_moves(model.blocks, asked.moves) }
    }
    :take_back(grower, looks_first) => {
      at = model.parts.find_where(it => it.grower == grower) else return
      if model.disabled.has(grower) { return }
      if looks_first { farms.seen_back[Int(grower)] = model.question(grower) }
      (client, seen) = (copy farms.growers[Int(grower)], copy farms.seen_back[Int(grower)])
      yes = Server.answers.take_back(part_of(client).id, Seen.of(seen))
      is_taken_back = is_done(() => client.send(yes))
      expect is_taken_back == (not seen.is_empty() and seen == model.question(grower))
      if not is_taken_back { return }
      model.blocks = with_moves(model.blocks, model.moves_back(grower) else [])
      model.parts[at].is_taken_back = true
    }
    :close => {
      if model.as_sent is not none { close_proposal(farms.planner) }
      model.as_sent = none
      model.parts.clear()
    }
    :next_week => {
      move_clock(7 * 24h)
      model.now += 1

      // A session only lasts for a month.
      farms.planner = signed_in("admin")
      for grower in Grower.all.filter(it => not model.disabled.has(it)) {
        farms.growers[Int(grower)] = signed_in(grower.name)
      }
    }
    :restart => {
      kill()
      start([])
    }
  }
}

// A step that needs a block takes the grower's oldest.
fn take_growers_step(edit model: Model, edit farms: Farms, grower: Grower, step: Step, name: Str) {
  client = copy farms.growers[Int(grower)]
  if step is :add(_, drawn) {
    block = model.block_from(name, drawn)
    if model.may_save(none, block) {
      model.blocks.push(ModelBlock { id: add_block(client, block).id, grower, block })
    } else {
      expect add_block(client, block) fails e and e.kind is :invalid
    }

    return
  }

  at = model.blocks.find_where(it => it.grower == grower) else return
  saved = SavedBlock { id: model.blocks[at].id, block: model.blocks[at].block }
  match step {
    :change(_, drawn) => {
      block = model.block_from(name, drawn)
      is_saved = is_done(() => {
        _ = client.send(Server.blocks.update(saved.id, Edit.of(saved.block, block)))
      })

      expect is_saved == model.may_save(saved.block, block)
      if is_saved { model.blocks[at].block = block }
    }
    :mark(_, is_planted) => {
      is_saved = is_done(() => client.send(Server.blocks.set_planted(Seen.of(saved), is_planted)))
      expect is_saved == model.may_save(saved.block, Block { ..saved.block, is_planted })
      if is_saved { model.blocks[at].block.is_planted = is_planted }
    }
    :delete(_) => {
      client.send(Server.blocks.delete(Seen.of(saved)))
      model.blocks.remove(at)
    }
    :look(_) => {
      farms.seen[Int(grower)] = model.offers(grower).first()
      farms.seen_back[Int(grower)] = model.question(grower)
    }
    else => {
      offer = copy (farms.seen[Int(grower)] else return)
      accepting = Server.suggestions.accept(Seen.of(offer))
      if not model.blocks.any(it => it.id == offer.block_id) {
        expect client.send(accepting) fails e and e.kind is :not_found
        return
      }

      is_taken = is_done(() => client.send(accepting))
      expect is_taken == model.offers(grower).has(offer)
      for edit it in model.blocks {
        if is_taken and it.id == offer.block_id { it.block.week = offer.to }
      }
    }
  }
}

fn compare(model: Model, farms: Farms) {
  outlook = farms.planner.send(Server.plan.outlook())
  expect outlook.unpicked() == model.lost(model.blocks)
  for i, load in outlook.weeks[..weeks_compared] {
    week = model.now + i
    expect load.week == w(week) and (load.capacity else 0) == (model.capacity.get(week) else 0)
    for grower in Grower.all {
      shown =
        outlook.farms.find_where(it => it.name == grower.name).map(f => load.by_farm[f]) else 0
      expect shown == model.crates(model.blocks.filter(it => it.grower == grower), week)
    }
  }

  planners = farms.planner.send(Server.suggestions.advice()).suggestions
  listed = farms.planner.send(Server.blocks.list()).blocks
  for grower in Grower.all {
    offers = model.offers(grower)
    expect planners.filter(it => it.farm == grower.name).map(it => it.offer)
      == offers[..min(1, offers.size)]
    expect listed.filter(it => it.farm == grower.name).map(it => it.saved.id)
      == model.blocks
        .filter(it => it.grower == grower and not model.taken_out.has(grower))
        .map(it => it.id)
    if model.disabled.has(grower) { continue }
    client = farms.growers[Int(grower)]
    expect client.send(Server.suggestions.advice()).suggestions.map(it => it.offer) == offers
    expect saved_blocks(client).map(it => it.block)
      == model.blocks.filter(it => it.grower == grower).map(it => it.block)
  }
}

fn compare_proposal(model: Model, farms: Farms) {
  (now, if_all) = (model.lost(model.blocks), model.lost_if_all_accept())
  progress = farms.planner.send(Server.proposals.progress())
  expect progress.map(it => (it.as_sent, it.now, it.if_all_accept))
    == model.as_sent.map(as_sent => (as_sent, now, if_all))
  listed = progress?.parts else []
  expect listed.size == model.parts.size
  for i, it in model.parts {
    expect listed[i].farm == it.grower.name and listed[i].moves == it.moves
    expect match listed[i].standing {
      :waiting => model.is_waiting(it)
      :accepted => it.is_accepted == true and not it.is_taken_back
      :declined => it.is_accepted == false
      :taken_back => it.is_taken_back
      :out_of_date(_) => it.is_accepted is none and not model.is_waiting(it)
    }
  }

  for grower in Grower.all.filter(it => not model.disabled.has(it)) {
    inbox = farms.growers[Int(grower)].send(Server.answers.inbox())
    own = model.parts.first_where(it => it.grower == grower)
    expect inbox.is_any_waiting == model.parts.any(it => model.is_waiting(it))
    expect inbox.own?.moves == own?.moves
    expect inbox.own?.way_back.map(it => (it.moves, it.now, it.afterward))
      == model.moves_back(grower)
        .map(back => (back, now, model.lost(with_moves(model.blocks, back))))
    figures = inbox.own?.prospects.map(it => (it.now, it.if_own_accepted, it.if_all_accept))
    if own is some(it) and model.is_waiting(it) {
      expect figures == (now, model.lost(with_moves(model.blocks, it.moves)), if_all)
    } else {
      expect figures is none
    }
  }
}

// Every run begins with a crowded plan, and with each grower looking at a suggestion and a part.
const opening: List<Step> = [
  :set_capacity(1, 2),
  :set_capacity(3, 2),
  :add(:ana, Drawn { earliest: 1, later: 1, latest: 3, size: 0, is_planted: false }),
  :add(:ana, Drawn { earliest: 0, later: 2, latest: 2, size: 1, is_planted: false }),
  :add(:bea, Drawn { earliest: 2, later: 0, latest: 3, size: 3, is_planted: false }),
  :look(:ana),
  :look(:bea),
  :propose(none, true),
]

fn play_and_compare(steps: [Step]) {
  play(() => {
    var model = Model { variety_id: add_fortuna() }
    var farms = Farms { planner: signed_in("admin"), growers: [joined("ana"), joined("bea")] }
    for i, step in opening { take_step(edit model, edit farms, step, "Opening {i}") }
    expect farms.seen.all(offer => offer is not none) and model.parts.size == 2
    for i, step in steps {
      take_step(edit model, edit farms, step, "Block {i}")
      compare(model, farms)
      compare_proposal(model, farms)
    }
  })
}

test "the server agrees with a plain list of blocks" (steps: Steps) with scenarios {
  set_time_limit(2m)
  play_and_compare(steps)
}

test "it agrees whatever comes between accepting and taking back" (steps: Steps) with scenarios {
  set_time_limit(2m)
  accepting: List<Step> = [:accept_part(:ana), :accept_part(:bea), :look(:ana), :look(:bea)]
  taking_back: List<Step> = [
    :take_back(:ana, false), :take_back(:ana, true), :take_back(:bea, true),
  ]
  play_and_compare(accepting + steps + taking_back)
}
