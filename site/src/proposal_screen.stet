// Where planners draft a proposal, send it and follow the answers. For anyone else the queries are
// refused, and they get the error page.
import calls { Seen }
import locale
import widgets/dialog
import widgets/toasts
import ../../src/proposals { Draft, ListedFarm, Progress }
import ./layout { Shell }
import ./move_list { MoveList, StandingBadge }
import ./weekly_chart { WeeklyChart }

view ProposalScreen() at "/proposal" in Shell {
  live farms = await Server.proposals.farms()
  live progress = await Server.proposals.progress()

  <title>"Proposal"</title>
  <header>
    <hgroup>
      <h1>"Proposal"</h1>
      <p>
        "Ask several farms to shift their planting together. Each farm decides on its own part."
      </p>
    </hgroup>
  </header>
  if @progress is some(open) { <OpenProposal open={open}/> }
  if @farms.is_empty() {
    <p class="empty">"No farm has any blocks yet."</p>
  } else {
    <Drafting farms={@farms}/>
  }
}

view Figure(label: Str, crates: Int) {
  <div><dt>{label}</dt><dd class.lost={crates > 0}>{locale.number(crates)}</dd></div>
}

view OpenProposal(open: Progress) {
  // The id is passed in, so that a yes can't close a proposal that was sent during the question.
  action close(id: Text) {
    skip if running

    detail = "Farms that haven't answered will no longer be able to. Moves that were accepted stay."
    if await dialog.confirm(
      "Close the proposal?",
      detail: detail,
      accept: "Close it",
      is_destructive: true,
    ) {
      await Server.proposals.close(id)
    }
  }

  <section class="stack open" aria-label="The open proposal">
    <div class="row">
      <h2>"The open proposal"</h2>
      <button class="end" on.click={close(open.id)}>"Close proposal…"</button>
    </div>
    <dl class="stats">
      <Figure label="Unpicked if all goes as drafted" crates={open.as_sent}/>
      <Figure label="Unpicked now" crates={open.now}/>
      <Figure label="If every waiting farm accepts" crates={open.if_all_accept}/>
    </dl>
    <div class="parts">
      for it in open.parts {
        <article class="card stack">
          <div class="row"><h3>{it.farm}</h3> <StandingBadge standing={it.standing}/></div>
          if it.standing is :out_of_date(lapse) { <p class="muted">{move_list.reason(lapse)}</p> }
          <MoveList listed={it.moves}/>
        </article>
      }
    </div>
  </section>
}

// A draft doesn't follow the plan, since it's a long search and the planner has to read it.
view Drafting(farms: List<ListedFarm>) {
  var left_out = Set<Text>()
  var shown: Draft? = none
  live asked = farms.filter(it => it.may_ask and not @left_out.has(it.id)).map(it => it.id)

  fn choose(id: Text, is_asked: Bool) {
    if is_asked { _ = @left_out.swap_remove(id) } else { _ = @left_out.add(id) }
    make_draft.stop()
    @shown = none
  }

  action make_draft() {
    restart if running

    @shown = await Server.proposals.draft(@asked)
  }

  action send(draft: Draft) {
    skip if running

    history = await Server.proposals.history()
    question: Text = if history.is_open {
      "Replace the open proposal?"
    } else {
      "Send this proposal?"
    }

    ending: Text = if history.is_open {
      "Its unanswered parts will end, and moves that were accepted stay. "
    } else {
      ""
    }

    detail = "{ending}{draft.parts.size.with_noun("farm", "farms")} will be asked, at the top of their plan. No mail is sent, and nothing moves until a farm accepts."
    if await dialog.confirm(question, detail: detail, accept: "Send") {
      // allow(unchecked-edit): no refresh changes a draft, so it's just what was shown.
      await Server.proposals.send(draft.asked, Seen.of(draft.terms), history.sent)
      @shown = none
      toasts.show("The proposal has been sent.", kind: :success)
    }
  }

  <section class="stack" aria-label="Draft a proposal">
    <h2>"Draft a proposal"</h2>
    <fieldset class="farms">
      <legend>"Farms to ask"</legend>
      for it in farms {
        <label>
          <input
            type="checkbox"
            checked={it.may_ask and not @left_out.has(it.id)}
            disabled={not it.may_ask}
            on.change={choose(it.id, checked)}
          />
          <span>
            if it.may_ask { {it.name} } else { "{it.name} (disabled)" }
          </span>
        </label>
      }
    </fieldset>
    <div class="row">
      <button class.primary={@shown is none} aria-busy={make_draft.running} on.click={make_draft()}>
        if @shown is none { "Draft" } else { "Draft again" }
      </button>
      <small class="muted">
        "Every farm's crop counts, whoever is asked. Drafting changes nothing."
      </small>
    </div>
  </section>
  if @shown is some(draft) {
    <ShownDraft draft={draft} on.send={send(draft)}/>
  }
}

view ShownDraft(draft: Draft, on.send) {
  <section class="stack draft" aria-label="The draft">
    <div class="row">
      <h2>"The draft"</h2>
      if not draft.parts.is_empty() {
        <button class="primary end" on.click={on.send()}>"Send proposal…"</button>
      }
    </div>
    <dl class="stats">
      <Figure label="Unpicked before" crates={draft.terms.unpicked_before}/>
      <Figure label="Unpicked after" crates={draft.terms.unpicked_after}/>
    </dl>
    if draft.parts.is_empty() {
      <p class="empty">
        if draft.terms.unpicked_before == 0 {
          "This draft has no moves, since every crate already gets picked."
        } else {
          "This draft has no moves, since no single shift by those farms would help. Several moves together still might."
        }
      </p>
    } else {
      <div class="card stack">
        <h3>"If every farm accepts"</h3>
        <WeeklyChart outlook={draft.before} preview={copy draft.after}/>
      </div>
      <div class="parts">
        for it in draft.parts {
          <article class="card stack"><h3>{it.farm}</h3> <MoveList listed={it.moves}/></article>
        }
      </div>
    }
  </section>
}
