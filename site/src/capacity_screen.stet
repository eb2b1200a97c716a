// The fleet's capacity in the weeks ahead, which a planner sets here.
import calls
import editing { Draft }
import widgets/toasts
import ../../share/limits { weeks_in_plan }
import ../../src/account
import ../../src/capacity { Schedule, Stretch }
import ../../src/plan
import ./layout { Field, Shell }
import ./week_field { WeekField }
import ./weekly_chart { WeeklyChart }
import ./words

view CapacityScreen() at "/capacity" in Shell {
  live schedule = await Server.capacity.schedule()
  live outlook = await Server.plan.outlook()
  live is_planner = await Server.account.is_planner()
  var changing: Stretch? = none
  var changes_begun = 0  // The form starts over whenever this goes up.

  fn begin_change(stretch: Stretch) {
    @changing = stretch
    @changes_begun += 1
  }

  <title>"Picking capacity"</title>
  <header>
    <hgroup>
      <h1>"Picking capacity"</h1>
      <p>
        "The crates that the fleet can pick in a week. What it doesn't use is never carried over."
      </p>
    </hgroup>
  </header>
  <div class="columns">
    <section class="wide">
      <h2>"The weeks ahead"</h2>
      if @schedule.stretches.is_empty() {
        <p class="empty">"No capacity has been entered yet."</p>
      }
      <ul class="list stretches">
        for stretch in @schedule.stretches {
          <StretchRow stretch={stretch} may_change={@is_planner} on.change={begin_change(stretch)}/>
        }
      </ul>
    </section>
    if @is_planner {
      <section>
        <h2>"Set some weeks"</h2>
        <CapacityForm
          key={@changes_begun}
          schedule={@schedule}
          start={@changing}
          on.saved={@changing = none}
        />
      </section>
    }
  </div>
  if @outlook.crop() > 0 {
    <section>
      <h2>"Against the crop"</h2> <div class="card stack"><WeeklyChart outlook={@outlook}/></div>
    </section>
  }
}

view StretchRow(stretch: Stretch, may_change: Bool, on.change) {
  live name = words.week_range(stretch.first, stretch.last)

  <li>
    <div>{@name} <small>{words.dates(stretch.first, stretch.last)}</small></div>
    <span>
      <b class="number">{words.crates(stretch.crates)}</b> <span class="wide-only">" a week"</span>
    </span>
    if may_change {
      <button class="small" aria-label="Change {@name}" on.click={on.change()}>"Change"</button>
    }
  </li>
}

// `start` fills in the form, if the planner is changing a stretch that's already there.
view CapacityForm(schedule: Schedule, start: Stretch?, on.saved) {
  live this_week = schedule.this_week
  live last_week = @this_week + weeks_in_plan - 1
  live decision = calls.deciding_on(schedule.stretches)
  var draft = Draft<Stretch>.blank().preset((edit new) => {
    new.first.set(start?.first else schedule.this_week)
    new.last.set(start?.last else schedule.this_week)
    if start is some(stretch) { new.crates.set(stretch.crates) }
  })

  // Moving the first week past the last one takes that along.
  fn keep_in_order() {
    first = @draft.first.value() else return
    if (@draft.last.value() else 0) < first { @draft.last.set(first) }
  }

  <form
    edits={edit @draft}
    key={1}
    on.submit={
      await Server.capacity.set(@decision.seen, form)
      form.reset()
      toasts.show("The capacity has been set.", kind: :success)
      on.saved()
    }
  >
    <WeekField
      label="From"
      week={edit @draft.first}
      first={@this_week}
      last={@last_week}
      on.change={keep_in_order()}
    />
    <WeekField label="Through" week={edit @draft.last} first={@this_week} last={@last_week}/>
    <Field
      label="Crates a week"
      inputmode="numeric"
      value={edit @draft.crates}
      required
      autofocus={start is not none}
    />
    <button class="primary">"Set capacity"</button>
  </form>
}
