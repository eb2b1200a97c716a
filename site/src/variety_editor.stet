// Where a planner adds a variety, or changes one.
import calls
import drafts
import editing { Draft }
import icons { Icon }
import router
import widgets/dialog
import ../../share/variety { Variety, max_harvest_weeks }
import ../../src/varieties
import ./curve { Curve }
import ./layout { Field, Shell }
import ./words

view NewVariety() at "/varieties/new" in Shell {
  live harvest_weeks = await Server.varieties.usual_harvest_weeks()
  var draft = Draft<Variety>.blank().preset((edit new) => {
    for _ in 0..@harvest_weeks { _ = new.crates.add() }
  })

  <title>"Add a variety"</title>
  <h1>"Add a variety"</h1>
  <form
    edits={edit @draft}
    key={1}
    on.submit={
      _ = await Server.varieties.add(form)
      router.push("/varieties")
    }
  >
    <drafts.Autosave name="variety"/>
    <VarietyFields draft={edit @draft}/>
    <footer>
      <button
        type="button"
        on.click={
          form.reset()
          router.push("/varieties")
        }
      >
        "Cancel"
      </button>
      <button class="primary">"Add variety"</button>
    </footer>
  </form>
}

view EditVariety(id: Text) at "/varieties/{id}" in Shell {
  live saved = await Server.varieties.to_edit(id)
  live decision = calls.deciding_on(@saved)
  var draft = Draft.of(@saved.variety)

  <title>{@saved.variety.name}</title>
  <header>
    <hgroup>
      <h1>{@saved.variety.name}</h1>
      <p>"A change here goes for every block of this variety, planted or not."</p>
    </hgroup>
    <button
      class="ghost danger"
      on.click={
        question = "Delete {@saved.variety.name}?"
        if await dialog.confirm(question, accept: "Delete", is_destructive: true) {
          await Server.varieties.delete(@decision.seen)
          router.push("/varieties")
        }
      }
    >
      "Delete variety"
    </button>
  </header>
  <form
    edits={edit @draft}
    key={id}
    on.submit={
      await Server.varieties.update(id, form)
      router.push("/varieties")
    }
  >
    <drafts.Autosave name="variety"/>
    <VarietyFields draft={edit @draft}/>
    <footer>
      <button
        type="button"
        on.click={
          form.reset()
          router.push("/varieties")
        }
      >
        "Cancel"
      </button>
      <button class="primary">"Save"</button>
    </footer>
  </form>
}

view VarietyFields(edit draft: Draft<Variety>) {
  live first = Int(@draft.weeks_to_harvest.value() else 1)
  live crates = @draft.crates.map(it => Int(it.value() else 0))

  <div class="columns">
    <div class="stack">
      <Field label="Name" value={edit @draft.name} required autocomplete="off"/>
      <Field
        label="Weeks from planting to the first crates"
        inputmode="numeric"
        value={edit @draft.weeks_to_harvest}
        required
      />
      <fieldset>
        <legend>"Crates per hectare, in each week after planting"</legend>
        <div class="weeks">
          for i, _ in @draft.crates key i {
            <Field
              label="Week +{@first + i}"
              inputmode="numeric"
              value={edit @draft.crates[i]}
              required
            />
          }
        </div>
      </fieldset>
      <div class="row">
        <button
          type="button"
          disabled={@crates.size >= max_harvest_weeks}
          on.click={_ = @draft.crates.add()}
        >
          <Icon name={icons.plus}/>
          "Add a week"
        </button>
        <button type="button" disabled={@crates.size <= 1} on.click={_ = @draft.crates.pop()}>
          <Icon name={icons.minus}/>
          "Remove the last week"
        </button>
      </div>
    </div>
    <div class="card stack preview">
      <h2>"{words.crates(@crates.sum())} per hectare"</h2>
      <Curve id="typed" first={@first} crates={@crates}/>
    </div>
  </div>
}
