// Where a grower adds a block, or changes one.
//
// The two screens share what's in their forms, but each has its own `form`. One for both would have
// to edit a `Draft<Block?>`, which can't open a new block's draft that's already on a device.
import drafts
import editing { Draft }
import router
import ../../share/block { Block }
import ../../src/account
import ../../src/blocks
import ../../src/plan
import ../../src/varieties
import ./allowed_weeks { draft_name }
import ./block_fields { BlockFields }
import ./layout { Shell }
import ./what_if { WhatIf }

view NewBlock() at "/blocks/new" in Shell {
  live offered = await Server.varieties.list()
  live outlook = await Server.plan.outlook()
  live is_planner = await Server.account.is_planner()
  var draft = Draft<Block>.blank().preset((edit new) => {
    if @offered.first() is some(first) { new.variety_id.set(first.id) }
    new.week.set(@outlook.this_week)
    new.earliest.set(@outlook.this_week)
    new.latest.set(@outlook.this_week)
  })

  <title>"Add a block"</title>
  <h1>"Add a block"</h1>
  if @is_planner {
    <p class="empty">"Only a grower can add a block."</p>
  } else if @offered.is_empty() {
    <p class="empty">
      "The planner hasn't entered any varieties yet, so there's nothing to plant."
    </p>
  } else {
    <div class="editor">
      <form
        edits={edit @draft}
        key={1}
        on.submit={
          _ = await Server.blocks.add(form)
          router.push("/blocks")
        }
      >
        <drafts.Autosave name={draft_name}/>
        <BlockFields
          draft={edit @draft}
          saved={none}
          offered={@offered}
          this_week={@outlook.this_week}
        />
        <Buttons save="Add block" on.click={form.reset()}/>
      </form>
      <WhatIf draft={edit @draft} saved={none} offered={@offered} outlook={@outlook}/>
    </div>
  }
}

view EditBlock(id: Text) at "/blocks/{id}" in Shell {
  live saved = await Server.blocks.to_edit(id)
  live offered = await Server.varieties.list()
  live outlook = await Server.plan.outlook()
  var draft = Draft.of(@saved)

  // A planted block's week and variety are locked, so whatever was chosen before then is dropped.
  task keep_planting {
    restart on @saved

    if @saved.is_planted {
      @draft.week.set(@saved.week)
      @draft.earliest.set(@saved.earliest)
      @draft.latest.set(@saved.latest)
      @draft.variety_id.set(@saved.variety_id)
    }
  }

  <title>{@saved.name}</title>
  <h1>{@saved.name}</h1>
  <div class="editor">
    <form
      edits={edit @draft}
      key={id}
      on.submit={
        await Server.blocks.update(id, form)
        router.push("/blocks")
      }
    >
      <drafts.Autosave name={draft_name}/>
      <BlockFields
        draft={edit @draft}
        saved={@saved}
        offered={@offered}
        this_week={@outlook.this_week}
      />
      <Buttons save="Save" on.click={form.reset()}/>
    </form>
    <WhatIf draft={edit @draft} saved={@saved} offered={@offered} outlook={@outlook}/>
  </div>
}

// `on.click` is Cancel's. Only a form's own view can reset it.
view Buttons(save: Str, ...button) {
  <footer>
    <button type="button" ... on.click={router.push("/blocks")}>"Cancel"</button>
    <button class="primary">{save}</button>
  </footer>
}
