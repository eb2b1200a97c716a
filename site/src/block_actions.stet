// What a grower can do with one of their blocks, from the list.
import calls
import icons { Icon }
import widgets/dialog
import widgets/menus
import ../../src/blocks { SavedBlock }
import ./words

pub view BlockActions(saved: SavedBlock, this_week: Int, crates_to_come: Int) {
  live block = saved.block
  live decision = calls.deciding_on(saved)

  action reopen() {
    skip if running

    // A block holds one crop at a time.
    detail: Text = if crates_to_come > 0 {
      "It has {words.crates(crates_to_come)} still to be picked, which a new week or variety would replace in everyone's plan. So only reopen it to correct it, and add another block for its next crop."
    } else {
      "It will no longer count as planted, so that you can correct it or plan its next crop."
    }

    if await dialog.confirm("Reopen {@block.name}?", detail: detail, accept: "Reopen") {
      await Server.blocks.set_planted(@decision.seen, false)
    }
  }

  action delete() {
    skip if running

    (question, detail) = ("Delete {@block.name}?", "Its crates will be taken out of the plan.")
    if await dialog.confirm(question, detail: detail, accept: "Delete", is_destructive: true) {
      await Server.blocks.delete(@decision.seen)
    }
  }

  <div class="actions">
    if not @block.is_planted and @block.week <= this_week {
      <button
        class="small"
        aria-label="Mark planted: {@block.name}"
        on.click={await Server.blocks.set_planted(@decision.seen, true)}
      >
        "Mark planted"
      </button>
    }
    <a class="button small" href="/blocks/{saved.id}" aria-label="Edit {@block.name}">"Edit"</a>
    <menus.Menu class="ghost icon small" aria-label="More for {@block.name}">
      view label() { <Icon name={icons.ellipsis}/> }
      if @block.is_planted {
        <menus.MenuItem on.click={reopen()}>"Reopen…"</menus.MenuItem>
      }
      <menus.MenuItem on.click={delete()}>"Delete…"</menus.MenuItem>
    </menus.Menu>
  </div>
}
