// Remembers the weeks that a grower last allowed in a block's form.
//
// A planting week outside them is the only one allowed while it's chosen, since it's for the grower
// to say how far around it they can go. That overwrites "Earliest" and "Latest" in the form's
// draft, so the weeks to put back are kept here, on the device, for as long as the draft is.
import drafts
import editing { Draft }
import json { Json }
import router
import storage
import ../../share/block { Block }
import ../../share/weeks { Week }

// A block's form has to give its `Autosave` this name, or the weeks won't last as its draft does.
pub const draft_name = "block"

pub data Span { earliest: Week, latest: Week }
pub Span is Json

pub fn Span.only(week: Week) -> Span { Span { earliest: week, latest: week } }
pub fn Span.of(block: Block) -> Span { Span { earliest: block.earliest, latest: block.latest } }

// `saved` has the weeks that the block allows, or that a new one starts with. `draft_week` is the
// planting week that the form's draft has now.
pub helper last_allowed(saved: Span, draft_week: Week?) {
  // This is none while they're the saved weeks, so that they follow a save from another device.
  live unsaved =
    storage.slot<Span?>("allowed weeks {router.segments().join("/")}", none, area: :unsent)

  live has_draft = drafts.exists(draft_name)
  var growers_week: Week? = none  // The planting week that they last chose.

  // Call this when the grower has set "Earliest" or "Latest".
  pub fn take_from(draft: Draft<Block>) {
    shown = Span {
      earliest: draft.earliest.value() else return,
      latest: draft.latest.value() else return,
    }

    if shown == saved { forget() } else { @unsaved.set(shown) }
  }

  // Call this when they've chosen a planting week. It returns the weeks that the draft should
  // allow.
  pub fn choose(week: Week, draft: Draft<Block>) -> Span {
    @growers_week = week

    // Choosing a week outside the allowed ones leaves a single week, so a longer run in the draft
    // is really allowed. It can be newer than `unsaved`, since a draft takes in other devices'
    // saves.
    if draft.earliest.value() != draft.latest.value() { take_from(draft) }

    last = @unsaved.value else saved
    if last.earliest <= week <= last.latest { last } else { Span.only(week) }
  }

  // A draft goes when it's saved, canceled or discarded, and also whenever it happens to match the
  // saved block. If the grower's own choice of week made it match, they're still editing. No event
  // says that a draft was discarded, so only the week tells those apart.
  task forget_with_the_draft {
    restart on @has_draft

    is_still_editing = @has_draft or @growers_week == draft_week
    if not is_still_editing { forget() }
  }

  fn forget() {
    if @unsaved.value is not none { @unsaved.set(none) }
  }
}
