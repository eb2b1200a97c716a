// What the block in the form would do to the plan, before it's saved.
import editing { Draft }
import locale
import ../../share/block { Block }
import ../../share/harvest { Harvest }
import ../../share/outlook { Outlook }
import ../../share/weeks { Week }
import ../../src/varieties { ListedVariety }
import ./weekly_chart { WeeklyChart }
import ./words

// `saved` is the block as the outlook has it, or none for a new one.
pub view WhatIf(
  edit draft: Draft<Block>,
  saved: Block?,
  offered: List<ListedVariety>,
  outlook: Outlook,
) {
  live typed = typed_harvest(@draft, offered)
  live before = saved_harvest(saved, offered)
  live choices = weeks_to_compare(@draft, outlook.this_week)

  <div class="card stack">
    <h2>"What this does to the plan"</h2>
    if @typed is some(harvest) {
      preview = on_own_farm(outlook, @before, harvest) else return
      <Effect harvest={harvest} before={outlook.unpicked()} after={preview.unpicked()}/>
      if @choices.size > 1 {
        <WeekChoices
          choices={@choices.filter_map(week => Choice {
            week,
            name: words.week_ahead(week, outlook.this_week),
            unpicked: (try on_own_farm(outlook, @before, harvest.moved_to(week))).unpicked(),
          })}
          chosen={harvest.planted}
          on.choose={@draft.week.set(value)}
        />
      }
      <WeeklyChart outlook={outlook} preview={if @typed != @before { preview } else { none }}/>
    } else if not offered.any(it => @draft.variety_id.value() == it.id) {
      <p class="empty">"Choose a variety to see this block's harvest among everyone else's."</p>
    } else {
      <p class="empty">"Enter the block's hectares to see its harvest among everyone else's."</p>
    }
  </div>
}

// Returns none for a planner who has no farm.
fn on_own_farm(outlook: Outlook, gone: Harvest?, come: Harvest) -> Outlook? {
  own = try outlook.farms.first_where(farm => farm.is_own)
  outlook.replacing(own.id, gone, come)
}

fn typed_harvest(draft: Draft<Block>, offered: [ListedVariety]) -> Harvest? {
  listed = try offered.first_where(it => draft.variety_id.value() == it.id)
  Harvest(listed.variety, try draft.hectares.value(), try draft.week.value())
}

fn saved_harvest(saved: Block?, offered: [ListedVariety]) -> Harvest? {
  block = try saved
  listed = try offered.first_where(it => it.id == block.variety_id)
  Harvest.of(block, listed.variety)
}

// The allowed weeks that are still to come.
fn weeks_to_compare(draft: Draft<Block>, this_week: Week) -> List<Week> {
  if draft.is_planted.value() == true { return [] }
  first = max(this_week, draft.earliest.value() else return [])
  last = draft.latest.value() else return []
  List.filled_by(max(0, last - first + 1), i => Week(first + i))
}

view Effect(harvest: Harvest, before: Int, after: Int) {
  <dl class="facts effect">
    <div><dt>"This block"</dt><dd>{words.crates(harvest.crates.sum())}</dd></div>
    <div>
      <dt>"Picked in"</dt><dd>{words.week_range(harvest.first_week(), harvest.last_week())}</dd>
    </div>
    <div>
      <dt>"Unpicked on all farms"</dt>
      <dd>
        {locale.number(after)}
        if after > before {
          <span class="lost">" ({locale.number(after - before)} more)"</span>
        }
        if after < before {
          <span class="success">" ({locale.number(before - after)} fewer)"</span>
        }
      </dd>
    </div>
  </dl>
}

data Choice { key week: Week, name: Text, unpicked: Int }

view WeekChoices(choices: List<Choice>, chosen: Week, on.choose: Week) {
  live fewest = choices.map(it => it.unpicked).min() else 0
  live most = choices.map(it => it.unpicked).max() else 0

  <div>
    <small class="muted" id="choices">"Crates unpicked on all farms, if you plant in:"</small>
    <div class="choices" role="group" aria-labelledby="choices">
      for choice in choices {
        is_best = choice.unpicked == @fewest and @fewest < @most
        <button
          type="button"
          class="plain"
          class.fewest={is_best}
          aria-pressed={choice.week == chosen}
          aria-label="{choice.name}: {words.crates(choice.unpicked)} unpicked"
          on.click={on.choose(choice.week)}
        >
          <small>{choice.name}</small>
          <b>{locale.number(choice.unpicked)}</b>
          if is_best { <small>"Best"</small> }
        </button>
      }
    </div>
  </div>
}
