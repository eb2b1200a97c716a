// The plan's weeks, beside the suggestions that can be previewed on them.
import widgets/tabs
import ../../share/harvest { Harvest }
import ../../share/outlook { Outlook }
import ../../src/answers { Inbox }
import ../../src/suggestions { Advice, Offer, Suggestion }
import ./advice { AdvicePanel }
import ./week_table { WeekTable }
import ./weekly_chart { WeeklyChart }
import ./words

table Format | label: Str {
  chart      | "Chart"
  figures    | "Table"
}

pub view ChartAndAdvice(
  outlook: Outlook,
  advice: Advice,
  inbox: Inbox,
  is_planner: Bool,
  edit previewed: Text?,
) {
  var format = Format.chart
  live shown = advice.suggestions.first_where(it => @previewed == it.offer.block_id)
  live part_preview = if @previewed == inbox.own?.id { inbox.own?.prospects?.preview } else { none }
  live preview = if @shown is some(it) { with_shift(outlook, it) } else { @part_preview }
  live shown_id = if @part_preview is none { @shown?.offer.block_id } else { inbox.own?.id }
  live has_waiting_part = inbox.own?.standing == :waiting

  // On a phone the chart may be off the screen. A shift or a part that has been taken, or has
  // lapsed, is forgotten, so that it isn't previewed again if it comes back.
  task follow_preview {
    restart on @shown_id

    if @shown_id is none { @previewed = none } else { Window.scroll_into_view("weeks") }
  }

  <div class="plan">
    <div class="card stack">
      <div class="row" id="weeks">
        if @shown is some(it) and @preview is not none {
          <h2 class="previewing">
            "If {it.offer.block.name} were planted in {words.week_ahead(it.offer.to, outlook.this_week)}"
          </h2>
        } else if @part_preview is not none {
          <h2 class="previewing">"If only you accept"</h2>
        } else {
          <h2>"Crates in each week"</h2>
        }
        <tabs.Tabs
          id="format"
          class="end"
          aria-label="Show as"
          items={Format.all}
          selected={@format}
          on.select={@format = value}
        >
          view label(choice) { "{choice.label}" }
        </tabs.Tabs>
      </div>
      <tabs.Panel id="format" class="stack">
        match @format {
          :chart => <WeeklyChart outlook={outlook} preview={@preview}/>
          :figures => <WeekTable outlook={outlook} preview={@preview}/>
        }
      </tabs.Panel>
    </div>
    <AdvicePanel
      advice={advice}
      unpicked={outlook.unpicked()}
      is_planner={is_planner}
      is_above_chart={not advice.suggestions.is_empty() and not @has_waiting_part}
      is_proposal_waiting={inbox.is_any_waiting}
      previewed={edit @previewed}
    />
  </div>
}

fn with_shift(outlook: Outlook, suggestion: Suggestion) -> Outlook? {
  Offer { block, to, .. } = suggestion.offer
  outlook.shifting(suggestion.farm_id, Harvest.of(block, suggestion.variety), to)
}
