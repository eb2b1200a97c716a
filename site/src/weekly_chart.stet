// The chart, with the figures for one of its weeks. That's the worst one until another is chosen.
import locale
import ../../share/outlook { Farm, Outlook, WeekLoad }
import ./chart { Chart, FarmName }
import ./words

// If there's a `preview`, that's drawn, with the outlook's own bars in outline.
pub view WeeklyChart(outlook: Outlook, preview: Outlook? = none) {
  var chosen: Int? = none
  live drawn = preview else outlook
  live loads = @drawn.weeks.filter(load => is_in_view(load.week, @busy_weeks))
  live busy_weeks = (outlook.harvest_weeks() + @drawn.harvest_weeks()).map(load => Int(load.week))
  live week = @chosen else outlook.worst_week().map(load => Int(load.week))
  live selected = @loads.first_where(load => @week == Int(load.week)) else @loads.first()

  <Chart
    farms={@drawn.farms}
    loads={@loads}
    this_week={outlook.this_week}
    outlines={
      if preview is none {
        Map()
      } else {
        Map.of(outlook.weeks, load => (Int(load.week), load.crop()))
      }
    }
    selected={@selected.map(load => Int(load.week))}
    on.select={@chosen = value}
  />
  if @selected is some(load) { <WeekDetail load={load} farms={@drawn.farms}/> }
}

fn is_in_view(week: Int, busy_weeks: [Int]) -> Bool {
  busy_weeks.any(it => it <= week) and busy_weeks.any(it => it >= week)
}

view WeekDetail(load: WeekLoad, farms: List<Farm>) {
  <div class="week-detail">
    <div class="stack">
      <h3>
        "{words.week(load.week)} " <small class="muted">{words.dates(load.week, load.week)}</small>
      </h3>
      <dl class="facts">
        <div><dt>"Crop"</dt><dd>{locale.number(load.crop())}</dd></div>
        <div><dt>"Capacity"</dt><dd>{words.capacity(load.capacity)}</dd></div>
        if load.unpicked() > 0 {
          <div><dt>"Unpicked"</dt><dd class="lost">{locale.number(load.unpicked())}</dd></div>
        } else {
          <div><dt>"Spare"</dt><dd>{locale.number(load.spare())}</dd></div>
        }
      </dl>
    </div>
    <ul>
      for i, crates in load.by_farm key i {
        if crates > 0 {
          <li><span><FarmName farms={farms} index={i}/></span> <b>{locale.number(crates)}</b></li>
        }
      }
    </ul>
  </div>
}
