// Every farm's crates stacked week by week, against the fleet's capacity.
import locale
import ../../share/outlook { Farm, WeekLoad }
import ../../share/weeks
import ./words

// The weeks are radio buttons, so that the arrow keys move among them. `outlines` has each week's
// crop as it's now planned, if `loads` are a preview of something else.
pub view Chart(
  farms: List<Farm>,
  loads: List<WeekLoad>,
  this_week: Int,
  outlines: Map<Int, Int>,
  selected: Int?,
  on.select: Int,
) {
  live heights = loads.map(load => max(load.crop(), load.capacity else 0)) + outlines.values()
  live ticks = ticks_up_to(@heights.max() else 0)
  live top = @ticks.last() else 1

  <div class="chart">
    <div class="axis" aria-hidden="true">
      for tick in @ticks key tick {
        <span style.bottom="{percent(tick, @top)}%">{locale.number(tick)}</span>
      }
    </div>
    <div class="scroller">
      <div class="plot" role="radiogroup" aria-label="Crates in each week">
        for tick in @ticks key tick { <hr style.bottom="{percent(tick, @top)}%"/> }
        for i, load in loads key load.week {
          <label
            class="week"
            data-week={words.week(load.week)}
            data-tip={describe(load, this_week)}
          >
            <input
              type="radio"
              name="week"
              aria-label={describe(load, this_week)}
              checked={selected == Int(load.week)}
              on.change={on.select(load.week)}
            />
            <Bar load={load} farms={farms} top={@top}/>
            if i > 0 {
              <Riser from={loads[i - 1].capacity} to={load.capacity} top={@top}/>
            }
            if outlines.get(load.week) is some(crop) and crop > 0 and crop != load.crop() {
              <span class="outline" style.height="{percent(crop, @top)}%"></span>
            }
            <WeekLabel week={load.week} is_first={i == 0}/>
          </label>
        }
      </div>
    </div>
  </div>
  <Legend farms={farms} has_outlines={outlines.size > 0}/>
}

view Bar(load: WeekLoad, farms: List<Farm>, top: Int) {
  live capacity = percent(load.capacity else 0, top)

  <span class="crop">
    for i, crates in load.by_farm key i {
      if crates > 0 {
        <span class="farm-{color_of(farms, i)}" style.height="{percent(crates, top)}%"></span>
      }
    }
  </span>
  if load.unpicked() > 0 {
    <span
      class="over unpicked"
      style.bottom="{@capacity}%"
      style.height="{percent(load.unpicked(), top)}%"
    ></span>
  }
  if load.capacity is not none { <span class="capacity" style.height="{@capacity}%"></span> }
}

// Joins the capacity's line to the week before's.
view Riser(from: Size?, to: Size?, top: Int) {
  if from is some(before) and to is some(now) and before != now {
    <span
      class="riser"
      style.bottom="{percent(min(before, now), top)}%"
      style.height="{percent(max(before, now) - min(before, now), top)}%"
    ></span>
  }
}

// Goes under a week's column, with the month's name if it's the month's first.
pub view WeekLabel(week: Int, is_first: Bool) {
  live monday = weeks.monday(week)

  <span class="when" aria-hidden="true">
    <span>{weeks.iso_number(week)}</span>

    // The first week is only named if that leaves room for the next month's name.
    if @monday.day <= 7 or (is_first and @monday.day <= 15) {
      <b>
        {locale.month_name(@monday.month, short: true)}
        if @monday.month == 1 { " ’{(@monday.year % 100).zero_pad(2)}" }
      </b>
    }
  </span>
}

view Legend(farms: List<Farm>, has_outlines: Bool) {
  <ul class="legend">
    for i in 0..farms.size key i { <li><FarmName farms={farms} index={i}/></li> }
    <li><span class="swatch unpicked"></span>"Unpicked"</li>
    <li><span class="line"></span>"Capacity"</li>
    if has_outlines { <li><span class="swatch dashed"></span>"As now planned"</li> }
  </ul>
}

// `index` is the farm's place in the outlook, which decides its color.
pub view FarmName(farms: List<Farm>, index: Int) {
  live farm = farms[index]

  <span class="swatch farm-{color_of(farms, index)}"></span>
  if @farm.is_own { "{@farm.name} (you)" } else { "{@farm.name}" }
}

// The style sheet has ten colors. The reader's own farm comes first, and has the first to itself.
fn color_of(farms: [Farm], index: Int) -> Int {
  if index > 0 and farms[0].is_own { 1 + (index - 1) % 9 } else { index % 10 }
}

fn describe(load: WeekLoad, this_week: Int) -> Text {
  outcome = if load.unpicked() > 0 {
    "{locale.number(load.unpicked())} unpicked"
  } else {
    "all picked"
  }

  "{words.week_ahead(load.week, this_week)}: {words.crates(load.crop())}, {outcome}"
}

fn percent(crates: Int, top: Int) -> F64 { (10_000.0 * F64(crates) / F64(top)).round() / 100.0 }

// Round numbers for the axis, from 0 to the first that's at least `most`.
fn ticks_up_to(most: Int) -> List<Int> {
  var power = 1
  while 5 * power * max_steps < most { power *= 10 }
  step = power * ([1, 2].first_where(factor => factor * power * max_steps >= most) else 5)
  List.filled_by(max(1, most.ceil_div(step)) + 1, i => i * step)
}

const max_steps = 7

expect ticks_up_to(0) == [0, 1]
expect ticks_up_to(700) == [0, 100, 200, 300, 400, 500, 600, 700]
expect ticks_up_to(701) == [0, 200, 400, 600, 800]
expect ticks_up_to(14_001) == [0, 5_000, 10_000, 15_000]
