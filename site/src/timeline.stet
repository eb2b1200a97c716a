// A calendar of blocks from this week on: when each may be planted, and when it ripens.
import ../../share/block { Block }
import ../../share/harvest { Harvest }
import ../../share/outlook { Outlook, WeekLoad }
import ./bar_keys
import ./chart { WeekLabel }
import ./words

pub data Line { key id: Text, label: Text, block: Block, harvest: Harvest }

pub view Timeline(lines: List<Line>, outlook: Outlook) {
  live coming = lines.filter(line => line.harvest.last_week() >= outlook.this_week)
  live last_week =
    @coming.map(line => max(line.harvest.last_week(), line.block.latest)).max() else 0
  live loads = outlook.weeks.filter(load => load.week <= @last_week)

  if not @coming.is_empty() {
    <div class="card stack">
      <h2>"From planting to picking"</h2>
      <div class="timeline" role="group" aria-label="Each block's planting and harvest weeks">
        for line in @coming {
          most = line.harvest.crates.max() else 0
          <div class="line" role="group" aria-label={line.label}>
            <span class="name">{line.label}</span>
            for load in @loads {
              <Cell line={line} load={load} most={most} this_week={outlook.this_week}/>
            }
          </div>
        }
        <div class="line weeks">
          <span class="name"></span>
          for i, load in @loads key load.week {
            <span class="cell"><WeekLabel week={load.week} is_first={i == 0}/></span>
          }
        </div>
      </div>
      <ul class="legend">
        <li><span class="key planting"></span>"Planting"</li>
        <li><span class="key allowed"></span>"Also allowed"</li>
        <li><span class="key ripe"></span>"Harvest"</li>
        <li><span class="key ripe over"></span>"Harvest in a week that's over capacity"</li>
      </ul>
    </div>
  }
}

// `most` is the block's largest weekly crop, which fills a cell's height.
view Cell(line: Line, load: WeekLoad, most: Int, this_week: Int) {
  live block = line.block
  live crates = line.harvest.crates_in(load.week)

  // Each week of the harvest that's still to come is a bar, even if it has no crates.
  live first_bar = max(this_week, line.harvest.first_week())
  live bars = line.harvest.last_week() - @first_bar + 1
  live at = load.week - @first_bar
  live is_bar = 0 <= @at < @bars
  live tip = "{words.week_ahead(load.week, this_week)}: {words.crates(@crates)}"

  <span
    class="cell"
    class.allowed={not @block.is_planted and @block.earliest <= load.week <= @block.latest}
    data-week={words.week(load.week)}
    id={if @is_bar { bar_keys.id(line.id, @at) }}
    tabindex={if @is_bar { bar_keys.tabindex(@at) }}
    role={if @is_bar { "img" }}
    aria-label={if @is_bar { @tip }}
    data-tip={if @is_bar { @tip }}
    on.keydown={bar_keys.move_focus(event, line.id, @at, @bars)}
  >
    if @crates > 0 {
      <span
        class="ripe"
        class.over={load.unpicked() > 0}
        style.height="{100 * @crates / most}%"
      ></span>
    }
    if load.week == @block.week { <span class="planting"></span> }
  </span>
}
