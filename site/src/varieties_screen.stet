// The varieties, each with the shape of its harvest.
import icons { Icon }
import locale
import ../../share/variety { Variety }
import ../../src/varieties
import ./curve { Curve }
import ./layout { Shell }
import ./words

view VarietiesScreen() at "/" in Shell {
  live listed = await Server.varieties.list()

  <title>"Varieties"</title>
  <header>
    <hgroup>
      <h1>"Varieties"</h1>
      <p>"The crates that one hectare is expected to give in each week after planting."</p>
    </hgroup>
  </header>
  if @listed.is_empty() {
    <div class="empty">
      <Icon name={icons.leaf}/>
      <h2>"No varieties yet"</h2>
      <p>"Growers can add their blocks once the planner has entered a variety."</p>
    </div>
  }
  <div class="varieties">
    for it in @listed { <VarietyCard variety={it.variety}/> }
  </div>
}

view VarietyCard(variety: Variety) {
  live most = variety.crates.max() else 0
  live peak_week = variety.weeks_to_harvest + (variety.crates.find(@most) else 0)

  <article class="card stack variety">
    <div class="row"><h2>{variety.name}</h2></div>
    <Curve first={variety.weeks_to_harvest} crates={variety.crates.map(it => Int(it))}/>
    <dl class="facts">
      <div><dt>"Per hectare"</dt><dd>{words.crates(variety.crates.sum())}</dd></div>
      <div>
        <dt>"Picked in"</dt>
        <dd>"Weeks {variety.weeks_to_harvest}–{variety.weeks_to_last_crates()}"</dd>
      </div>
      <div><dt>"Peak"</dt><dd>"{locale.number(@most)} in week {@peak_week}"</dd></div>
    </dl>
  </article>
}
