// The varieties, each with the shape of its harvest.
import icons { Icon }
import locale
import ../../share/variety { Variety }
import ../../src/account
import ../../src/varieties
import ./curve { Curve }
import ./layout { Shell }
import ./words

view VarietiesScreen() at "/varieties" in Shell {
  live listed = await Server.varieties.list()
  live is_planner = await Server.account.is_planner()

  <title>"Varieties"</title>
  <header>
    <hgroup>
      <h1>"Varieties"</h1>
      <p>"The crates that one hectare is expected to give in each week after planting."</p>
    </hgroup>
    if @is_planner {
      <a class="button primary" href="/varieties/new"><Icon name={icons.plus}/>"Add a variety"</a>
    }
  </header>
  if @listed.is_empty() {
    <div class="empty">
      <Icon name={icons.leaf}/>
      <h2>"No varieties yet"</h2>
      <p>"Growers can add their blocks once the planner has entered a variety."</p>
    </div>
  }
  <div class="varieties">
    for it in @listed {
      <VarietyCard id={it.id} variety={it.variety} may_edit={@is_planner}/>
    }
  </div>
}

view VarietyCard(id: Str, variety: Variety, may_edit: Bool) {
  live most = variety.crates.max() else 0
  live peak_week = variety.weeks_to_harvest + (variety.crates.find(@most) else 0)

  <article class="card stack variety">
    <div class="row">
      <h2>{variety.name}</h2>
      if may_edit {
        <a class="button small end" href="/varieties/{id}" aria-label="Edit {variety.name}">
          "Edit"
        </a>
      }
    </div>
    <Curve id={id} first={variety.weeks_to_harvest} crates={variety.crates.map(it => Int(it))}/>
    <dl class="facts">
      <div><dt>"Per hectare"</dt><dd>{words.crates(variety.crates.sum())}</dd></div>
      <div>
        <dt>"Picked in"</dt>
        <dd>"Weeks +{variety.weeks_to_harvest} to +{variety.weeks_to_last_crates()}"</dd>
      </div>
      <div><dt>"Peak"</dt><dd>"{locale.number(@most)} in week +{@peak_week}"</dd></div>
    </dl>
  </article>
}
