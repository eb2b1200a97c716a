// The first screen, with everyone's harvests against the fleet's capacity.
import icons { Icon }
import locale
import ../../share/outlook { Outlook, WeekLoad }
import ../../share/weeks
import ../../src/account
import ../../src/answers { OwnPart }
import ../../src/plan
import ../../src/suggestions
import ./chart_and_advice { ChartAndAdvice }
import ./layout { Shell }
import ./own_part { OwnPartCard }
import ./take_back { TakeBackQuestion }
import ./words

view PlanScreen() at "/" in Shell {
  live outlook = await Server.plan.outlook()
  live advice = await Server.suggestions.advice()
  live inbox = await Server.answers.inbox()
  live is_planner = await Server.account.is_planner()
  live loads = @outlook.harvest_weeks()
  var previewed: Text? = none  // The id of a suggestion's block, or of the reader's part.
  var taking_back: OwnPart? = none

  <title>"Harvest plan"</title>
  <header>
    <hgroup>
      <h1>"Harvest plan"</h1>
      <p>"Every farm's crop from this week, {words.week(@outlook.this_week)}, onward."</p>
    </hgroup>
  </header>
  if @inbox.own is some(own) {
    <OwnPartCard
      own={own}
      is_previewed={@previewed == own.id}
      on.preview={@previewed = if value { own.id } else { none }}
      on.take_back={@taking_back = own}
    />
  }
  <TakeBackQuestion asked={edit @taking_back}/>
  if @loads.is_empty() {
    <NoCrop is_planner={@is_planner}/>
  } else {
    <Totals outlook={@outlook}/>
    <MissingCapacity loads={@loads} is_planner={@is_planner}/>
    <ChartAndAdvice
      outlook={@outlook}
      advice={@advice}
      inbox={@inbox}
      is_planner={@is_planner}
      previewed={edit @previewed}
    />
  }
}

view NoCrop(is_planner: Bool) {
  <div class="empty">
    <Icon name={icons.sprout}/>
    <h2>"No harvests are on the way yet"</h2>
    if is_planner {
      <ol class="steps">
        <li><a href="/varieties">"Enter the varieties"</a> " and the crates that each gives."</li>
        <li><a href="/capacity">"Enter the fleet's capacity"</a> " for the season."</li>
        <li><a href="/people">"Invite the growers"</a> ", who add their own blocks."</li>
      </ol>
    } else {
      <p>"Add your blocks, and their crates will appear here beside your neighbors'."</p>
      <a class="button primary" href="/blocks/new">"Add a block"</a>
    }
  </div>
}

view Totals(outlook: Outlook) {
  live crop = outlook.crop()
  live unpicked = outlook.unpicked()
  live weeks_over = outlook.weeks.count(load => load.unpicked() > 0)

  <dl class="stats">
    <div>
      <dt>"Crates expected"</dt>
      <dd>{locale.number(@crop)}</dd>
      if outlook.farms.find_where(farm => farm.is_own) is some(own) {
        <dd>"{locale.number(outlook.weeks.sum(load => load.by_farm[own]))} are yours"</dd>
      } else {
        <dd>"From {outlook.farms.size.with_noun("farm", "farms")}"</dd>
      }
    </div>
    <div>
      <dt>"Crates unpicked"</dt>
      <dd class.lost={@unpicked > 0}>{locale.number(@unpicked)}</dd>
      <dd>"{words.share_of(@unpicked, @crop)} of the crop"</dd>
    </div>
    <div>
      <dt>"Weeks over capacity"</dt>
      <dd>{@weeks_over}</dd>
      <dd>"Out of {outlook.weeks.count(load => load.crop() > 0)} with a crop"</dd>
    </div>
    <div>
      <dt>"Worst week"</dt>
      if outlook.worst_week() is some(worst) {
        <dd>{words.week_ahead(worst.week, outlook.this_week)}</dd>
        <dd>{locale.date(weeks.monday(worst.week))}</dd>
        <dd>"{words.crates(worst.unpicked())} unpicked"</dd>
      } else {
        <dd>"None"</dd>
        <dd>"The fleet keeps up"</dd>
      }
    </div>
  </dl>
}

view MissingCapacity(loads: List<WeekLoad>, is_planner: Bool) {
  live missing = loads.filter(load => load.crop() > 0 and load.capacity is none)

  if @missing.first() is some(first) {
    <div class="alert warning">
      <p>
        "No capacity has been entered for {@missing.size.with_noun("week", "weeks")} with a crop, starting with {words.dated_week(first.week)}. Those crates count as unpicked. "
        if is_planner { <a href="/capacity">"Enter the capacity"</a> }
      </p>
    </div>
  }
}
