// A grower's own blocks, or for a planner, everyone's.
import icons { Icon }
import ../../src/blocks
import ../../src/plan
import ./block_table { BlockTable }
import ./layout { Shell }

view BlocksScreen() at "/blocks" in Shell {
  live list = await Server.blocks.list()
  live outlook = await Server.plan.outlook()
  live title = if @list.may_add { "Your blocks" } else { "All blocks" }

  <title>{@title}</title>
  <header>
    <hgroup>
      <h1>{@title}</h1>
      <p>
        if @list.may_add {
          "Only you and the planners see these. Other growers see just your crates for each week."
        } else {
          "What every farm is planting. Only a block's own grower can change it."
        }
      </p>
    </hgroup>
    if @list.may_add {
      <a class="button primary" href="/blocks/new"><Icon name={icons.plus}/>"Add a block"</a>
    }
  </header>
  if @list.blocks.is_empty() {
    <div class="empty">
      <Icon name={icons.sprout}/>
      <h2>"No blocks yet"</h2>
      <p>"A block is a piece of land that's planted with one variety in one week."</p>
    </div>
  } else {
    <BlockTable list={@list} outlook={@outlook}/>
  }
}
