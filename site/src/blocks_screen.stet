// A grower's own blocks, or for a planner, everyone's.
import fields
import icons { Icon }
import locale
import extra/data_table { DataTable, FilterOption }
import ../../share/block { Hectares }
import ../../share/harvest { Harvest }
import ../../src/blocks { BlockList, ListedBlock }
import ./block_actions { BlockActions }
import ./layout { Shell }
import ./words

view BlocksScreen() at "/blocks" in Shell {
  live list = await Server.blocks.list()
  live title = if @list.may_add { "Your blocks" } else { "All blocks" }

  <title>{@title}</title>
  <header>
    <hgroup>
      <h1>{@title}</h1>
      <p>
        if @list.may_add {
          "Only you and the planners see these. Other growers see just your crates for each week."
        } else {
          "What every farm is planting. Only a block's own grower can change it."
        }
      </p>
    </hgroup>
    if @list.may_add {
      <a class="button primary" href="/blocks/new"><Icon name={icons.plus}/>"Add a block"</a>
    }
  </header>
  if @list.blocks.is_empty() {
    <div class="empty">
      <Icon name={icons.sprout}/>
      <h2>"No blocks yet"</h2>
      <p>"A block is a piece of land that's planted with one variety in one week."</p>
    </div>
  } else {
    <BlockTable list={@list}/>
  }
}

table Status | label: Str        | tone: Literal {
  overdue    | "Was it planted?" | "warning"
  due        | "Plant this week" | "primary"
  planned    | "Planned"         | "hue-1"
  planted    | "Planted"         | "success"
  harvested  | "Harvested"       | ""
}

// What the table sorts, filters and searches by.
data Row {
  id: Text,
  name: Text,
  farm: Text,
  variety: Text,
  hectares: Hectares,
  week: Int,
  status: Status,
  crates: Int,
}

Row is fields.Fields

fn harvest_of(listed: ListedBlock) -> Harvest {
  Harvest(listed.variety, listed.saved.block.hectares, listed.saved.block.week)
}

fn status_of(listed: ListedBlock, this_week: Int) -> Status {
  block = listed.saved.block
  if block.is_planted {
    return if harvest_of(listed).last_week() < this_week { :harvested } else { :planted }
  }

  if block.week < this_week { :overdue } else if block.week == this_week { :due } else { :planned }
}

fn row_of(listed: ListedBlock, this_week: Int) -> Row {
  block = listed.saved.block
  Row {
    id: listed.saved.id,
    name: block.name,
    farm: listed.farm,
    variety: listed.variety.name,
    hectares: block.hectares,
    week: block.week,
    status: status_of(listed, this_week),
    crates: harvest_of(listed).crates.sum(),
  }
}

fn columns_for(list: BlockList) -> List<data_table.Column> {
  statuses = Status.all.map(status => FilterOption { value: status.name, label: status.label })
  var columns: List<data_table.Column> = [
    data_table.column("name", "Block"),
    data_table.column("variety", "Variety", filter: true),
    data_table.column("hectares", "Hectares"),
    data_table.column("crates", "Crates"),
    data_table.column("week", "Planting", searchable: false),
    data_table.column("status", "Status", options: statuses),
  ]

  if not list.may_add {
    columns.insert(1, data_table.column("farm", "Farm", filter: true))
  }

  if list.blocks.any(it => it.may_change) {
    columns.push(data_table.actions_column("Actions", width: 220))
  }

  columns
}

view BlockTable(list: BlockList) {
  live by_id = Map.of(list.blocks, it => (it.saved.id, it))
  live rows = list.blocks.map(it => row_of(it, list.this_week))
  live columns = columns_for(list)
  live table = data_table.table(@rows, row => row.id, @columns, default_sort: "week")

  <DataTable table={@table} label="Blocks">
    view cell(row, field) {
      listed = @by_id.get(row.id) else return
      match field {
        "name" => <b>{row.name}</b>
        "crates" => "{locale.number(row.crates)}"
        "week" => <Planting listed={listed}/>
        "status" => <span class="badge {row.status.tone}">{row.status.label}</span>
        "actions" => if listed.may_change {
          <BlockActions saved={listed.saved} this_week={list.this_week}/>
        }
        else => "{@table.cell_text(row, field)}"
      }
    }
  </DataTable>
}

view Planting(listed: ListedBlock) {
  live block = listed.saved.block

  <div class="planting">
    {words.dated_week(@block.week)}
    if not @block.is_planted {
      <small class="muted">
        if @block.earliest == @block.latest {
          "No other week allowed"
        } else {
          "{words.week_range(@block.earliest, @block.latest)} allowed"
        }
      </small>
    }
  </div>
}
