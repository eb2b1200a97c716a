// The blocks in a table, and on a calendar that follows its filters and its order.
import fields
import locale
import extra/data_table { DataTable, FilterOption }
import ../../share/block { Hectares }
import ../../share/harvest { Harvest }
import ../../share/outlook { Outlook }
import ../../src/blocks { BlockList, ListedBlock, SavedBlock }
import ./block_actions { BlockActions }
import ./timeline { Line, Timeline }
import ./words

table Status | label: Str        | tone: Literal {
  overdue    | "Was it planted?" | "warning"
  due        | "Plant this week" | "hue-3"
  planned    | "Planned"         | "hue-1"
  planted    | "Planted"         | "success"
  harvested  | "Harvested"       | ""
}

// What the table sorts, filters and searches by.
data Row {
  id: Text,
  name: Text,
  farm: Text,
  variety: Text,
  hectares: Hectares,
  week: Int,
  status: Status,
  crates: Int,
}

Row is fields.Fields

fn harvest_of(listed: ListedBlock) -> Harvest { Harvest.of(listed.saved.block, listed.variety) }

fn status_of(listed: ListedBlock, this_week: Int) -> Status {
  block = listed.saved.block
  if block.is_planted {
    return if harvest_of(listed).last_week() < this_week { :harvested } else { :planted }
  }

  if block.week < this_week { :overdue } else if block.week == this_week { :due } else { :planned }
}

fn row_of(listed: ListedBlock, this_week: Int) -> Row {
  block = listed.saved.block
  Row {
    id: listed.saved.id,
    name: block.name,
    farm: listed.farm,
    variety: listed.variety.name,
    hectares: block.hectares,
    week: block.week,
    status: status_of(listed, this_week),
    crates: harvest_of(listed).crates.sum(),
  }
}

fn columns_for(list: BlockList) -> List<data_table.Column> {
  statuses = Status.all.map(status => FilterOption { value: status.name, label: status.label })
  var columns: List<data_table.Column> = [
    data_table.column("name", "Block"),
    data_table.column("variety", "Variety", filter: true),
    data_table.column("hectares", "Hectares"),
    data_table.column("crates", "Crates"),
    data_table.column("week", "Planting", searchable: false),
    data_table.column("status", "Status", options: statuses),
  ]

  if not list.may_add {
    columns.insert(1, data_table.column("farm", "Farm", filter: true))
  }

  if list.blocks.any(it => it.may_change) {
    columns.push(data_table.actions_column("Actions", width: 220))
  }

  columns
}

pub view BlockTable(list: BlockList, outlook: Outlook) {
  live by_id = Map.of(list.blocks, it => (it.saved.id, it))
  live rows = list.blocks.map(it => row_of(it, list.this_week))
  live columns = columns_for(list)
  live table = data_table.table(@rows, row => row.id, @columns, default_sort: "week")
  live lines = @table.page.filter_map(row => @by_id.get(row.id).map(it => line_of(it)))

  <DataTable table={@table} label="Blocks">
    view cell(row, field) {
      listed = @by_id.get(row.id) else return
      match field {
        "name" => <b>{row.name}</b>
        "crates" => "{locale.number(row.crates)}"
        "week" => <Planting listed={listed}/>
        "status" => <span class="badge {row.status.tone}">{row.status.label}</span>
        "actions" => if listed.may_change {
          <BlockActions
            saved={listed.saved}
            this_week={list.this_week}
            crates_to_come={harvest_of(listed).crates_from(list.this_week)}
          />
        }
        else => "{@table.cell_text(row, field)}"
      }
    }
  </DataTable>
  <Timeline lines={@lines} outlook={outlook}/>
}

fn line_of(listed: ListedBlock) -> Line {
  SavedBlock { id, block } = listed.saved
  label: Text = if listed.may_change { block.name } else { "{block.name} · {listed.farm}" }
  Line { id, label, block, harvest: harvest_of(listed) }
}

view Planting(listed: ListedBlock) {
  live block = listed.saved.block

  <div class="planting">
    {words.dated_week(@block.week)}
    if not @block.is_planted {
      <small class="muted">
        if @block.earliest == @block.latest {
          "No other week allowed"
        } else {
          "{words.week_range(@block.earliest, @block.latest)} allowed"
        }
      </small>
    }
  </div>
}
