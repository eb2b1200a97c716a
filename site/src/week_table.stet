// The plan's figures as a table, and as a spreadsheet to download.
import browser
import csv
import fields
import icons { Icon }
import locale
import time
import extra/data_table
import ../../share/outlook { Outlook }
import ../../share/weeks
import ./words

data Row { week: Int, monday: time.Date, crop: Int, capacity: Size?, unpicked: Int, spare: Int }

Row is fields.Fields

// If there's a `preview`, the table shows that. The download is always of the plan as it's saved.
pub view WeekTable(outlook: Outlook, preview: Outlook?) {
  live rows = (preview else outlook).harvest_weeks().map(load => Row {
    week: load.week,
    monday: weeks.monday(load.week),
    crop: load.crop(),
    capacity: load.capacity,
    unpicked: load.unpicked(),
    spare: load.spare(),
  })

  live columns = [
    data_table.column("monday", "Week"),
    data_table.column("crop", "Crop"),
    data_table.column("capacity", "Capacity"),
    data_table.column("unpicked", "Unpicked"),
    data_table.column("spare", "Spare"),
  ]
  live table =
    data_table.table(@rows, row => "{row.week}", @columns, default_sort: "monday", is_paged: false)

  <data_table.Table
    table={@table}
    label="Crates in each week"
    class="weeks"
    cards={false}
    style.max-height="32rem"
  >
    view cell(row, field) {
      match field {
        "monday" => {
          {words.week_ahead(row.week, outlook.this_week)}
          <span class="wide-only">" · {locale.date(row.monday)}"</span>
        }
        "crop" => "{locale.number(row.crop)}"
        "capacity" => "{words.capacity(row.capacity)}"
        "unpicked" if row.unpicked > 0 => <b class="lost">{locale.number(row.unpicked)}</b>
        "spare" if row.spare > 0 => "{locale.number(row.spare)}"
        else => <span class="muted">"0"</span>
      }
    }
  </data_table.Table>
  <div class="row">
    <button class="end" on.click={Files.download(File([spreadsheet(outlook)], "harvest-plan.csv"))}>
      <Icon name={icons.download}/>
      "Download the plan"
    </button>
  </div>
}

fn spreadsheet(outlook: Outlook) -> Text {
  var sheet = csv.Writer.for_people(',')
  headings: List<Text> = ["Week", "Monday", "Crop", "Capacity", "Unpicked"]
  sheet.write_row(headings + outlook.farms.map(farm => farm.name))
  for load in outlook.harvest_weeks() {
    totals: List<Text> = [
      words.week(load.week),
      "{weeks.monday(load.week)}",
      "{load.crop()}",
      load.capacity.map(crates => "{crates}") else "",
      "{load.unpicked()}",
    ]

    sheet.write_row(totals + load.by_farm.map(crates => "{crates}"))
  }

  "\u{feff}{sheet.take_text()}"  // Without this mark, Excel garbles accents.
}
