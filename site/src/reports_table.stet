// The looks that have been reported at one bridge.
import locale
import extra/data_table { column }
import ../../src/looks { Report }
import ./animals { StatusLabel }

pub view ReportsTable(reports: List<Report>) {
  live columns = [
    column("day", "Day"),
    column("found.birds", "Birds", filter: true),
    column("found.bats", "Bats", filter: true),
    column("note", "Note", sortable: false, cell_class: "wrap"),
    column("reporter", "Reported by"),
  ]
  live table = data_table.table(reports, report => report.id, @columns, default_sort: "-day")

  <data_table.DataTable table={@table} label="Reports" empty="Nobody has reported a look here yet.">
    view cell(report, field) {
      match field {
        "day" => "{locale.date(report.day)}"
        "found.birds" => <StatusLabel status={report.found.birds}/>
        "found.bats" => <StatusLabel status={report.found.bats}/>
        else => "{@table.cell_text(report, field)}"
      }
    }
  </data_table.DataTable>
}
