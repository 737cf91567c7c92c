// The looks that have been reported at one bridge.
import locale
import extra/data_table { column }
import ../../share/weeks { Week, week_of }
import ../../src/looks { Report }
import ./correction_dialog { CorrectionButton, CorrectionDialog }
import ./report_parts { Finding }
import ./review_dialog { ReviewButton, ReviewDialog }

pub view ReportsTable(reports: List<Report>, week: Week?) {
  live shown = reports.filter(report => week is none or week == week_of(report.day))
  live columns = [
    column("day", "Day"),
    column("found.birds", "Birds", filter: true),
    column("found.bats", "Bats", filter: true),
    column("note", "Note", sortable: false, cell_class: "wrap"),
    column("reporter", "Reported by"),
    data_table.actions_column("Correct or review", width: 190),
  ]
  live table = data_table.table(@shown, report => report.id, @columns, default_sort: "-day")
  var reviewing: Text? = none
  var correcting: Text? = none

  <data_table.DataTable
    table={@table}
    label="Reports"
    empty={
      if week is none {
        "Nobody has reported a look here yet."
      } else {
        "Nobody has looked in this week, in any year."
      }
    }
  >
    view cell(report, field) {
      match field {
        "day" => "{locale.date(report.day)}"
        "found.birds" => <Finding report={report} animal={:birds}/>
        "found.bats" => <Finding report={report} animal={:bats}/>
        "actions" => {
          <CorrectionButton report={report} on.click={@correcting = copy report.id}/>
          " "
          <ReviewButton report={report} on.click={@reviewing = copy report.id}/>
        }
        else => "{@table.cell_text(report, field)}"
      }
    }
  </data_table.DataTable>
  for report in reports if report.id == @reviewing {
    <ReviewDialog report={report} on.close={@reviewing = none}/>
  }
  for report in reports if report.id == @correcting {
    <CorrectionDialog report={report} on.close={@correcting = none}/>
  }
}
