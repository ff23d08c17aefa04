// The list of the nights that are kept.
import fields
import locale
import storage
import extra/data_table { column }
import widgets/dialog
import ./records
import ./screens
import ./shelf

// `at` is its place in the list of nights.
data Row { at: Int, storm: Text, number: Text, date: Text, dry: Text }
Row is fields.Fields

pub view PastNights(on.close) {
  var nights = records.past_nights()
  live _other_tabs =
    storage.watch(records.night_prefix, on.outside_change: @nights = records.past_nights())
  live rows = List.filled_by(@nights.size, at => Row {
    at,
    storm: @nights[at].diary.weather.title,
    number: "{@nights[at].diary.number}",
    date: locale.moment_date(@nights[at].played_at),
    dry: "{@nights[at].percent}%",
  })

  live columns = [
    column("storm", "Storm", sortable: false),
    column("number", "Number", sortable: false, numeric: true),
    column("date", "Date", sortable: false),
    column("dry", "Dry", sortable: false, numeric: true),
  ]
  live table = data_table.table(@rows, row => "{row.at}", @columns)

  <dialog.Dialog class="past" aria-label="Past nights" on.close={on.close()}>
    <h2 tabindex="-1" autofocus>"Past nights"</h2>
    <p>
      "The latest ten that you played to morning, and each storm’s driest. Choose one to open it."
    </p>
    <data_table.Table table={@table} label="Past nights" empty="There are none yet." cards={false}>
      view cell(row, field) {
        if field == "storm" {
          <button
            class="link row-link"
            aria-label="Open {row.storm}, number {row.number}, {row.date}, {row.dry} dry"
            on.click={screens.open_past(@nights[row.at].diary)}
          >
            {row.storm}
          </button>
          if shelf.is_driest(@nights, row.at) { " " <small class="driest">"Driest"</small> }
        } else {
          "{@table.cell_text(row, field)}"
        }
      }
    </data_table.Table>
    <footer><button class="primary" on.click={on.close()}>"Close"</button></footer>
  </dialog.Dialog>
}
