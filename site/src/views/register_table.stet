// Every fragment's results, to sort, search and download.
import icons { Icon }
import locale
import extra/data_table { DataTable, FilterOption }
import ../rules/census { Census }
import ../rules/names { name_key }
import ../rules/register
import ../rules/tally { tallies }
import ../state/desk
import ../state/downloads
import ../state/screen

pub view RegisterTable() {
  live columns = [
    data_table.column("label", "Label"),
    data_table.column("ware_key", "Ware", options: ware_options(desk.census), also_shows: ["ware"]),
    data_table.column("finding", "Finding", filter: true),
    data_table.column("low", "Narrowest (mm)"),
    data_table.column("high", "Widest (mm)"),
    data_table.column("recorded", "Recorded (mm)"),
    data_table.column("length", "Length (mm)"),
    data_table.column("share", "Share (%)"),
    data_table.column("vessel", "Vessel"),
    data_table.column("marks", "Marks"),
  ]
  live table = data_table.table(register.rows(desk.census), row => "{row.id}", @columns)

  <section class="register">
    <header>
      <h2>"Register of fragments"</h2>
      <button on.click={downloads.save_register()}>
        <Icon name={icons.download}/>"Download as CSV"
      </button>
    </header>
    <DataTable table={@table} label="Fragments" empty="The tray is empty.">
      view cell(row, field) {
        if field == "label" {
          <button class="link" on.click={screen.open_fragment(row.id)}>{row.label}</button>
        } else if field == "ware_key" {
          {row.ware}
        } else if field == "marks" and row.marks != "" {
          <Marks id={row.id}/>
        } else {
          "{@table.cell_text(row, field)}"
        }
      }
    </DataTable>
  </section>
}

fn ware_options(census: Census) -> List<FilterOption> {
  var options =
    tallies(census).map(ware => FilterOption { value: name_key(ware.name), label: ware.name })
  locale.sort_by(edit options, option => option.label)
  options
}

// Each mark is kept on one line with its semicolon, so a line can only break at the space after it.
view Marks(id: Int) {
  live marks = register.marks_of(desk.census, id)

  <span class="marks">
    for at, mark in @marks key at {
      <span>"{mark}{if at + 1 < @marks.size { ";" } else { "" }}"</span>" "
    }
  </span>
}
