// The open fragment's points as numbers, to enter and to correct.
import fields
import icons { Icon }
import extra/data_table
import ../rules/fragment { Coordinate, Fragment, Spot }
import ../rules/typed_points { read_points }
import ../state/desk
import ../state/double_click
import ../state/lens

pub view Points(fragment: Fragment) {
  <section class="points" aria-label="Points">
    <Entering/>
    <PointTable fragment={fragment}/>
  </section>
}

view Entering() {
  var typed = ""
  var problem: Text? = none

  fn add() {
    spots = read_points(@typed) catch mistake {
      @problem = "{mistake}"
      return
    }

    if desk.change_current(fragment => fragment.add_points(spots)) {
      @typed = ""
      lens.unpin()
    }
  }

  <form on.submit={add()}>
    <label>
      "Type or paste points"
      <textarea
        aria-label="Type or paste points"
        placeholder="-12.5, 3.2"
        value={edit @typed}
        on.input={@problem = none}
        on.keydown.enter.prevent={add()}
      ></textarea>
      <small>"Give x and y in mm, a point to a line, in any order along the rim."</small>
    </label>
    if @problem is some(problem) { <p class="danger" role="alert">{problem}</p> }
    <button disabled={@typed.is_blank()}>"Add points"</button>
  </form>
}

type Miss = Decimal(2)

data Row { number: Size, x: Coordinate, y: Coordinate, miss: Miss? }
Row is fields.Fields

fn rows_of(fragment: Fragment) -> List<Row> {
  arc = fragment.arc()
  List.filled_by(fragment.spots.size, at => {
    spot = fragment.spots[at]
    miss = if arc is some(fitted) {
      Miss.from_float(fitted.offset(spot.point()), :half_even)
    } else {
      none
    }

    Row { number: at + 1, x: spot.x, y: spot.y, miss }
  })
}

fn correct(row: Row, to: Spot) {
  desk.change_current(fragment => fragment.move(:point(row.number - 1), to.point()))
  lens.bring_into_view(to.point())
}

view PointTable(fragment: Fragment) {
  live columns = [
    data_table.column("number", "No.", sortable: false, width: 48),
    data_table.column("x", "x", sortable: false, width: 80),
    data_table.column("y", "y", sortable: false, width: 80),
    data_table.column("miss", "Off arc", sortable: false, width: 70),
    data_table.actions_column("Remove", width: 48),
  ]
  live table = data_table.table(rows_of(fragment), row => "{row.number}", @columns, is_paged: false)

  <div class="listing">
    <data_table.Table
      table={@table}
      label="Coordinates"
      empty="There are no points yet."
      cards={false}
      style.max-height="24rem"
    >
      view cell(row, field) {
        match field {
          "x" => <input
            aria-label="x of point {row.number}"
            value={row.x}
            on.change={correct(row, Spot { x: value, y: row.y })}
          />
          "y" => <input
            aria-label="y of point {row.number}"
            value={row.y}
            on.change={correct(row, Spot { x: row.x, y: value })}
          />
          "actions" => <RemoveButton number={row.number}/>
          else => "{@table.cell_text(row, field)}"
        }
      }
    </data_table.Table>
  </div>
}

// The next row moves up under the pointer, and a double click mustn't remove that one too.
view RemoveButton(number: Size) {
  <button
    class="ghost icon small"
    aria-label="Remove point {number}"
    on.click={
      if double_click.is_first_click(event) {
        desk.change_current(it => it.remove_point(number - 1))
      }
    }
  >
    <Icon name={icons.x}/>
  </button>
}
