// A statement as a table, for people to read.
import time { Date }
import unicode
import ./history { Standing }
import ./layout
import ./position { Position }
import ../vesting { Statement }

table Column  | title: Str {
  granted     | "Granted"
  vested      | "Vested"
  unvested    | "Unvested"
  exercisable | "Exercisable"
  exercised   | "Exercised"
  expired     | "Expired"
  forfeited   | "Forfeited"
}

fn Column.shares(self, position: Position) -> Int {
  match self {
    :granted => position.granted
    :vested => position.vested()
    :unvested => position.unvested
    :exercisable => position.exercisable
    :exercised => position.exercised
    :expired => position.expired
    :forfeited => position.forfeited
  }
}

pub fn as_table(statement: Statement) -> Text {
  claim before layout.lined_up(rows, _) {
    rows.size == statement.standings.size + 2
      and shows(rows[rows.size - 1], statement.standings, statement.next_change)
      and every at, standing in statement.standings {
        shows(rows[at + 1], [standing], standing.next_change) and rows[at + 1][0] == standing.grant
      }
  }

  var rows: List<List<Text>> = [row("Grant", "Employee", "Next change", column => column.title)]
  for standing in statement.standings { rows.push(grant_row(standing)) }
  rows.push(total_row(statement))

  var alignments: List<unicode.Align> = [:left, :left]
  alignments.grow_by(Column.all.size, :right)
  "As of {statement.as_of}\n{layout.lined_up(rows, alignments)}"
}

fn grant_row(standing: Standing) -> List<Text> {
  claim result.size == 10 and result[0] == standing.grant and result[1] == standing.employee
  claim shows(result, [standing], standing.next_change)

  row(standing.grant, standing.employee, date_or_never(standing.next_change), column => {
    "{column.shares(standing.position)}"
  })
}

fn total_row(statement: Statement) -> List<Text> {
  claim shows(result, statement.standings, statement.next_change)

  // Each grant fits in an Int, but all of them together may not.
  row("Total", "", date_or_never(statement.next_change), column => {
    "{statement.standings.sum(standing => i128(column.shares(standing.position)))}"
  })
}

// Says whether the cells after a row's names give these standings' totals, and then this date.
spec fn shows(cells: [Text], standings: [Standing], next_change: Date?) -> Bool {
  cells.size == 10
    and cells[2] == signed_decimal(standings.sum(each => each.position.granted))
    and cells[3] == signed_decimal(standings.sum(each => each.position.vested()))
    and cells[4] == signed_decimal(standings.sum(each => each.position.unvested))
    and cells[5] == signed_decimal(standings.sum(each => each.position.exercisable))
    and cells[6] == signed_decimal(standings.sum(each => each.position.exercised))
    and cells[7] == signed_decimal(standings.sum(each => each.position.expired))
    and cells[8] == signed_decimal(standings.sum(each => each.position.forfeited))
    and if next_change is some(date) {
      cells[9] == time.date_text(date)
    } else {
      cells[9] == "never"
    }
}

fn row(grant: Str, employee: Str, next_change: Str, cell: fn(Column) -> Text) -> List<Text> {
  var cells: List<Text> = [grant, employee]
  for column in Column.all { cells.push(cell(column)) }
  cells.push(next_change)
  cells
}

fn date_or_never(date: Date?) -> Text {
  if date is some(known) { "{known}" } else { "never" }
}
