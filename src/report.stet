// A statement as a table, for people to read.
import time { Date }
import unicode
import ./position { Position }
import ./vesting { Statement }

table Column  | title: Str {
  granted     | "Granted"
  vested      | "Vested"
  unvested    | "Unvested"
  exercisable | "Exercisable"
  exercised   | "Exercised"
  expired     | "Expired"
  forfeited   | "Forfeited"
}

fn Column.shares(self, position: Position) -> Int {
  match self {
    :granted => position.granted
    :vested => position.vested()
    :unvested => position.unvested
    :exercisable => position.exercisable
    :exercised => position.exercised
    :expired => position.expired
    :forfeited => position.forfeited
  }
}

pub fn as_table(statement: Statement) -> Text {
  var rows: List<List<Text>> = [row("Grant", "Employee", "Next change", column => column.title)]
  for standing in statement.standings {
    next_change = date_or_never(standing.next_change)
    rows.push(row(standing.grant, standing.employee, next_change, column => {
      "{column.shares(standing.position)}"
    }))
  }

  // Each grant fits in an Int, but all of them together may not.
  rows.push(row("Total", "", date_or_never(statement.next_change), column => {
    "{statement.standings.sum(standing => i128(column.shares(standing.position)))}"
  }))

  var alignments: List<unicode.Align> = [:left, :left]
  alignments.grow_by(Column.all.size, :right)
  "As of {statement.as_of}\n{unicode.format_table(rows, alignments)}"
}

fn row(grant: Str, employee: Str, next_change: Str, cell: fn(Column) -> Text) -> List<Text> {
  var cells: List<Text> = [grant, employee]
  for column in Column.all { cells.push(cell(column)) }
  cells.push(next_change)
  cells
}

fn date_or_never(date: Date?) -> Text {
  if date is some(known) { "{known}" } else { "never" }
}
