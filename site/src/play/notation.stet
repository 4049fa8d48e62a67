// The rows so far, written out as a knitter would write them.
import fields
import ../fit/pattern { Planned }
import ../rules/row { Move, Row }
import ./knitter { Knitter }

pub data WrittenRow { number: Int, increases: Int, decreases: Int, stitches: Int, directions: Text }
pub WrittenRow is fields.Fields

pub fn written_rows(knitter: Knitter) -> List<WrittenRow> {
  claim result.size == knitter.knitting.rows.size
  claim every index, written in result { written.stitches == knitter.pattern.row(index).size }

  // The figures that a reader sees add up.
  claim every index, written in result {
    before = if index == 0 { 0 } else { result[index - 1].stitches }
    written.stitches == before + written.increases - written.decreases
  }

  List.filled_by(knitter.knitting.rows.size, index => {
    row = knitter.knitting.rows[index]
    WrittenRow {
      number: index + 1,
      increases: row.increases(),
      decreases: row.decreases(),
      stitches: row.stitches.size,
      directions: directions_for(row, knitter.pattern.row(index)),
    }
  })
}

pub fn arithmetic(row: Row) -> Text {
  "{row.below.size} + {row.increases()} − {row.decreases()} = {row.stitches.size.with_noun("stitch", "stitches")}"
}

// Sleeves are knitted all at once, but written one after another.
fn directions_for(row: Row, planned: [Planned]) -> Text {
  if row.below.is_empty() { return "cast on {row.stitches.size}" }
  var sleeves = Map<Int, List<Move>>()
  for index, stitch in row.stitches {
    sleeves.get_or_insert(planned[index].sleeve, []).push(stitch.move)
  }

  var parts = sleeves.keys().sorted().map(sleeve => abbreviate(sleeves[sleeve]))
  finished = row.below.count(fate => fate == :finished_off)
  if finished > 0 { parts.push("bind off {finished}") }
  parts.join(" · ")
}

fn abbreviate(moves: [Move]) -> Text {
  var words = List<Text>(), run = 0
  for move in moves {
    run = if move is :knit(_) { run + 1 } else { 0 }
    if run > 1 { _ = words.pop() }
    words.push(match move {
      :knit(_) => "k{run}"
      :increase => "m1"
      :merge(_, _) => "k2tog"
    })
  }

  words.join(", ")
}
