// The rows so far, written out as a knitter would write them.
import fields
import ../fit/pattern { Planned }
import ../rules/row { Move, Row }
import ./knitter { Knitter }

pub data WrittenRow { number: Int, increases: Int, decreases: Int, stitches: Int, directions: Text }
pub WrittenRow is fields.Fields

pub fn written_rows(knitter: Knitter) -> List<WrittenRow> {
  claim result.size == knitter.knitting.rows.size
  claim every index, written in result { written.stitches == knitter.pattern.row(index).size }

  // The figures that a reader sees add up.
  claim every index, written in result {
    before = if index == 0 { 0 } else { result[index - 1].stitches }
    written.stitches == before + written.increases - written.decreases
  }

  List.filled_by(knitter.knitting.rows.size, index => {
    row = knitter.knitting.rows[index]
    WrittenRow {
      number: index + 1,
      increases: row.increases(),
      decreases: row.decreases(),
      stitches: row.stitches.size,
      directions: directions_for(row, knitter.pattern.row(index)),
    }
  })
}

pub fn arithmetic(row: Row) -> Text {
  "{row.below.size} + {row.increases()} − {row.decreases()} = {row.stitches.size.with_noun("stitch", "stitches")}"
}

// Sleeves are knitted all at once, but written one after another.
fn directions_for(row: Row, planned: [Planned]) -> Text {
  var sleeves = Map<Int, List<Worked>>()
  for index, stitch in row.stitches {
    sleeves.get_or_insert(planned[index].sleeve, [])
      .push(Worked { move: stitch.move, is_purl: planned[index].is_purl })
  }

  var parts = sleeves.keys().sorted().map(sleeve => {
    if row.below.is_empty() {
      "cast on {sleeves[sleeve].size}"
    } else {
      abbreviate(sleeves[sleeve])
    }
  })

  finished = row.below.count(fate => fate == :finished_off)
  if finished > 0 { parts.push("bind off {finished}") }
  parts.join(" · ")
}

data Worked { move: Move, is_purl: Bool }

fn abbreviate(stitches: [Worked]) -> Text {
  var words = List<Text>(), run = 0
  for index, stitch in stitches {
    if index > 0 and stitches[index - 1].is_purl != stitch.is_purl { run = 0 }
    run = if stitch.move is :knit(_) { run + 1 } else { 0 }
    if run > 1 { _ = words.pop() }
    letter = if stitch.is_purl { "p" } else { "k" }
    words.push(match stitch.move {
      :knit(_) => "{letter}{run}"
      :increase => if stitch.is_purl { "m1p" } else { "m1" }
      :merge(_, _) => "{letter}2tog"
    })
  }

  words.join(", ")
}
