// A dialog with the written pattern.
import extra/data_table
import widgets/dialog
import ../play/notation { WrittenRow }
import ./echoes

pub view PatternSheet(rows: List<WrittenRow>, on.close) {
  live columns = [
    data_table.column("number", "Row", numeric: true),
    data_table.column("increases", "Increases", numeric: true),
    data_table.column("decreases", "Decreases", numeric: true),
    data_table.column("stitches", "Stitches", numeric: true),
    data_table.column("directions", "Directions", sortable: false, cell_class: "directions"),
  ]
  live table = data_table.table(rows, row => "{row.number}", @columns)

  <dialog.Dialog
    class="pattern"
    aria-label="The pattern so far"
    on.pointerup={echoes.expect_after(event)}
    on.close={on.close()}
  >
    <header class="row">
      <h2>"The pattern so far"</h2>
      <button class="end" on.click={on.close()}>"Close"</button>
    </header>
    <p class="muted">
      "k3 is three plain stitches, m1 adds one, and k2tog merges two. "
      "p3, m1p and p2tog are the same in purl. Dots separate the sleeves."
    </p>
    <data_table.Table table={@table} label="Rows" empty="Nothing has been knitted yet."/>
    <data_table.Footer table={@table}/>
  </dialog.Dialog>
}
