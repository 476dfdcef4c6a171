// The panel's list of feathers to buy.
import browser
import fields
import icons { Icon }
import extra/data_table
import ./settings { Settings }
import ./shopping { csv_of, rows_to_buy }
import ./studio

// A data table reads its cells from a flat record.
data Line { count: Int, dye: Text, kind: Text, length: Int }
pub Line is fields.Fields

pub view ToBuy() {
  live rows = rows_to_buy(studio.shown)
  live lines = @rows.map(row => Line {
    count: row.count,
    dye: row.article.dye.label,
    kind: row.article.kind.label,
    length: row.article.length,
  })

  live columns = [
    data_table.column("count", "Count", sortable: false, numeric: true),
    data_table.column("dye", "Dye", sortable: false),
    data_table.column("kind", "Kind", sortable: false),
    data_table.column("length", "Length (cm)", sortable: false, numeric: true),
  ]
  live list = data_table.table(@lines, line => "{line.dye} {line.kind} {line.length}", @columns)

  <Settings heading="To buy" settings={[:fans]}>
    <button
      class="plain pill"
      disabled={@rows.is_empty()}
      on.click={Files.download(File([csv_of(@rows)], "plume-list.csv", type: "text/csv"))}
    >
      <Icon name={icons.download}/>"Save the list"
    </button>
  </Settings>
  if not @rows.is_empty() {
    <data_table.Table table={@list} label="Feathers to buy" cards={false} class="rows"/>
  }
  <p id="total">"Total: {@rows.sum(row => row.count).with_noun("feather", "feathers")}"</p>
}
