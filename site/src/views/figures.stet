import fields
import extra/data_table { table }

const usual_page_size = 25

// A compact table for a side panel. It has buttons for paging only when it needs them, or would
// at the usual size of page.
pub view Figures<T: fields.Fields + Owned + Copy>(
  rows: table<T>,
  label: Str,
  empty: Str = "",
  cell: view(T, Text),
) {
  <data_table.Table
    table={rows}
    label={label}
    empty={empty}
    cards={false}
    class="figures"
    cell={cell}
  />
  if rows.page_count > 1 or rows.records.size > usual_page_size {
    <data_table.Footer table={rows} label={label}/>
  }
}
