import fields
import extra/data_table { table }

// A compact table for a side panel. It has buttons for paging only when it needs them.
pub view Figures<T: fields.Fields + Owned + Copy>(
  rows: table<T>,
  label: Str,
  empty: Str = "",
  cell: view(T, Text),
) {
  <data_table.Table
    table={rows}
    label={label}
    empty={empty}
    cards={false}
    class="figures"
    cell={cell}
  />
  if rows.page_count > 1 { <data_table.Footer table={rows} label={label}/> }
}
