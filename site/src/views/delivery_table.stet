// A table with a row for each delivery. The pointer or the focus on a row picks out its route on
// the map.
import fields { Fields }
import extra/data_table
import ./map

// Each row's id has to be its delivery's. A column of numbers is set to the right, heading and all,
// so a row gives its priority as text.
pub view DeliveryTable<T: Fields + Owned + Copy>(
  table: data_table.table<T>,
  label: Str,
  empty: Str,
  cell: view(T, Text),
) {
  <data_table.Table table={table} label={label} empty={empty}>
    view row(index, row) {
      <DeliveryRow table={table} index={index} row={row} cell={cell}/>
    }
  </data_table.Table>
  if table.page_count > 1 { <data_table.Footer table={table}/> }
}

view DeliveryRow<T: Fields + Owned + Copy>(
  table: data_table.table<T>,
  index: Size,
  row: data_table.Row<T>,
  cell: view(T, Text),
) {
  var is_lit = false

  <data_table.TableRow
    table={table}
    index={index}
    row={row}
    cell={cell}
    on.pointerenter={@is_lit = true}
    on.pointerleave={@is_lit = false}
    on.focusin={@is_lit = true}
    on.focusout={@is_lit = false}
  />
  if @is_lit and row.id.to_int() is some(id) { <map.Spotlight id={id}/> }
}
