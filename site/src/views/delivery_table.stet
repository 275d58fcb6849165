// A table with a row for each delivery. Pointing at a row picks out its route on the map.
import fields { Fields }
import extra/data_table
import ./map

// Each row's id has to be its delivery's.
pub view DeliveryTable<T: Fields + Owned + Copy>(
  table: data_table.table<T>,
  label: Str,
  empty: Str,
  cell: view(T, Text),
) {
  <data_table.Table table={table} label={label} empty={empty}>
    view row(index, row) {
      <data_table.TableRow
        table={table}
        index={index}
        row={row}
        cell={cell}
        on.pointerenter={map.spotlight(row.id.to_int())}
        on.pointerleave={map.spotlight(none)}
      />
    }
  </data_table.Table>
  if table.page_count > 1 { <data_table.Footer table={table}/> }
}
