// A data table unticks a row that leaves it, or that no longer matches its search. Someone else's
// save mustn't do that to a pallet, so a table that's ticked from gets its rows from here.

// Each ticked row stays as it was when it was ticked, and goes at the end if it has left `rows`.
// So draw a table's cells from `rows`, and not from these.
pub fn with_ticked<T: Owned + Copy>(rows: [T], ticked: [T], id_of: fn(T) -> Text) -> List<T> {
  var kept = Map.of(rows, row => (id_of(row), copy row))
  for row in ticked { kept[id_of(row)] = row }
  kept.values()
}

// Takes the place of the cells of a ticked row that has left the list.
pub view GoneCell(label: Str, field: Str) {
  if field == "label" { <strong>{label}</strong> }
  if field == "status" { <span class="muted">"Moved out of this list"</span> }
}
