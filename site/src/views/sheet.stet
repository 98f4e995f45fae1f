// A table of the whole day.
import extra/data_table { Query }
import ./power_badge { PowerBadge }
import ../state
import ../words/sheets { Cell, Row }

pub view Sheet(title: Str, row_label: Str, rows: List<Row>, cells: List<List<Cell>>) {
  live columns = [data_table.column("name", row_label, sortable: false)] + state.plan.sets().map(
    set => data_table.column("{set}", state.bands[set].name, cell_class: "wrap", has_data: false)
  )
  live table = data_table.table(rows, row => row.name, @columns, Query { page_size: 100 })

  <section class="sheet">
    <hgroup>
      <h2>{title}</h2>
      <p class="legend">
        <b>"Since the set before"</b>
        <span class="stays">"Stayed"</span>
        <span class="moves">"Moved"</span>
        <span class="goes-in">"Went in"</span>
      </p>
    </hgroup>
    <data_table.Table table={@table} label={title} cards={false} class="pin-first">
      view cell(row, field) {
        if field.to_int() is some(set) {
          <SheetCell cell={cells[row.position][set]}/>
        } else {
          <b>"{row.name} "</b>
          if row.has_power { <PowerBadge/> }
        }
      }
    </data_table.Table>
  </section>
}

view SheetCell(cell: Cell) {
  <div class="entry {cell.tone}">
    <span>{cell.title}</span>
    if not cell.detail.is_empty() { <small>" {cell.detail}"</small> }
    if cell.now is some(now) { <em>" {now}"</em> }
  </div>
}
