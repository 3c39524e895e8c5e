// Every event, in a table that follows the cursor.
import extra/data_table
import ../event_rows { EventRow, rows_of }
import ../session/cursor
import ./following { follow_row }

const columns = [
  data_table.column("line", "Line", sortable: false, width: 54, numeric: true),
  data_table.column("time", "Time", sortable: false, width: 84),
  data_table.column("meaning", "Event", sortable: false, width: 140),
  data_table.column("flags", "Flags", sortable: false, width: 52),
]

live rows = rows_of(cursor.recording)

pub view EventTable() {
  live table = data_table.table(@rows, row => "{row.position}", columns, is_paged: false)

  task follow_cursor {
    restart on cursor.player.position

    follow_row("events", "{max(cursor.player.position, 1)}")
  }

  <div class="events">
    <data_table.Search table={@table} label="Search the events"/>
    <data_table.Table id="events" class="rows" table={@table} label="Events" cards={false}>
      view cell(row, field) {
        if field == "meaning" {
          <JumpButton row={row}/>
        } else {
          <span class="muted">{@table.cell_text(row, field)}</span>
        }
      }
    </data_table.Table>
  </div>
}

view JumpButton(row: EventRow) {
  <button
    class="plain row-link"
    class.faulty={row.is_faulty}
    aria-current={if cursor.player.position == row.position { some("true") } else { none }}
    on.click={cursor.jump_to(row.position)}
  >
    {row.meaning}
  </button>
}
