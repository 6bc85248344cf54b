// Every stint as it was entered, to search, correct or remove.
import fields
import icons { Icon }
import extra/data_table { DataTable }
import widgets/toasts
import ../dates { Month }
import ../scene { Entry }
import ./archive
import ./correcting
import ./correction { Correction }
import ./editing

// The dates are here as months, so that they sort by time and not by spelling.
data Row { id: Int, player: Text, band: Text, instrument: Text, from: Month, to: Month? }
pub Row is fields.Fields

live entries = Map.of(archive.kept.entries, entry => (entry.id, entry))

live rows = archive.kept.entries.map(entry => Row {
  id: entry.id,
  player: entry.stint.player,
  band: entry.stint.band,
  instrument: entry.stint.instrument.label,
  from: entry.stint.from.first_month(),
  to: entry.stint.to?.last_month(),
})

live columns = [
  data_table.column("player", "Player"),
  data_table.column("band", "Band", filter: true),
  data_table.column("instrument", "Instrument"),
  data_table.column("from", "Joined", searchable: false),
  data_table.column("to", "Left", searchable: false),
  data_table.actions_column("Changes", width: 96),
]

// The toast adds the stint again, where Undo would take back whatever had been done since.
action remove(entry: Entry) {
  overlap if running

  if not editing.remove(entry) { return }
  era = editing.era
  news = "Removed {entry.stint.player} from {entry.stint.band}."

  // The toast goes if it loses the race.
  is_pressed = await race(
    () => toasts.show_with_button(news, "Put back"),
    () => {
      await until editing.era != era
      false
    },
  )

  if is_pressed { editing.put_back(entry.stint, era) }
}

pub view Ledger() {
  live table = data_table.table(@rows, row => "{row.id}", @columns, default_sort: "from,band")

  <section id="ledger" class="stack">
    <h2>"The ledger"</h2>
    <DataTable table={@table} label="Stints">
      view cell(row, field) {
        if @entries.get(row.id) is some(entry) {
          match field {
            "from" => "{entry.stint.from.label()}"
            "to" => "{entry.stint.to?.label() else "still playing"}"
            "actions" => <Buttons entry={entry}/>
            else => "{@table.cell_text(row, field)}"
          }
        }
      }
    </DataTable>
    if correcting.opened is some(stint) { <Correction former={stint}/> }
  </section>
}

view Buttons(entry: Entry) {
  subject = "{entry.stint.player} in {entry.stint.band} from {entry.stint.from.label()}"

  <span class="changes">
    <button
      class="ghost icon small"
      aria-label="Correct {subject}"
      data-tip="Correct"
      on.click={correcting.open(entry.stint)}
    >
      <Icon name={icons.pencil}/>
    </button>

    // The next row slides under the pointer, so the second half of a double click is ignored.
    <button
      class="ghost icon small"
      aria-label="Remove {subject}"
      data-tip="Remove"
      on.click={if event.click_count < 2 { remove(entry) }}
    >
      <Icon name={icons.trash_2}/>
    </button>
  </span>
}
