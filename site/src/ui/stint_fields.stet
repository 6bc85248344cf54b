// The fields of a stint, for adding one and for correcting one.
import text_search
import widgets/combobox
import ../stints { Instrument, Mistake, Typed }
import ./archive

const most_suggestions = 8

// Each field's id is `form`, a hyphen, and the `field` of the mistakes that can be made in it.
pub view StintFields(form: Literal, edit typed: Typed, mistake: Mistake?) {
  <label class="name-field">
    "Player"
    <NameField
      id="{form}-player"
      name={edit @typed.player}
      known={archive.players}
      is_wrong={mistake?.field == "player"}
    />
  </label>
  <label class="name-field">
    "Band"
    <NameField
      id="{form}-band"
      name={edit @typed.band}
      known={archive.bands}
      is_wrong={mistake?.field == "band"}
    />
  </label>
  <label>
    "Instrument"
    <select value={edit @typed.instrument}>
      for instrument in Instrument.all {
        <option value={instrument.name}>{instrument.label}</option>
      }
    </select>
  </label>
  <label>
    "Joined"
    <input
      id="{form}-from"
      value={edit @typed.from}
      placeholder="Jun 1984"
      autocomplete="off"
      aria-invalid={mistake?.field == "from"}
    />
  </label>
  <label>
    "Left"
    <input
      id="{form}-to"
      value={edit @typed.to}
      placeholder="Still playing"
      autocomplete="off"
      aria-invalid={mistake?.field == "to"}
    />
  </label>
}

// Offering the names that are already here keeps one person from being spelled two ways.
view NameField(id: HtmlName, edit name: Text, known: [Text], is_wrong: Bool) {
  <combobox.Combobox
    id={id}
    text={@name}
    options={suggestions(@name, known)}
    no_options=""
    aria-invalid={is_wrong}
    on.input={@name = value}
    on.pick={@name = value}
  >
    view row(option) { {option} }
  </combobox.Combobox>
}

fn suggestions(typed: Str, known: [Text]) -> List<Text> {
  var found = known.filter(name => name != typed and text_search.contains(name, typed))
  found.truncate(most_suggestions)
  found
}
