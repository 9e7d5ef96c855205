// A field for choosing a pattern by typing any part of its name or its credits.
import page
import text_search
import widgets/combobox { Combobox }
import ../../share/entry { Entry }
import ./book { Filter }
import ./strip { Mark }

const most_options = 100

// `on.pick` is given the pattern's id.
pub view PatternPicker(label: Str, entries: [Entry], chosen: Entry?, on.pick: Text) {
  var id = page.uuid()
  var typed: Text? = none
  live filter = Filter { search: @typed else "", palo: none, is_only_mine: false }
  live options = entries
    .filter(entry => @filter.finds(entry))
    .sorted_by(entry => text_search.fold(entry.details.name))

  <div class="picker">
    <label for="picker-{@id}"><Mark clap={:accented}/> {label}</label>
    <Combobox
      id="picker-{@id}"
      placeholder={chosen?.details.name else "Search by name, teacher or member"}
      text={@typed else chosen?.details.name else ""}
      options={@options.first_items(most_options)}
      mode={:auto_highlight}
      on.input={@typed = value}
      on.focus={@typed = ""}
      on.blur={@typed = none}
      on.pick={
        @typed = none
        on.pick(value.id)
      }
    >
      view row(entry) {
        <span class="option">
          <strong>{entry.details.name}</strong>
          <small>"{entry.details.beats.size} beats · {entry.contributor}"</small>
        </span>
      }
    </Combobox>
    if chosen is some(entry) {
      <a class="credit" href="/patterns/{entry.id}">
        "{entry.contributor}, taught by {entry.details.teacher}"
      </a>
    }
  </div>
}
