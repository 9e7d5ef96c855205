// The fields that adding a pattern and changing one have in common.
import editing { Draft }
import text_search
import widgets/combobox
import ../../share/counting { Count }
import ../../share/cycle { Beat, Beats }
import ../../share/cycles
import ../../share/details { Notes, Palo, PatternName, Teacher, Tempo, usual_tempo }
import ../../share/entry { Entry }
import ./beat_pad { BeatPad, counted, marked }
import ./dial { Dial }
import ./entry_row { EntryRow, Reference }
import ./layout { Field }
import ./player { PlayButton }

const most_suggestions = 8

// `others` is the rest of the book. Any other attributes go to the card that has the pad.
pub view ClapFields(
  edit beats: Draft<Beats>,
  edit first_number: Draft<Int>,
  tempo: Tempo?,
  others: [Entry],
  ...div,
) {
  live marks = marked(@beats)
  live count = counted(@beats, @first_number)
  var current: Int? = none

  <div class="card stage" ...>
    <Dial beats={@marks} count={@count} current={@current}/>
    <div class="stack">
      <BeatPad beats={edit @beats} first_number={edit @first_number} current={@current}>
        <PlayButton voices={[@marks]} tempo={tempo else usual_tempo} current={edit @current}/>
      </BeatPad>
    </div>
  </div>
  <AlreadyInTheBook beats={@marks} count={@count} others={others}/>
}

// The children go under the teacher.
pub view OtherFields(
  edit name: Draft<PatternName>,
  edit teacher: Draft<Teacher>,
  edit palo: Draft<Palo>,
  edit tempo: Draft<Tempo>,
  edit notes: Draft<Notes>,
  others: [Entry],
  children: view(),
) {
  <div class="card fields">
    <Field label="Name" value={edit @name} placeholder="What you call it"/>
    <TeacherField teacher={edit @teacher} others={others}>children()</TeacherField>
    <label>
      "Palo"
      <select value={edit @palo}>
        for choice in Palo.all key choice {
          <option value={choice}>{choice.label}</option>
        }
      </select>
    </label>
    <Field label="Beats a minute" inputmode="numeric" value={edit @tempo}/>
    <div class="whole-row">
      <label>
        "Notes"
        <textarea
          value={edit @notes}
          placeholder="Where it's used, or how you count it aloud"
        ></textarea>
      </label>
    </div>
  </div>
}

view AlreadyInTheBook(beats: [Beat], count: Count, others: [Entry]) {
  live found = cycles.matching_entries(others, beats)
  live reference = Reference { entry_id: none, name: "your count", beats, count }

  if not @found.is_empty() {
    <div class="card entries known">
      <p role="status">
        <strong>"This cycle is already in the book."</strong>
        " Yours is welcome beside it, in your own count."
      </p>
      for entry in @found { <EntryRow entry={entry} reference={@reference}/> }
    </div>
  }
}

// This suggests the teachers who are credited already, so that each keeps one spelling. A Combobox
// would hang its list over the children, so this hangs it from them and the field together.
view TeacherField(edit teacher: Draft<Teacher>, others: [Entry], children: view()) {
  live typed = Text(@teacher.text())
  live list =
    combobox.choices(teachers_like(@typed, others), on.pick: editing.enter(edit @teacher, value))

  // The children may appear as she types, below the window's edge or behind a phone's bar.
  task keep_in_sight {
    run while @list.is_open
    restart on @typed

    await next_draw()
    Window.scroll_into_view("teacher-group")
  }

  <div id="teacher-group" class="stack teacher">
    <div>
      <label for="teacher">"Who taught you?"</label>
      <input
        id="teacher"
        type="text"
        role="combobox"
        autocomplete="off"
        aria-autocomplete="list"
        aria-expanded={@list.is_showing}
        aria-controls={@list.id}
        aria-activedescendant={@list.active_id}
        value={@typed}
        form-part={edit @teacher}
        on.input={
          editing.enter(edit @teacher, value)
          @list.start_over()
        }
        on.click={@list.open()}
        on.keydown={_ = @list.press(event)}
        on.blur={@list.close()}
      />
      <combobox.Listbox list={@list} anchor={:element("#teacher-group")}>
        view row(name) { {name} }
      </combobox.Listbox>
    </div>
    children()
  </div>
}

fn teachers_like(typed: Str, entries: [Entry]) -> List<Text> {
  var teachers = List<Text>()
  for entry in entries {
    teacher = entry.details.teacher
    if text_search.contains(teacher, typed) and not teachers.has(teacher) { teachers.push(teacher) }
    if teachers.size == most_suggestions { break }
  }

  teachers
}
