// The fields that adding a pattern and changing one have in common.
import editing { Draft }
import text_search
import widgets/combobox { Combobox }
import ../../share/counting { Count }
import ../../share/cycle { Beat }
import ../../share/cycles
import ../../share/details { Details, Palo, usual_tempo }
import ../../share/entry { Entry }
import ./beat_pad { BeatPad, counted, marked }
import ./dial { Dial }
import ./entry_row { EntryRow, Reference }
import ./layout { Field }
import ./player { PlayButton }

const most_suggestions = 8

// `others` is the rest of the book, and the children go under the teacher.
pub view PatternFields(edit draft: Draft<Details>, others: [Entry], children: view()) {
  live beats = marked(@draft.beats)
  live count = counted(@draft)
  var current: Int? = none

  <div class="card stage">
    <Dial beats={@beats} count={@count} current={@current}/>
    <div class="stack">
      <BeatPad draft={edit @draft} current={@current}>
        <PlayButton
          voices={[@beats]}
          tempo={@draft.tempo.value() else usual_tempo}
          current={edit @current}
        />
      </BeatPad>
    </div>
  </div>
  <AlreadyInTheBook beats={@beats} count={@count} others={others}/>
  <div class="card fields">
    <Field label="Name" value={edit @draft.name} placeholder="What you call it"/>
    <div class="stack teacher"><TeacherField draft={edit @draft} others={others}/> children()</div>
    <label>
      "Palo"
      <select value={edit @draft.palo}>
        for palo in Palo.all key palo {
          <option value={palo}>{palo.label}</option>
        }
      </select>
    </label>
    <Field label="Beats a minute" inputmode="numeric" value={edit @draft.tempo}/>
    <div class="whole-row">
      <label>
        "Notes"
        <textarea
          value={edit @draft.notes}
          placeholder="Where it's used, or how you count it aloud"
        ></textarea>
      </label>
    </div>
  </div>
}

view AlreadyInTheBook(beats: [Beat], count: Count, others: [Entry]) {
  live found = cycles.matching_entries(others, beats)
  live reference = Reference { entry_id: none, name: "your count", beats, count }

  if not @found.is_empty() {
    <div class="card entries known">
      <p role="status">
        <strong>"This cycle is already in the book."</strong>
        " Yours is welcome beside it, in your own count."
      </p>
      for entry in @found { <EntryRow entry={entry} reference={@reference}/> }
    </div>
  }
}

// This suggests the teachers who are credited already, so that each keeps one spelling.
view TeacherField(edit draft: Draft<Details>, others: [Entry]) {
  live typed = Text(@draft.teacher.text())

  <div>
    <label for="teacher">"Who taught you?"</label>
    <Combobox
      id="teacher"
      text={@typed}
      options={teachers_like(@typed, others)}
      no_options=""
      form-part={edit @draft.teacher}
      on.input={editing.enter(edit @draft.teacher, value)}
      on.pick={editing.enter(edit @draft.teacher, value)}
    >
      view row(teacher) { {teacher} }
    </Combobox>
  </div>
}

fn teachers_like(typed: Str, entries: [Entry]) -> List<Text> {
  var teachers = List<Text>()
  for entry in entries {
    teacher = entry.details.teacher
    if text_search.contains(teacher, typed) and not teachers.has(teacher) { teachers.push(teacher) }
    if teachers.size == most_suggestions { break }
  }

  teachers
}
