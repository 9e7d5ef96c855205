// One cycle's families and the entries that are waiting, with the director's buttons.
import calls { Seen }
import icons { Icon }
import widgets/toasts
import ../../share/cycles { Cycle, Family }
import ../../share/entry { Entry, Verdict }
import ../../src/decisions
import ./dial { Dial }
import ./entry_row { DecisionNote, EntryRow, Reference }
import ./look_again { DecisionButton }
import ./lookout { OwnDecision }
import ./reasons

// What the director chose for a waiting entry. With no family, it's kept apart from them all.
data Choice { family: Family?, reason: Text }

pub view CycleCard(cycle: Cycle, may_decide: Bool) {
  // allow(unchecked-edit): Her button has already stopped her to show any change.
  live seen = Seen.of(cycle)
  live reference = Reference.of(cycle.families[0].entries[0])

  fn decide(entry: Entry, choice: Choice) {
    name = entry.details.name
    if choice.family is some(family) {
      await send_decision(entry.id, :linked, () => {
        await Server.decisions.link(entry.id, family.id, @seen, choice.reason)
      })

      toasts.show("“{name}” is now a variant of “{name_of(family)}”.", kind: :success)
    } else {
      await send_decision(entry.id, :kept_apart, () => {
        await Server.decisions.keep_apart(entry.id, @seen, choice.reason)
      })

      toasts.show("“{name}” is kept apart.", kind: :success)
    }
  }

  fn take_back(id: Text) {
    await send_decision(id, none, () => await Server.decisions.take_back(id, @seen))
  }

  <article class="card with-dial" tabindex="-1">
    <Dial beats={@reference.beats} count={@reference.count}/>
    <div class="groups">
      for family in cycle.families {
        <div class="group" class.linked={family.entries.size > 1}>
          <h4>{heading_for(family, cycle)}</h4>
          for entry in family.entries {
            <EntryRow entry={entry} reference={@reference}>
              <Standing
                entry={entry}
                cycle={cycle}
                may_decide={may_decide}
                on.take_back={await take_back(entry.id)}
              />
            </EntryRow>
          }
        </div>
      }
      for entry in cycle.waiting {
        <div class="group waiting">
          <h4>"Waiting"</h4>
          <EntryRow entry={entry} reference={@reference}>
            if may_decide {
              <Choices entry={entry} cycle={cycle} on.choose={await decide(entry, value)}/>
            }
          </EntryRow>
        </div>
      }
    </div>
  </article>
}

fn send_decision(entry_id: Text, verdict: Verdict?, save: fn() fails calls.CallError) {
  await lookout.allowing(OwnDecision { entry_id, verdict }, save) catch refusal {
    // The server has stopped her, and says to look again.
    if refusal.code == "changed_elsewhere" { look_again.clear() }
    fail refusal
  }

  reasons.forget(entry_id)
}

// A family goes by the name of its oldest entry.
fn name_of(family: Family) -> Text { family.entries[0].details.name }

fn heading_for(family: Family, cycle: Cycle) -> Str {
  match (family.entries.size > 1, cycle.families.size > 1) {
    (true, true) => "Linked as variants, and kept apart from the rest"
    (true, false) => "Linked as variants"
    (false, true) => "Kept apart"
    (false, false) => "In the book"
  }
}

// Why a pattern is in its family, and the director's way to take that back.
view Standing(entry: Entry, cycle: Cycle, may_decide: Bool, on.take_back) {
  live decision = cycle.decision_on(entry)
  live may_take_back = may_decide and cycle.settled().size > 1

  if @decision is not none or @may_take_back {
    <div class="row">
      if @decision is some(made) { <DecisionNote decision={made}/> }
      if @may_take_back {
        <DecisionButton
          class="link reconsider"
          aria-label="Reconsider {entry.details.name}"
          on.press={await on.take_back()}
        >
          "Reconsider"
        </DecisionButton>
      }
    </div>
  }
}

// This isn't a form, so that Enter in the reason can't make the decision for her.
view Choices(entry: Entry, cycle: Cycle, on.choose: Choice) {
  live name = entry.details.name
  var reason = reasons.typed_for(entry.id)

  task keep_reason {
    restart on @reason, entry.id

    reasons.keep(entry.id, @reason)
  }

  <div class="row choices">
    <input
      aria-label="Reason for {@name}"
      placeholder="Your reason, if you'd like to give one"
      maxlength="300"
      value={edit @reason}
    />
    for family in cycle.families {
      <DecisionButton
        aria-label="Link with “{name_of(family)}”: {@name}"
        on.press={await on.choose(Choice { family, reason: @reason })}
      >
        <Icon name={icons.link_2}/>
        <span>"Link with “{name_of(family)}”"</span>
      </DecisionButton>
    }
    <DecisionButton
      aria-label="Keep apart: {@name}"
      on.press={await on.choose(Choice { family: none, reason: @reason })}
    >
      <Icon name={icons.split}/>
      "Keep apart"
    </DecisionButton>
  </div>
}
