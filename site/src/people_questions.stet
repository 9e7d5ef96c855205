// What People asks before it changes someone's account.
import ../../share/roles { Role }
import ../../src/people { Person }

pub type Act = disable | delete | make(Role)

pub data Question { title: Text, detail: Text, accept: Text, is_destructive: Bool }

// It gives her address too, since two people may have the same name.
pub fn about(person: Person, act: Act) -> Question {
  (name, email) = (person.name, person.email)
  warning = if person.role == :member { "" } else { " This can end her invitations for good." }
  match act {
    :disable => Question {
      title: "Disable {name}?",
      detail: if person.is_invited {
        "The link that was sent to {email} will stop working.{warning}"
      } else {
        "{email} will be signed out, and can't sign in until she's enabled again. Her patterns stay.{warning}"
      },
      accept: "Disable her",
      is_destructive: true,
    }
    :delete => Question {
      title: "Delete the invitation for {name}?",
      detail: "The link that was sent to {email} will stop working, and she'll leave this list.",
      accept: "Delete the invitation",
      is_destructive: true,
    }
    :make(role) => {
      is_demotion = role.is_below(person.role)
      Question {
        title: "Make {name} {with_article(role)}?",
        detail: "{email} will go from {person.role.name} to {role.name}, and {powers(role)}.{if is_demotion { warning } else { "" }}",
        accept: "Make her {with_article(role)}",
        is_destructive: is_demotion,
      }
    }
  }
}

table with_article(role: Role) -> Str {
  :member   => "a member"
  :director => "a director"
  :admin    => "an admin"
}

table powers(role: Role) -> Str {
  :member   => "won't be able to decide on matches or invite anyone"
  :director => "will be able to decide on matches and invite or disable members, but not give out roles"
  :admin    => "will be able to give out roles, and to demote or disable you"
}
