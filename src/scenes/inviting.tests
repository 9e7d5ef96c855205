// When an invitation ends, and when it doesn't.
import server/scenarios { TestClient, anonymous, checkpoint }
import ../account { mailed_code, signed_in }
import ../main { play }
import ../people { id_of, invited }
import ../reset
import ../roles { Role }

with scenarios

// Returns the code in the link that's mailed.
pub fn invite(sender: TestClient, name: Str, role: Role = :member) -> Text {
  since = checkpoint()
  sender.send(Server.people.invite(name, "{name}@example.com", role))
  mailed_code(name, since)
}

// Chooses a password by the link, and returns whether that worked.
pub fn accepts(code: Str) -> Bool {
  anonymous().send(Server.reset.set_password(code, "a-password")) catch refusal {
    expect refusal.code == "bad-link"
    return false
  }

  true
}

test "an admin who is disabled or demoted can't come back by an invitation to herself" {
  play(() => {
    ((ann, ann_id), admin) = (invited("ann", :admin), signed_in("admin"))
    code = invite(ann, "ann-again", :admin)
    admin.send(
      each(Server.people.set_disabled(ann_id, true), Server.people.set_role(ann_id, :member))
    )
    expect not accepts(code)
  })
}
