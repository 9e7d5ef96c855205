// Getting people into the book. Each one's address is her name at example.com.
import test_tabs { BrowserTab }
import server/scenarios {
  Checkpoint, TestClient, anonymous, as_user, becomes_true, checkpoint, last_as_reply,
}
import ../../share/roles { Role }
import ../account
import ../people
import ../reset

// Returns someone who has accepted the admin's invitation, and has signed in.
pub fn joined(name: Str, role: Role = :member) -> TestClient {
  expect accepts(invite(signed_in("admin"), name, role))
  signed_in(name)
}

// The settings in `play` add an admin, who is `signed_in("admin")`.
pub fn signed_in(name: Str) -> TestClient {
  signing_in = Server.account.sign_in(address_of(name), "a-password")
  as_user(name).with_login(anonymous().post_call(signing_in))
}

pub fn sign_in_by_form(tab: BrowserTab, name: Str, password: Str) {
  tab.type("Email", address_of(name))
  tab.type("Password", password)
  tab.click("Sign in")
}

// Leaves her invited, and returns the code in the link that's mailed.
pub fn invite(sender: TestClient, name: Str, role: Role = :member) -> Text {
  since = checkpoint()
  sender.send(Server.people.invite(name, address_of(name), role))
  mailed_code(name, since)
}

// Chooses a password by the link, and returns whether that worked.
pub fn accepts(code: Str) -> Bool {
  anonymous().send(Server.reset.set_password(code, "a-password")) catch refusal {
    expect refusal.code == "bad-link"
    return false
  }

  true
}

// Returns the code in the newest mail to her, which starts with a link that ends in it.
pub fn mailed_code(name: Str, since: Checkpoint) -> Text {
  to_her: Text = "MAIL {address_of(name)}"
  expect becomes_true(20s, () => not since.outgoing_calls(to_her).is_empty())
  line = copy last_as_reply(since.outgoing_calls(to_her)).body.lines()[0]
  Text(line.cut('#').1 else panic("that isn't a link"))
}

pub fn id_of(staff: TestClient, name: Str) -> Text {
  everyone = staff.send(Server.people.list())
  copy (everyone.first_where(it => it.email == address_of(name)) else panic("not listed")).id
}

// The names that People lists as invited.
pub fn still_invited(staff: TestClient) -> List<Text> {
  staff.send(Server.people.list()).filter(it => it.is_invited).map(it => it.name)
}

fn address_of(name: Str) -> Text { "{name.lower_ascii()}@example.com" }
