// Runs generated steps on the server and on a plain list of people that follows NOTES.md, and
// compares them after each. The list shares no code with the server.
import server/scenarios { TestClient, kill, start }
import ../../share/roles { Role }
import ../helpers/accounts { accepts, id_of, invite, signed_in }
import ../main { play }
import ../people

with scenarios

type Mailbox = ann | bo | cy | x | y | z

// The first number picks who does it, and the last whom it's done to, among those that it could be.
type Step =
  | invite(u8, Mailbox, Role)
  | set_role(u8, Role, u8)
  | disable_or_enable(u8, u8)
  | delete(u8, u8)
  | accept(u8)
  | restart

type Steps = List<Step> where it.size <= 20

// She has a sender until she has accepted, and a code while a link of hers works.
data Row { name: Text, role: Role, sender: Text?, code: Text?, is_disabled: Bool = false }

table could_send(sender: Role, is_disabled: Bool, role: Role) -> Bool {
  :admin    | false | _       => true
  :director | false | :member => true
  _         | _     | _       => false
}

fn Row.could_send(self, role: Role) -> Bool {
  @sender is none and could_send(@role, @is_disabled, role)
}

fn Row.manages(self, other: Row) -> Bool { @name != other.name and @could_send(other.role) }

type Model {
  rows: List<Row> = [Row { name: "admin", role: :admin, sender: none, code: none }],
  ended_codes: List<Text> = [],
}

fn Model.pick(self, number: u8, fits: fn(Row) -> Bool) -> Int? {
  positions = List.filled_by(@rows.size, i => i).filter(i => fits(@rows[i]))
  if positions.is_empty() { none } else { positions[number % positions.size] }
}

// Picks someone who could invite this role. An admin is always left.
fn Model.staff(self, number: u8, role: Role) -> (Row, TestClient) {
  row = @rows[@pick(number, it => it.could_send(role)) else never]
  (row, signed_in(row.name))
}

fn Model.end_link(edit self, at: Int) {
  if @rows[at].code.take() is some(code) { @ended_codes.push(code) }
}

fn Model.end(edit self, at: Int) {
  @end_link(at)
  @rows.remove(at)
}

fn Model.take_step(edit self, step: Step) {
  match step {
    :invite(by, mailbox, role) => {
      (staff, client) = @staff(by, role)
      name: Text = mailbox.name
      if @rows.find_where(row => row.name == name) is some(at) {
        if @rows[at].sender is none or @rows[at].is_disabled or not staff.manages(@rows[at]) {
          return
        }

        @end(at)
      }

      @rows.push(Row { name, role, sender: staff.name, code: invite(client, name, role) })
    }
    :set_role(by, role, whom) => {
      (staff, client) = @staff(by, :admin)
      at = @pick(whom, row => staff.manages(row) and row.role != role) else return
      client.send(Server.people.set_role(id_of(client, @rows[at].name), role))
      @rows[at].role = role
      if @rows[at].sender is not none { @rows[at].sender = staff.name }
    }
    :disable_or_enable(by, whom) => {
      (staff, client) = @staff(by, :member)
      at = @pick(whom, row => staff.manages(row)) else return
      @rows[at].is_disabled = not @rows[at].is_disabled
      @end_link(at)
      client.send(Server.people.set_disabled(id_of(client, @rows[at].name), @rows[at].is_disabled))
    }
    :delete(by, whom) => {
      (staff, client) = @staff(by, :member)
      at = @pick(whom, row => staff.manages(row) and row.sender is not none) else return
      client.send(Server.people.withdraw(id_of(client, @rows[at].name)))
      @end(at)
    }
    :accept(whom) => {
      at = @pick(whom, row => row.code is not none) else return
      expect accepts(@rows[at].code else never)
      @end_link(at)
      @rows[at].sender = none
    }
    :restart => {
      kill()
      start([])
    }
  }
}

fn Model.has_lapsed(self, row: Row) -> Bool {
  @rows.any(other => row.sender == other.name and not other.could_send(row.role))
}

// Ann is an admin who has invited one of each role, and Bo a director who has invited a member.
const opening: List<Step> = [
  :invite(0, :ann, :admin), :accept(0), :invite(0, :bo, :director), :accept(0),
  :invite(1, :x, :member), :invite(1, :y, :director), :invite(1, :z, :admin),
  :invite(2, :cy, :member),
]

test "an invitation lasts just as long as its sender could send it" (steps: Steps) {
  set_time_limit(2m)
  play(() => {
    var model = Model {}
    for step in opening + steps {
      model.take_step(step)
      while model.rows.find_where(row => model.has_lapsed(row)) is some(at) { model.end(at) }

      listed = model.staff(0, :admin).1.send(Server.people.list())
      expect Set.of(
        listed.map(it => (it.name.lower_ascii(), it.role, it.is_invited, it.is_disabled))
      ) == Set.of(model.rows.map(it => (it.name, it.role, it.sender is not none, it.is_disabled)))
    }

    for code in model.ended_codes { expect not accepts(code) }
  })
}
