// Runs drawn changes to accounts on the real server and on a plain list of them, and then tries
// every way in that an invitation gives.
import calls
import server/scenarios { TestClient, kill, start }
import ./helpers/accounts { ask_for_link, follow_link, id_of, invited, send_invitation, signed_in }
import ./main { play }
import ./people
import ./roles { Role }

// Eva and Fran have joined, and Gil and Hugo are only ever invited.
type Name = admin | eva | fran | gil | hugo
type Actor = Name where it is :admin | :eva | :fran
type Guest = Name where it is :gil | :hugo
type Target = Name where it is not :admin

type Step =
  | invite(by: Actor, Guest, Role)
  | set_role(by: Actor, Target, Role)
  | disable(by: Actor, Target)
  | enable(by: Actor, Target)
  | withdraw(by: Actor, Guest)
  | restart

type Steps = List<Step> where it.size <= 12

// `restorer` enabled an invitation, or raised its role, when its sender couldn't have sent it.
// `code` is from its latest mail. Once it's been disabled, it stays stopped until it's sent again.
data Account {
  role: Role,
  is_disabled: Bool = false,
  sender: Name? = none,
  restorer: Name? = none,
  code: Text = "",
  is_stopped: Bool = false,
}

data Model { accounts: Map<Name, Account> }

fn Model.could_send(self, name: Name?, role: Role) -> Bool {
  it = @accounts.get(name else return false) else return false
  not it.is_disabled and (it.role is :admin or (it.role is :planner and role is :grower))
}

fn Model.may_change(self, by: Name, name: Name) -> Bool {
  by != name and @accounts.get(name) is some(it) and @could_send(by, it.role)
}

fn Model.stop_invitations(edit self, by: Name, lowered: Name) {
  for name, it in copy @accounts {
    is_theirs =
      it.sender == lowered or (it.restorer == lowered and not @could_send(it.sender, it.role))
    if is_theirs and not @could_send(lowered, it.role) and @may_change(by, name) {
      @accounts[name] = Account { ..it, is_disabled: true, is_stopped: true }
    }
  }
}

fn Model.restore(edit self, by: Name, name: Name, changed: Account) {
  is_restored = changed.sender is not none and not @could_send(changed.sender, changed.role)
  @accounts[name] = if is_restored { Account { ..changed, restorer: by } } else { changed }
}

// ## The server

fn id_in(clients: [TestClient], name: Name) -> Text { id_of(clients[Int(Name.admin)], name.name) }

fn is_done(call: fn() fails calls.CallError) -> Bool {
  call() catch e {
    expect e.kind is :forbidden | :signed_out or e.code == "taken"
    return false
  }

  true
}

fn take_step(edit model: Model, edit clients: List<TestClient>, step: Step) {
  match step {
    :invite(by, name, role) => {
      var code = ""
      is_sent = is_done(() => { code = send_invitation(clients[Int(by)], name.name, role) })
      is_free = model.accounts.get(name)
          .map(it => not it.is_disabled and model.may_change(by, name))
        else true
      expect is_sent == (is_free and model.could_send(by, role))
      if is_sent { model.accounts[name] = Account { role, sender: by, code } }
    }
    :set_role(by, name, role) => {
      was = copy (model.accounts.get(name) else return)
      if by == name { return }
      call = Server.people.set_role(id_in(clients, name), role)
      is_set = is_done(() => clients[Int(by)].send(call))
      expect is_set == model.could_send(by, :admin)
      if not is_set { return }
      model.accounts[name] = Account { ..was, role }
      if Int(role) < Int(was.role) { model.stop_invitations(by, name) }
      if Int(role) > Int(was.role) { model.restore(by, name, Account { ..was, role }) }
    }
    :disable(by, name) | :enable(by, name) => {
      was = copy (model.accounts.get(name) else return)
      is_disabled = step is :disable(_, _)
      if is_disabled and model.may_change(by, name) { compare_question(model, clients, by, name) }
      call = Server.people.set_disabled(id_in(clients, name), is_disabled)
      is_set = is_done(() => clients[Int(by)].send(call))
      expect is_set == model.may_change(by, name)
      if not is_set { return }
      if is_disabled {
        model.accounts[name] = Account { ..was, is_disabled, is_stopped: true }
        model.stop_invitations(by, name)
      } else if was.is_disabled {
        model.restore(by, name, Account { ..was, is_disabled })
        if was.sender is none { clients[Int(name)] = signed_in(name.name) }
      }
    }
    :withdraw(by, name) => {
      if not model.accounts.has(name) { return }
      call = Server.people.withdraw(id_in(clients, name))
      is_withdrawn = is_done(() => clients[Int(by)].send(call))
      expect is_withdrawn == model.may_change(by, name)
      if is_withdrawn { _ = model.accounts.swap_remove(name) }
    }
    :restart => {
      kill()
      start([])
    }
  }
}

fn compare(model: Model, admin: TestClient) {
  everyone = admin.send(Server.people.list())
  for name in Name.all {
    listed = everyone.first_where(it => it.email == "{name.name}@example.com")
    expect listed.map(it => (it.role, it.is_disabled))
      == model.accounts.get(name).map(it => (it.role, it.is_disabled))
  }
}

// The question names just the invitations that a yes would disable.
fn compare_question(model: Model, clients: [TestClient], by: Name, name: Name) {
  var after = copy model
  if edit after.accounts.get(name) is some(it) { it.is_disabled = true }
  after.stop_invitations(by, name)
  stopped = Name.all.filter(it => it != name and after.accounts.get(it) != model.accounts.get(it))
  named = clients[Int(by)].send(Server.people.invitations_at_stake(id_in(clients, name)))
  expect named.sorted() == stopped.map(it => Text(it.name))
}

fn try_every_link(model: Model) {
  for name, it in model.accounts {
    if it.sender is none { continue }
    gets_in = follow_link(it.code) or (ask_for_link(name.name) is some(code) and follow_link(code))
    expect gets_in == not it.is_stopped

    // Whatever the steps were, nobody gets in on the word of someone who has lost the right.
    expect not gets_in
      or model.could_send(it.sender, it.role)
      or model.could_send(it.restorer, it.role)
  }
}

// Eva is an admin, and Fran a planner. Each has an invitation out.
const opening: List<Step> = [:invite(:eva, :gil, :planner), :invite(:fran, :hugo, :grower)]

fn play_and_compare(steps: [Step]) {
  play(() => {
    var clients: List<TestClient> = [
      signed_in("admin"),
      invited("eva", :admin).0,
      invited("fran", :planner).0,
    ]
    var model = Model { accounts: Map() }
    for (name, role) in [(Name.admin, Role.admin), (:eva, :admin), (:fran, :planner)] {
      model.accounts[name] = Account { role }
    }

    for step in opening + steps {
      take_step(edit model, edit clients, step)
      compare(model, clients[0])
    }

    try_every_link(model)
  })
}

test "an invitation only lets someone in while whoever is behind it could send it" (steps: Steps)
    with scenarios {
  set_time_limit(2m)
  play_and_compare(steps)
}

test "that holds of one that has been restored, whatever comes next" (steps: Steps) with scenarios {
  set_time_limit(2m)
  restoring: List<Step> = [
    :disable(:eva, :fran), :enable(:eva, :hugo), :enable(:eva, :fran),
    :set_role(:eva, :fran, :admin), :set_role(:fran, :eva, :planner), :enable(:fran, :gil),
  ]
  play_and_compare(restoring + steps)
}

test "it holds for every role of invitation, and whatever becomes of its sender" with scenarios {
  change = each(
    Step.disable(:admin, :eva),
    :set_role(:admin, :eva, :grower),
    :set_role(:admin, :eva, :planner),
    :set_role(:admin, :eva, :admin),
  )

  play_and_compare([:invite(:eva, :gil, each(Role.grower, :planner, :admin)), change])
}
