// What scenes do with accounts and invitations. Each person's address is their name at example.com.
//
// `Server.FILE.NAME(…)` makes the call that the page would. A client's `send` sends it and returns
// the result, or fails as it would on the page. `post_call` returns the whole reply.
import calls { Edit, Seen }
import test_tabs { BrowserTab, css }
import server/scenarios {
  Checkpoint, TestClient, anonymous, as_user, becomes_true, checkpoint, last_as_reply, wait,
}
import ../account { UserName }
import ../people
import ../reset
import ../roles { Role }

// The settings in `play` add an admin, who is `signed_in("admin")`.
pub fn signed_in(name: Str) -> TestClient {
  signing_in = Server.account.sign_in("{name}@example.com", "a-password")
  as_user(name).with_login(anonymous().post_call(signing_in))
}

// Returns someone who has accepted the admin's invitation, and their account's id.
pub fn invited(name: Str, role: Role = :grower) -> (TestClient, Text) {
  admin = signed_in("admin")
  expect follow_link(send_invitation(admin, name, role))
  (signed_in(name), id_of(admin, name))
}

// The same for a grower whose id isn't needed.
pub fn joined(name: Str) -> TestClient { invited(name).0 }

pub fn id_of(staff: TestClient, name: Str) -> Text {
  everyone = staff.send(Server.people.list())
  copy (everyone.first_where(it => it.email == "{name}@example.com") else panic("not listed")).id
}

// ## Invitations

// Returns the code in the invitation's link.
pub fn send_invitation(sender: TestClient, name: Str, role: Role) -> Text {
  since = checkpoint()
  sender.send(Server.people.invite(name, "{name}@example.com", role))
  mailed_code(name, since)
}

// Returns whether the link let them in.
pub fn follow_link(code: Str) -> Bool {
  anonymous().send(Server.reset.set_password(code, "a-password")) catch e {
    expect e.code == "bad-link"
    return false
  }

  true
}

// Returns the code that "Forgot your password?" mails them, if it does.
pub fn ask_for_link(name: Str) -> Text? {
  wait(11m)  // Nobody is mailed twice in ten minutes.
  since = checkpoint()
  anonymous().send(Server.reset.send_link("{name}@example.com"))
  wait(30s)
  if since.outgoing_calls("MAIL").is_empty() { none } else { mailed_code(name, since) }
}

// Returns the code in the newest mail to them, which starts with a link that ends in it.
pub fn mailed_code(name: Str, since: Checkpoint) -> Text {
  to_them: Text = "MAIL {name.lower_ascii()}@example.com"
  expect becomes_true(20s, () => not since.outgoing_calls(to_them).is_empty())
  line = copy last_as_reply(since.outgoing_calls(to_them)).body.lines()[0]
  Text(line.cut('#').1 else panic("that's no link"))
}

pub fn disabled_invitations(staff: TestClient) -> List<Text> {
  staff.send(Server.people.list()).filter(it => it.is_invited and it.is_disabled).map(it => it.name)
}

// ## Names

pub const taken = "Another account already has that name."
pub const reserved = "A name can't end in “(you)”."

pub fn my_name(client: TestClient) -> UserName { client.send(Server.account.my_name()) }

// Returns the refusal, or none if they now have that name.
pub fn try_name(client: TestClient, name: UserName) -> Text? {
  before = my_name(client)
  _ = client.send(Server.account.rename(Edit.of(before, name))) catch e {
    expect e.kind is :invalid and my_name(client) == before
    return copy e.message
  }

  expect my_name(client) == name
  none
}

// ## Leaving

// Takes a disabled account's farm out of the plan, as a yes to the question does.
pub fn take_farm_out(staff: TestClient, id: Str) {
  staff.send(Server.people.take_out(Seen.of(staff.send(Server.people.departure(id)))))
}

pub fn disable_and_take_out(staff: TestClient, name: Str) {
  id = id_of(staff, name)
  staff.send(Server.people.set_disabled(id, true))
  take_farm_out(staff, id)
}

// ## Through the page

pub fn sign_in_by_form(tab: BrowserTab, name: Str, password: Str) {
  tab.type("Email", "{name}@example.com")
  tab.type("Password", password)
  tab.click("Sign in")
}

// What People says of this account.
pub fn account_badges(tab: BrowserTab, name: Str) -> List<Text> {
  tab.texts(css(".list li:has([aria-label='Change {name}@example.com']) .badge"))
}

// Chooses an item from this account's menu under People.
pub fn change_account(tab: BrowserTab, name: Str, item: Str) {
  tab.click("Change {name}@example.com")
  tab.click(item)
}
