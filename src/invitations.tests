// What becomes of an invitation when its sender is disabled or demoted.
import server/scenarios { TestClient, anonymous, checkpoint, wait }
import ./account { mailed_code, signed_in }
import ./main { play }
import ./people { invited }
import ./reset
import ./roles { Role }

// Returns the code in the invitation's link.
pub fn send_invitation(sender: TestClient, name: Str, role: Role) -> Text {
  since = checkpoint()
  sender.send(Server.people.invite(name, "{name}@example.com", role))
  mailed_code(name, since)
}

// Returns whether the link let them in.
pub fn follow_link(code: Str) -> Bool {
  anonymous().send(Server.reset.set_password(code, "a-password")) catch e {
    expect e.code == "bad-link"
    return false
  }

  true
}

// Returns the code that "Forgot your password?" mails them, if it does.
pub fn ask_for_link(name: Str) -> Text? {
  wait(11m)  // Nobody is mailed twice in ten minutes.
  since = checkpoint()
  anonymous().send(Server.reset.send_link("{name}@example.com"))
  wait(30s)
  if since.outgoing_calls("MAIL").is_empty() { none } else { mailed_code(name, since) }
}

test "an admin who is disabled can't come back by an invitation to herself" with scenarios {
  play(() => {
    (eva, eva_id) = invited("eva", :admin)
    code = send_invitation(eva, "eva2", :admin)
    signed_in("admin").send(Server.people.set_disabled(eva_id, true))
    expect not follow_link(code)
  })
}
