// Data that earlier versions saved.
import calls { Seen }
import tasks
import test_tabs { css }
import server/scenarios { checkpoint, wait }
import ./helpers/accounts {
  account_badges, ask_for_link, change_account, disabled_invitations, follow_link, id_of,
  mailed_code, my_name, reserved, send_invitation, signed_in, taken, try_name,
}
import ./helpers/proposing { close_proposal, drafted, standings, yes_to_taking_back }
import ./helpers/results { crop_and_unpicked, offers, take_offer, unpicked }
import ./main { play_on }
import ./people
import ./proposals

// A sample is the folder that a version saved in, and is named for what came after that version.
fn play_on_sample(sample: [(Str, [u8])], scene: fn()) {
  paths = sample.map(it => "data/{it.0}")
  files = List.filled_by(sample.size, i => (paths[i][..], sample[i].1))
  play_on(files, () => {
    // Every scene draws the same idempotency keys, so the saved ones have to expire first.
    wait(3 * 24h)
    scene()
  })
}

// ## From before disabling and leaving were two steps, and before a name could be refused

// That version wrote this in a scene, which began as `two_farms` does. Then Ana was disabled, Bea
// renamed herself "ana", Cruz joined as "Cruz (you)", and Dora was invited as "admin".
const before_leaving = embed "../test/before_leaving/"

test "an account that was already disabled starts as out of the plan" with scenarios, test_tabs {
  play_on_sample(before_leaving, () => {
    (planner, second_ana) = (signed_in("admin"), signed_in("bea"))
    expect crop_and_unpicked(planner) == (600, 0)
    tab = planner.open_tab("/people")
    expect account_badges(tab, "ana") == ["disabled", "out of the plan", "grower"]
    change_account(tab, "ana", "Enable")
    expect account_badges(tab, "ana") == ["grower"] and crop_and_unpicked(planner) == (2_400, 400)
    expect second_ana.open_tab("/").texts(css(".legend li"))[..2] == ["ana (you)", "ana"]

    take_offer(second_ana, offers(second_ana)[0])
    expect crop_and_unpicked(signed_in("ana")) == (2_400, 200)
    expect try_name(second_ana, "bea") is none
    expect try_name(second_ana, "ana") == taken
  })
}

test "an account keeps a name that would now be refused" with scenarios {
  play_on_sample(before_leaving, () => {
    (planner, second_ana, cruz) = (signed_in("admin"), signed_in("bea"), signed_in("cruz"))
    expect planner.send(Server.people.list()).map(it => it.name)
      == ["Admin", "ana", "ana", "Cruz (you)", "admin"]
    for name in ["ana", "Ana"] { expect try_name(second_ana, name) is none }
    for name in ["Cruz (you)", "CRUZ (you)"] { expect try_name(cruz, name) is none }
    expect try_name(cruz, "ana (you)") == reserved

    since = checkpoint()
    planner.send(Server.people.invite("admin", "dora@example.com", :grower))
    expect follow_link(mailed_code("dora", since))
    expect my_name(signed_in("dora")) == "admin"
  })
}

// ## From before a part could be taken back

// That version wrote this in a scene in which Ana accepted her part of `proposed`.
const before_taking_back = embed "../test/before_taking_back/"

test "a part that was already accepted is taken back just once, from two devices at once"
    with scenarios {
  play_on_sample(before_taking_back, () => {
    (planner, devices) = (signed_in("admin"), [signed_in("ana"), signed_in("ana")])
    expect standings(planner) == [:accepted, :waiting] and unpicked(planner) == 700
    requests = devices.map(it => it.new_call(yes_to_taking_back(it)))
    statuses = simulate(only: [], () => tasks.map(requests, it => it.send().status()))
    expect statuses.sorted() == [200, 400]
    expect standings(planner) == [:taken_back, :waiting] and unpicked(planner) == 1_300
  })
}

test "a proposal that was sent before they were counted is replaced just once" with scenarios {
  play_on_sample(before_taking_back, () => {
    planner = signed_in("admin")
    (history, draft) = (planner.send(Server.proposals.history()), drafted(planner))
    yes = Server.proposals.send(draft.asked, Seen.of(draft.terms), history.sent)
    expect history.is_open and planner.send(yes) succeeds
    close_proposal(planner)
    expect planner.send(yes) fails e and e.message.contains("Another proposal")
  })
}

// ## From before an invitation's sender was recorded

// That version wrote this in a scene in which Eva, an admin, invited Gil as a grower.
const before_senders = embed "../test/before_senders/"

test "an invitation with no known sender stays as it is, until it's sent again" with scenarios {
  play_on_sample(before_senders, () => {
    (admin, is_sent_again) = (signed_in("admin"), each(false, true))
    if is_sent_again { _ = send_invitation(signed_in("eva"), "gil", :grower) }
    admin.send(Server.people.set_disabled(id_of(admin, "eva"), true))
    expect disabled_invitations(admin) == if is_sent_again { ["gil"] } else { [] }
    expect (ask_for_link("gil") is some(code) and follow_link(code)) == not is_sent_again
  })
}
