import calls { Seen }
import server/access_test { Customer }
import server/scenarios { anonymous }
import server/two_worlds
import ../share/features { ground_and_shade, views }
import ../share/figures { sample }
import ./account { signed_in }
import ./answers { acceptance, concern }
import ./cast { Cast, both_proposed }
import ./decks { added_deck, change_features, removal }
import ./instruments { entered, new_figures, withdrawal }
import ./main { play }
import ./people { engineer, id_of, invited }
import ./proposals { moves_to, place, proposal }
import ./roles { Role }
import ./messages
import ./overview

// This fails if a user can see or change what's another's, or use what's only for staff. It finds
// each export by itself. What the app is meant to share is listed here.
test "each route keeps users apart" with scenarios {
  set_time_limit(5m)
  access_test.run(play, set_up_users, [
    :shared("/_calls/account/join"),
    :shared("/_calls/reset/*"),
    :shared("/_calls/overview/get"),
    :shared("/_calls/overview/of_disabled_customers"),  // It's empty for them, as tested below.
    :shared("/_calls/history/recent"),
    :shared("/_calls/sheets/of_deck"),  // It has no neighbor's reason, as tested below.
  ])
}

// The test above lets a `:shared` route send anything. This one plays a scene twice, changing only
// a secret, and fails if any route then sends an outsider something different.
test "only staff can tell what a member's email address is" with scenarios {
  set_time_limit(5m)
  two_worlds.run(play, worlds => {
    (admin, bo) = (signed_in("admin"), invited("bo"))
    _ = worlds.secretly_either(
      owner: admin,
      outsiders: [bo, anonymous()],
      () => admin.post_call(Server.people.invite("Ann", "ann@example.com", :customer)),
      () => admin.post_call(Server.people.invite("Ann", "amy@example.com", :customer)),
    )

    expect bo.send(proposal(bo, [])) fails e and e.kind is :forbidden
  })
}

test "a neighbor can't tell why a customer has a concern, or whether they got a reply"
    with scenarios {
  set_time_limit(5m)
  two_worlds.run(play, worlds => {
    Cast { eve, ann, bo, side, camera, mirror, drill, .. } = both_proposed()
    rattling = concern(ann, camera, "Their mirror rattles.")
    doubting = concern(ann, camera, "We doubt their figures.")
    _ = worlds.secretly_either(
      owner: ann,
      outsiders: [bo, anonymous()],
      () => ann.post_call(rattling),
      () => {
        ann.send(doubting)
        eve.post_call(Server.messages.send(camera, "So do we."))
      },
    )

    _ = bo.send(new_figures(bo, mirror, sample()))
    bo.send(acceptance(bo, mirror))
    bo.send(concern(bo, mirror, "Why?"))
    bo.send(withdrawal(bo, drill))
    expect bo.send(proposal(bo, moves_to(side, [camera]))) fails e and e.kind is :forbidden
  })
}

// Signing in does tell someone who has that customer's password.
test "a neighbor can't tell that a customer is disabled" with scenarios {
  set_time_limit(5m)
  two_worlds.run(play, except: ["POST /_calls/account/sign_in"], worlds => {
    Cast { eve, bo, .. } = both_proposed()
    ann_id = id_of("ann")
    _ = worlds.secretly(
      owner: eve,
      outsiders: [bo, anonymous()],
      () => eve.post_call(Server.people.set_disabled(ann_id, true)),
    )

    top = Seen.of(bo.send(Server.overview.get()).decks[0])
    expect bo.send(Server.decks.remove(top)) fails e and e.kind is :forbidden
  })
}

// What an engineer may use comes after `except`, so a route that's added later has to refuse them.
const only_for_admins = """
  /_calls/people/* except /_calls/people/list /_calls/people/invite /_calls/people/withdraw
  /_calls/people/set_disabled
  """

// This is called for each of two users, on one server. If the test can't make an export work, it
// prints a line to add here, and a release waits for that.
fn set_up_users(name: Str) -> Customer {
  (user, signed_out, admin) = (invited(name), invited("old-{name}"), signed_in("admin"))
  expect signed_out.post("/_calls/sign_out", "").status() == 204
  (clerk, leaver) = (engineer("clerk-{name}"), engineer("left-{name}"))
  _ = invited("hired-{name}")
  (leaver_id, hired_id) = (id_of("left-{name}"), id_of("hired-{name}"))
  for role in [Role.admin, Role.engineer] { admin.send(Server.people.set_role(hired_id, role)) }
  drill = entered(user, "{name} drill")
  _ = user.send(new_figures(user, drill, sample(mass: 5)))
  user.send(withdrawal(user, entered(user, "{name} spare")))
  (camera, deck) = (entered(user, "{name} camera"), added_deck(leaver, "{name} deck", 30))
  for has in [views, ground_and_shade] { _ = leaver.send(change_features(leaver, deck, has)) }
  spare = added_deck(leaver, "{name} spare deck", 30)
  leaver.send(removal(leaver, spare))
  user.send(Server.messages.send(drill, "{name} has a question"))

  // The first of each of these puts itself out of date, but the second can be sent again.
  for _ in 0..2 {
    place(leaver, deck, [drill, camera])
    user.send(concern(user, camera, "{name} is worried"))
    user.send(acceptance(user, drill))
  }

  Customer {
    people: [user],
    staff: [copy admin, copy clerk],  // They may see every user's data.
    staff_only: ["/_calls/people/*", "/_calls/decks/*", "/_calls/proposals/*"],
    refused: [(signed_out, "/_calls/account/my_name"), (clerk, only_for_admins)],
    leavers: [(leaver, admin.new_call(Server.people.set_disabled(leaver_id, true)))],
  }
}
