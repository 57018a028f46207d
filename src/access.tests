import calls { Edit, Seen }
import server/access_test { Customer }
import server/scenarios { anonymous }
import server/two_worlds
import ./account { joined, signed_in }
import ./crosses
import ./genetics/flags { Flag }
import ./importing
import ./main { play }
import ./people { invited }
import ./plants
import ./studbook
import ./test_calls { agreement, bred, cutting, founder, proposal_seeing, withdrawal }

// This finds each export by itself. The curators share one studbook and one plan, so it mostly
// shows that visitors, newcomers and leavers are kept out, and that curators can't act as
// geneticists.
test "each route keeps users apart" with scenarios {
  set_time_limit(5m)
  access_test.run(play, set_up_users, [
    :shared("/_calls/account/join"),
    :shared("/_calls/reset/*"),
    :shared("/_calls/plants/list"),
    :shared("/_calls/lineage/of_plant"),
    :shared("/_calls/board/list"),
    :shared("/_calls/plan/*"),
    :shared("/_calls/plants/one"),
    :shared("/_calls/matchmaking/*"),
    :shared("/_calls/unused/list"),
    :shared("/_calls/seasons/history"),
    :shared("/_calls/seasons/settings"),
    // One of a proposal's two plants may be anyone's.
    :shared_input("POST /_calls/crosses/propose", "seed"),
    :shared_input("POST /_calls/crosses/propose", "pollen"),
  ])
}

// The test above lets a `:shared` route send anything. This one plays a scene twice, changing only
// a secret, and fails if any route then sends an outsider something different.
test "only a geneticist can tell what a member's email address is" with scenarios {
  set_time_limit(5m)
  two_worlds.run(play, worlds => {
    (admin, (bo, _)) = (signed_in("admin"), invited("bo"))
    _ = worlds.secretly_either(
      owner: admin,
      outsiders: [bo, anonymous()],
      () => admin.post_call(Server.people.invite("Ann", "ann@example.com", :curator)),
      () => admin.post_call(Server.people.invite("Ann", "amy@example.com", :curator)),
    )

    _ = bo.post_call(
      Server.importing.add_sheet("name,seed parent,pollen parent,curator\nR,,,ann@example.com")
    )
  })
}

// A route that's added later has to refuse a newcomer too, unless it's listed here.
const closed_to_newcomers =
  "/* except /_calls/account/* /_calls/reset/* /_calls/session /_calls/sign_out"

// This is called for each of two users, on one server. If the test can't make an export work, it
// prints a line to add here, and a release waits for that.
fn set_up_users(name: Str) -> Customer {
  (signed_out, newcomer, admin) = (joined("old-{name}"), joined("new-{name}"), signed_in("admin"))
  expect signed_out.post("/_calls/sign_out", "").status() == 204
  ((curator, curator_id), (leaver, leaver_id)) =
    (invited(name), invited("left-{name}", :geneticist))
  _ = admin.send(Server.importing.add_sheet("name,seed parent,pollen parent\n{name}-imported,,"))
  wild = admin.send(Server.studbook.add(founder("{name}-wild", curator_id)))
  selfed = admin.send(Server.studbook.add(bred("{name}-selfed", wild, wild, leaver_id)))
  _ = curator.send(Server.plants.set_limit(wild, Edit.of(0, 9)))
  _ = leaver.send(Server.plants.set_limit(selfed, Edit.of(0, 9)))
  flag = Flag { relation: :parent, ancestors: [wild] }
  curator.send(withdrawal(leaver.send(proposal_seeing(flag, selfed, wild))))
  terms = leaver.send(proposal_seeing(flag, wild, selfed))
  curator.send(agreement(terms))
  curator.send(Server.crosses.set_pollinated(terms.id, false))
  spare = admin.send(Server.studbook.add(founder("{name}-spare", curator_id)))
  curator.send(Server.plants.mark_dead(spare, Seen.of(0)))
  _ = admin.send(Server.studbook.add(cutting("{name}-cutting", wild, curator_id)))
  Customer {
    people: [curator],
    staff: [copy admin],
    staff_only: [
      "/_calls/people/*", "/_calls/studbook/*", "/_calls/importing/*", "/_calls/wild_sites/*",
      "/_calls/seasons/change_settings", "/_calls/seasons/start_next",
    ],
    refused: [(signed_out, "/_calls/account/me"), (newcomer, closed_to_newcomers)],
    leavers: [(leaver, admin.new_call(Server.people.set_disabled(leaver_id, true)))],
  }
}
