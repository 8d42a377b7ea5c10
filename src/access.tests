import calls { Edit, Seen }
import server/access_test { Customer }
import server/scenarios { TestClient, anonymous }
import server/two_worlds
import ./account { joined, signed_in }
import ./answers { answer_for, seen_now }
import ./contacts { ContactForm }
import ./importing { headings }
import ./laboratory { Laboratory }
import ./main { play }
import ./model { march_1 }
import ./models { add_client, ferry_of }
import ./people { invited }
import ./space { add_need }
import ./workshop

// This fails if someone can use what isn't for their role, or anything once they've left. It finds
// each export by itself. The whole laboratory works in one book, so its rows are shared.
test "each route is only for the roles that it's meant for" with scenarios {
  set_time_limit(5m)
  access_test.run(play, set_up_users, [:shared("/*")])
}

// The test above lets a `:shared` route send anything. This one plays a scene twice, changing only
// a secret, and fails if any route then sends an outsider something different.
test "only an administrator can tell what a colleague's email address is" with scenarios {
  set_time_limit(5m)
  two_worlds.run(play, worlds => {
    (admin, (bo, _)) = (signed_in("admin"), invited("bo"))
    _ = worlds.secretly_either(
      owner: admin,
      outsiders: [bo, anonymous()],
      () => admin.post_call(Server.people.invite("Ann", "ann@example.com", :manager)),
      () => admin.post_call(Server.people.invite("Ann", "amy@example.com", :manager)),
    )
  })
}

test "only account managers can tell what's in a client's file" with scenarios {
  set_time_limit(5m)
  two_worlds.run(play, worlds => {
    lab = Laboratory()
    _ = add_need(lab.kees, 5)
    _ = worlds.secretly(
      owner: lab.anouk,
      outsiders: [copy lab.kees, signed_in("admin"), anonymous()],
      () => {
        entered = ContactForm { person: "Mrs Visser" }
        _ = lab.anouk.send(Server.contacts.update(lab.maas, Edit.of(ContactForm {}, entered)))
        lab.anouk.post_call(Server.contacts.add_note(lab.maas, "They plan a new ship.", march_1))
      },
    )
  })
}

// What a role may use comes after `except`, so that a route that's added later is tested too.
const for_everyone = """
  /_calls/account/* /_calls/reset/* /_calls/session /_calls/sign_out
  /_calls/clients/list /_calls/clients/one /_calls/call_list/current /_calls/contacts/file
  /_calls/models/list /_calls/models/one /_calls/models/owned_by /_calls/space/overview
  /_calls/history/of_model
  """

const for_managers = "/_calls/clients/* /_calls/answers/* /_calls/contacts/*"

const for_chiefs =
  "/_calls/clients/* /_calls/models/* /_calls/space/* /_calls/workshop/* /_calls/importing/*"

const for_admins = "/_calls/people/*"

fn all_but(routes: Str) -> Text { "/_calls/* except {for_everyone} {routes}" }

// This is called twice, on one server.
fn set_up_users(name: Str) -> Customer {
  (manager, signed_out, admin) = (joined(name), joined("old-{name}"), signed_in("admin"))
  expect signed_out.post("/_calls/sign_out", "").status() == 204
  ((chief, _), (leaver, leaver_id)) = (invited("chief-{name}", :chief), invited("left-{name}"))
  do_each_job(name, manager, chief)
  Customer {
    people: [copy manager, copy chief],
    staff: [copy admin],
    staff_only: [for_admins],
    refused: [
      (signed_out, "/_calls/account/me"),
      (manager, all_but(for_managers)),
      (chief, all_but(for_chiefs)),
      (copy admin, all_but(for_admins)),
    ],
    leavers: [(leaver, admin.new_call(Server.people.set_disabled(leaver_id, true)))],
  }
}

// The access test learns from these calls how to make each of them work.
fn do_each_job(name: Str, manager: TestClient, chief: TestClient) {
  owner_id = add_client(chief, name)
  entered = ferry_of(owner_id, number: name)
  id = chief.send(Server.models.add(entered))
  _ = chief.send(Server.models.correct(id, Edit.of(entered, entered)))
  answer_for(manager, id, :scrap)
  manager.send(Server.answers.withdraw(seen_now(manager, id)))
  answer_for(manager, id, :new_test(march_1))
  chief.send(Server.workshop.mark(seen_now(chief, id), :tested))
  answer_for(manager, id, :collect(march_1))
  chief.send(Server.workshop.mark(seen_now(chief, id), :collected))
  mistake_id = chief.send(Server.models.add(entered))
  chief.send(Server.workshop.mark(seen_now(chief, mistake_id), :struck_out))
  _ = chief.send(Server.importing.paste("{headings}{name}-2;Tug;{name};2;2020-01-02"))

  waiting = add_need(chief, 4)
  _ = chief.send(Server.space.update(waiting.id, Edit.of(waiting.form, waiting.form)))
  chief.send(Server.space.move_in(Seen.of(waiting)))
  chief.send(Server.space.remove(Seen.of(add_need(chief, 5))))
}
