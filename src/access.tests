import calls { Edit, Seen }
import test_tabs
import server/access_test { Customer }
import server/scenarios { TestClient, anonymous, wait }
import server/two_worlds
import ../share/job_titles { Role }
import ./account
import ./answers
import ./contacts { ContactForm }
import ./helpers/books { Book, small_book }
import ./helpers/samples { ferry_of, headings, march_1 }
import ./helpers/steps {
  add_client, add_need, answer_for, correct_model, enter_return, mark_as, move_work_in, seen_now,
  undo_for, withdraw_for, work_called,
}
import ./helpers/team { invited, signed_in }
import ./history
import ./importing
import ./main { play }
import ./models { ModelForm }
import ./people
import ./space
import ./undo
import ./workshop

// This fails if someone can use what isn't for their role, or anything once they've left. It finds
// each export by itself. The whole laboratory works in one book, so its rows are shared.
test "each route is only for the roles that it's meant for" with scenarios {
  set_time_limit(5m)
  access_test.run(play, set_up_users, [:shared("/*")])
}

test "someone who has left can't use colleagues' ids, or hear more on an open page"
    with scenarios, test_tabs {
  play(() => {
    (book, (leaver, leaver_id)) =
      (small_book(), invited("Bram", each(Role.manager, Role.chief, Role.admin)))
    id = book.id("M-4")
    answer_for(book.ann, id, :scrap)
    (seen, tab) = (seen_now(leaver, id), leaver.open_tab("/models/{id}"))
    expect tab.screen().contains("gave permission")

    signed_in("admin").send(Server.people.set_disabled(leaver_id, true))
    expect leaver.send(Server.models.one(id)) fails e and e.kind is :signed_out
    expect leaver.send(Server.history.of_model(id)) fails e and e.kind is :signed_out
    expect leaver.send(Server.contacts.file(book.owner_of("M-4"))) fails e and e.kind is :signed_out
    expect leaver.send(Server.answers.withdraw(seen)) fails e and e.kind is :signed_out
    expect leaver.send(Server.workshop.mark(seen, :scrapped)) fails e and e.kind is :signed_out

    answer_for(book.ann, id, :new_test(march_1))
    wait(90s)
    expect not tab.screen().contains("booked")
  })
}

test "a new role counts at once, in a session that's already open" with scenarios {
  play(() => {
    (book, (bram, bram_id)) = (small_book(), invited("Bram"))
    maas = book.owner_of("M-4")
    id = book.id("M-4")
    expect bram.send(Server.contacts.file(maas)) is not none
    signed_in("admin").send(Server.people.set_role(bram_id, :chief))
    expect bram.send(Server.contacts.file(maas)) is none
    expect answer_for(bram, id, :scrap) fails e and e.kind is :forbidden
  })
}

// The access test lets a `:shared` route send anything. This one plays a scene twice, changing only
// a secret, and fails if any route then sends an outsider something different.
test "only an administrator can tell what a colleague's email address is" with scenarios {
  set_time_limit(5m)
  two_worlds.run(play, worlds => {
    (admin, book) = (signed_in("admin"), small_book())
    _ = worlds.secretly_either(
      owner: admin,
      outsiders: [copy book.ann, copy book.kees, anonymous()],
      () => admin.post_call(Server.people.invite("Cas", "cas@example.com", :manager)),
      () => admin.post_call(Server.people.invite("Cas", "cor@example.com", :manager)),
    )

    send_hard_writes(book, [copy book.ann, copy book.kees, anonymous()])
  })
}

test "only account managers can tell what's in a client's file" with scenarios {
  set_time_limit(5m)
  two_worlds.run(play, worlds => {
    book = small_book()
    maas = book.owner_of("M-4")
    add_need(book.kees, "Dredger", 5)
    _ = worlds.secretly(
      owner: book.ann,
      outsiders: [copy book.kees, signed_in("admin"), anonymous()],
      () => {
        entered = ContactForm { person: "Mrs Visser" }
        _ = book.ann.send(Server.contacts.update(maas, Edit.of(ContactForm {}, entered)))
        book.ann.post_call(Server.contacts.add_note(maas, "They plan a new ship.", march_1))
      },
    )

    send_hard_writes(book, [copy book.kees, signed_in("admin"), anonymous()])
  })
}

// two_worlds can't make up arguments for these five, so each outsider sends them in the scene. All
// are about Maas Ferries, and each works for one role.
fn send_hard_writes(book: Book, outsiders: [TestClient]) {
  (id, row) = (book.id("M-4"), "M-9;Barge;Maas Ferries;2;2020-01-02")
  saved = book.form("M-4")
  change = Edit.of(saved, ModelForm { ..saved, rack: "C" })
  tug = book.form("M-3")
  book.send_off("M-3", :collected)
  collection = Seen.of(book.kees.send(Server.models.last_collected(tug.number)))
  for outsider in outsiders {
    answer_for(book.ann, id, :collect(march_1))
    answer_for(book.ann, id, :scrap)
    role = some(outsider.send(Server.account.me()).role) catch _ { none }
    undoing = outsider.post_call(Server.undo.apply(seen_now(book.ann, id)))
    withdrawing = outsider.post_call(Server.answers.withdraw(seen_now(book.ann, id)))
    correcting = outsider.post_call(Server.models.correct(id, change))
    pasting = outsider.post_call(Server.importing.paste("{headings}{row}"))
    returning = outsider.post_call(Server.models.bring_back(tug, collection))
    expect (undoing.status() == 200) == (role == :manager)
    expect (withdrawing.status() == 200) == (role == :manager)
    expect (correcting.status() == 200) == (role == :chief)
    expect (pasting.status() == 200) == (role == :chief)
    expect (returning.status() == 200) == (role == :chief)
  }
}

// What a role may use comes after `except`, so that a route that's added later is tested too.
const for_everyone = """
  /_calls/account/* /_calls/reset/* /_calls/session /_calls/sign_out
  /_calls/clients/list /_calls/clients/one /_calls/call_list/current /_calls/contacts/file
  /_calls/models/list /_calls/models/one /_calls/models/owned_by /_calls/space/overview
  /_calls/history/of_model
  """

const for_managers = "/_calls/clients/* /_calls/answers/* /_calls/contacts/* /_calls/undo/*"

const for_chiefs =
  "/_calls/clients/* /_calls/models/* /_calls/space/* /_calls/workshop/* /_calls/importing/*"

const for_admins = "/_calls/people/*"

// Someone who has left may only do what a visitor may.
const for_nobody: Text = """
  /_calls/* except /_calls/account/join /_calls/account/sign_in /_calls/reset/* /_calls/session
  /_calls/sign_out
  """

// Their browser still has its cookie.
fn disabled(admin: TestClient, name: Str, role: Role) -> TestClient {
  (client, id) = invited(name, role)
  admin.send(Server.people.set_disabled(id, true))
  client
}

fn all_but(routes: Str) -> Text { "/_calls/* except {for_everyone} {routes}" }

// This is called twice, on one server.
fn set_up_users(name: Str) -> Customer {
  (manager, signed_out, admin) = (invited(name).0, invited("old-{name}").0, signed_in("admin"))
  expect signed_out.post("/_calls/sign_out", "").status() == 204
  (chief, _) = invited("chief-{name}", :chief)

  // These go under `refused`, since `leavers` aren't tried on a route that's `:shared`.
  former = Role.all.map(role => (disabled(admin, "was-{role.name}-{name}", role), for_nobody))
  do_each_job(name, manager, chief)
  Customer {
    people: [copy manager, copy chief],
    staff: [copy admin],
    staff_only: [for_admins],
    refused: [
      (signed_out, for_nobody),
      (manager, all_but(for_managers)),
      (chief, all_but(for_chiefs)),
      (copy admin, all_but(for_admins)),
    ] + former,
  }
}

// The access test learns from these calls how to make each of them work.
fn do_each_job(name: Str, manager: TestClient, chief: TestClient) {
  owner_id = add_client(chief, name)
  entered = ferry_of(owner_id, number: name)
  id = chief.send(Server.models.add(entered))
  correct_model(chief, id, _ => {})
  answer_for(manager, id, :scrap)
  withdraw_for(manager, id)
  answer_for(manager, id, :scrap)
  _ = manager.send(Server.undo.preview(seen_now(manager, id)))
  undo_for(manager, id)
  answer_for(manager, id, :new_test(march_1))
  mark_as(chief, id, :tested)
  answer_for(manager, id, :collect(march_1))
  mark_as(chief, id, :collected)
  _ = chief.send(Server.models.is_return(entered))
  mistake_id = enter_return(chief, entered)
  mark_as(chief, mistake_id, :struck_out)
  _ = chief.send(Server.importing.paste("{headings}{name}-2;Tug;{name};2;2020-01-02"))

  add_need(chief, "Dredger", 4)
  waiting = work_called(chief, "Dredger")
  _ = chief.send(Server.space.update(waiting.id, Edit.of(waiting.form, waiting.form)))
  _ = chief.send(Server.space.warning(waiting.id))
  move_work_in(chief, "Dredger")
  add_need(chief, "Tug", 5)
  chief.send(Server.space.remove(Seen.of(work_called(chief, "Tug"))))
}
