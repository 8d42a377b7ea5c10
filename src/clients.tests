import test_tabs { css }
import server/backend
import server/saved_state
import server/scenarios { anonymous, kill, start, wait }
import ./account
import ./helpers/books { example_book }
import ./helpers/samples { book_with_twins }
import ./helpers/steps { answer_for, edit_client, rename, withdraw_for }
import ./helpers/team { invited, manager, signed_in }
import ./main { play }
import ./people

test "a manager adds a client, and hands it to a colleague" with scenarios, test_tabs {
  play(() => {
    _ = manager("Bram")
    tab = manager().open_tab("/clients")
    tab.click("Add a client")
    tab.type("Company", "Maas Ferries")
    tab.type("Town and country", "Rotterdam")
    tab.click("Save")
    expect tab.texts(css("h1")) == ["Maas Ferries"]
    tab.click("Edit client")
    tab.type("Account manager", "Bram")
    tab.click("Save")
    tab.click("Clients")
    expect tab.texts(css("tbody td")) == ["Maas Ferries", "Rotterdam", "Bram"]
  })
}

test "a client needs a name of its own, and a real account manager" with scenarios {
  play(() => {
    (kees, kees_id) = invited("Kees", :chief)
    _ = kees.send(Server.clients.add(ClientDetails { name: "Maas Ferries" }))
    expect kees.send(Server.clients.add(ClientDetails { name: " maas FERRIES " })) fails e
      and e.message == "There's already a client with that name."
    expect kees.send(Server.clients.add(ClientDetails {
      name: "Fjord",
      manager_id: kees_id,
    })) fails e and e.message == "That person isn't an account manager."
  })
}

test "an administrator can't add a client, and a stranger can't list them" with scenarios {
  play(() => {
    adding = Server.clients.add(ClientDetails { name: "Fjord" })
    expect signed_in("admin").send(adding) fails e and e.kind is :forbidden
    expect anonymous().send(Server.clients.list()) fails e and e.kind is :signed_out
  })
}

test "the form says so if a client's manager never joined" with scenarios, test_tabs {
  play(() => {
    (admin, anouk) = (signed_in("admin"), manager())
    admin.send(Server.people.invite("Bram", "bram@example.com", :manager))
    bram_id = copy (admin.send(Server.people.list()).last() else never).id
    id = anouk.send(Server.clients.add(ClientDetails { name: "Fjord", manager_id: bram_id }))
    admin.send(Server.people.withdraw(bram_id))
    tab = anouk.open_tab("/clients/{id}")
    tab.click("Edit client")
    expect tab.texts(css("option")) == ["Nobody yet", "Anouk", "Someone who never joined"]
  })
}

const nordkapp = ClientDetails { name: "Nordkapp Tankers" }

test "a client isn't renamed while their permission to scrap stands, even from an older form"
    with scenarios, test_tabs {
  play(() => {
    book = example_book()
    (id, user) = (book.owner_of("M-7655"), each(book.kees, book.bo))
    tab = user.open_tab("/clients/{id}")
    tab.click("Edit client")
    tab.type("Company", each("Somebody Else", "NORDKAPP Tankers"))
    answer_for(book.ann, book.id("M-7655"), :scrap)
    tab.click("Save")
    expect user.send(Server.clients.one(id)).details == nordkapp
    expect tab.is_visible(
      "M-7655 has a permission to scrap under this name. An account manager has to withdraw the permission first."
    )

    tab.type("Company", "Nordkapp Tankers")
    tab.type("Town and country", "Bergen")
    tab.click("Save")
    expect user.send(Server.clients.one(id)).details.place == "Bergen"
    expect tab.count(css(".renames li")) == 0
  })
}

test "a change is refused for a taken name, then for its manager, and only then for a permission"
    with scenarios {
  play(() => {
    book = example_book()
    (id, kees_id) = (book.owner_of("M-7655"), book.kees.send(Server.account.me()).id)
    answer_for(book.ann, book.id("M-7655"), :scrap)
    for (name, manager_id, refusal) in [
      ("Breskens Offshore", kees_id, "There's already a client with that name."),
      ("Other BV", kees_id, "That person isn't an account manager."),
      ("Other BV", book.bo_id, "M-7655 has a permission to scrap under this name."),
    ] {
      expect edit_client(book.kees, id, it => { it = ClientDetails { name, manager_id } }) fails e
        and e.message.starts_with(refusal)
    }

    page = book.kees.send(Server.clients.one(id))
    expect page.details == nordkapp and page.renames.is_empty()
  })
}

test "a client's page shows everyone each rename, newest first, after a restart too"
    with scenarios, test_tabs {
  play(() => {
    book = example_book()
    (id, tanker) = (book.owner_of("M-7655"), book.id("M-7655"))
    answer_for(book.ann, tanker, :scrap)
    withdraw_for(book.ann, tanker)
    rename(book.kees, id, "Nordkapp Shipping")
    wait(2h)
    rename(book.bo, id, "Nordkapp Tankers")
    kill()
    start([])
    for user in [copy book.kees, copy book.ann, signed_in("admin")] {
      tab = user.open_tab("/clients/{id}")
      expect tab.texts(css(".renames p")) == [
        "Renamed from Nordkapp Shipping to Nordkapp Tankers.",
        "Renamed from Nordkapp Tankers to Nordkapp Shipping.",
      ]
      expect tab.texts(css(".renames small"))
        == ["Bo, 1 Mar 2027, 11:00", "Kees, 1 Mar 2027, 09:00"]
    }

    expect book.ann.open_tab("/clients/{book.owner_of("M-7412")}").count(css(".renames li")) == 0
  })
}

test "an older book's twin clients can each be edited, but take no other matching name" {
  var db = book_with_twins(), tx = saved_state.fake_tx("ann", Moment.epoch())
  (ann, id) = (backend.fake_user("ann"), each("1", "2", "3"))
  saved = one(ann, db, id).details
  renamed = ClientDetails { ..saved, name: "NORDKAPP Tankers" }
  expect update(ann, edit db, edit tx, id, Edit.of(saved, renamed)) fails calls.CallError(e)
    and e.message == "There's already a client with that name."

  moved = ClientDetails { ..saved, place: "Bergen" }
  _ = update(ann, edit db, edit tx, id, Edit.of(saved, moved))
  expect one(ann, db, id).details == moved
}
