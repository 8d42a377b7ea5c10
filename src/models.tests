import test_tabs { css }
import server/scenarios { kill, start, wait }
import ./helpers/samples { book_with_twins, ferry_of }
import ./helpers/steps { add_client, add_ferry, correct_model, shown }
import ./helpers/team { chief, manager, signed_in }
import ./main { play }

test "the chief enters a model once, despite a slip and a lost reply, and corrects it"
    with scenarios, test_tabs {
  play(() => {
    kees = chief()
    _ = add_client(kees, "Maas Ferries")
    tab = kees.open_tab("/models")
    tab.click("Enter a model")
    tab.type("Model number", "M-1")
    tab.type("Rack", "B")
    tab.type("Ship", "Ferry")
    tab.type("Owner", "Maas Ferries")
    tab.type("Shelf length (m)", "650")
    tab.type("Date of last test", "2020-05-02")
    tab.click("Save")
    expect tab.is_visible("Enter a length from 0.01 to 50 metres.")
    tab.type("Shelf length (m)", "6.5")
    tab.set_network(:lost_reply(1))
    tab.click("Save")
    wait(45s)
    expect tab.texts(css("tbody td"))
      == ["M-1 Ferry", "Maas Ferries", "B", "6.50 m", "2 May 2020", "Idle"]

    tab.click("M-1 Ferry")
    tab.click("Correct details")
    tab.type("Shelf length (m)", "7.25")
    tab.click("Save")
    expect tab.texts(css("dd")) == ["7.25 m", "Rack B", "2 May 2020", "6 years 9 months ago"]
  })
}

test "only the chief enters or corrects a model" with scenarios {
  play(() => {
    id = add_ferry(chief())
    for other in [manager(), signed_in("admin")] {
      entered = ferry_of(shown(other, id).owner_id, number: "M-2")
      expect other.send(Server.models.add(entered)) fails e
        and e.message == "Only the workshop chief can do that."
      expect correct_model(other, id, it => { it.number = "M-2" }) fails e and e.kind is :forbidden
    }
  })
}

test "a model needs a number of its own and a known owner, after a restart too" with scenarios {
  play(() => {
    kees = chief()
    owner_id = shown(kees, add_ferry(kees)).owner_id
    kill()
    start([])
    expect kees.send(Server.models.add(ferry_of(owner_id, number: "m-1 "))) fails e
      and e.message == "Another model on the shelves has that number."
    expect kees.send(Server.models.add(ferry_of("nobody", number: "M-2"))) fails e
      and e.message == "Choose the owner from the clients."
  })
}

test "an older book's twin models can each be corrected, but take no other matching number" {
  (db, id) = (book_with_twins(), each("1", "2", "3"))
  saved = ModelForm((db.models.get(id) else never).details)
  expect ModelForm { ..saved, rack: "B" }.to_details(db).rack == "B"
  expect check_renumbering(db, id, saved.number, saved.number) succeeds
  expect check_renumbering(db, id, saved.number, "m 300") fails e
    and e.message == "Another model on the shelves has that number."
}
