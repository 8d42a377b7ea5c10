import test_tabs { css }
import server/scenarios { anonymous }
import ./account { signed_in }
import ./main { play }
import ./people { invited }
import ./team { manager }

test "a manager adds a client, and hands it to a colleague" with scenarios, test_tabs {
  play(() => {
    _ = manager("Bram")
    tab = manager().open_tab("/clients")
    tab.click("Add a client")
    tab.type("Company", "Maas Ferries")
    tab.type("Town and country", "Rotterdam")
    tab.click("Save")
    expect tab.texts(css("h1")) == ["Maas Ferries"]
    tab.click("Edit client")
    tab.type("Account manager", "Bram")
    tab.click("Save")
    tab.click("Clients")
    expect tab.texts(css("tbody td")) == ["Maas Ferries", "Rotterdam", "Bram"]
  })
}

test "a client needs a name of its own, and a real account manager" with scenarios {
  play(() => {
    (kees, kees_id) = invited("Kees", :chief)
    _ = kees.send(Server.clients.add(ClientDetails { name: "Maas Ferries" }))
    expect kees.send(Server.clients.add(ClientDetails { name: " maas FERRIES " })) fails e
      and e.message == "There's already a client with that name."
    expect kees.send(Server.clients.add(ClientDetails {
      name: "Fjord",
      manager_id: kees_id,
    })) fails e and e.message == "That person isn't an account manager."
  })
}

test "an administrator can't add a client, and a stranger can't list them" with scenarios {
  play(() => {
    adding = Server.clients.add(ClientDetails { name: "Fjord" })
    expect signed_in("admin").send(adding) fails e and e.kind is :forbidden
    expect anonymous().send(Server.clients.list()) fails e and e.kind is :signed_out
  })
}

test "the form says so if a client's manager never joined" with scenarios, test_tabs {
  play(() => {
    (admin, anouk) = (signed_in("admin"), manager())
    admin.send(Server.people.invite("Bram", "bram@example.com", :manager))
    bram_id = copy (admin.send(Server.people.list()).last() else never).id
    id = anouk.send(Server.clients.add(ClientDetails { name: "Fjord", manager_id: bram_id }))
    admin.send(Server.people.withdraw(bram_id))
    tab = anouk.open_tab("/clients/{id}")
    tab.click("Edit client")
    expect tab.texts(css("option")) == ["Nobody yet", "Anouk", "Someone who never joined"]
  })
}
