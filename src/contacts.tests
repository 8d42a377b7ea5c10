import test_tabs { css }
import server/scenarios { wait }
import ./helpers/books { small_book }
import ./helpers/steps { add_need }
import ./helpers/team { signed_in }
import ./main { play }

test "the call list has a client's number, and a letter about just their listed models"
    with scenarios, test_tabs {
  play(() => {
    book = small_book()
    add_need(book.kees, "Dredger", 5)
    tab = book.ann.open_tab("/clients/{book.owner_of("M-4")}")
    tab.click("Edit contact")
    tab.type("Person to ask for", "Mrs Visser")
    tab.type("Phone", "+31 10 555 0101")
    tab.type("Email", "visser@example.com")
    tab.click("Save")
    tab.click("Call list")
    expect tab.attribute("+31 10 555 0101", "href") == "tel:+31105550101"
    link = tab.attribute("visser@example.com", "href") else ""
    expect link.starts_with(
      "mailto:visser@example.com?subject=Your%20hull%20is%20still%20here&body=Dear%20Mrs%20Visser"
    )
    expect link.contains("M-4") and not link.contains("M-3")
  })
}

test "a reminder comes up on its day, and the next note ends it" with scenarios, test_tabs {
  play(() => {
    book = small_book()
    (tab, list) = (book.ann.open_tab("/clients/{book.owner_of("M-4")}"), book.ann.open_tab("/"))
    tab.type("What was said?", "She's at sea.")
    tab.type("Call back on (optional)", "2027-02-28")
    tab.click("Add note")
    expect tab.is_visible("That date has already passed.")
    tab.type("Call back on (optional)", "2027-03-02")
    tab.click("Add note")
    list.reload()
    expect list.count(css(".to-call-back")) == 0
    tab.close()
    list.close()

    wait(24h)
    next_day = book.ann.open_tab("/")
    expect next_day.texts(css(".to-call-back .note p")) == ["She's at sea."]
    expect book.kees.open_tab("/").count(css(".to-call-back")) == 0
    next_day.click("Maas Ferries")
    next_day.type("What was said?", "She'll ask the board.")
    next_day.click("Add note")
    expect next_day.texts(css(".note p")) == ["She'll ask the board.", "She's at sea."]
    next_day.click("Call list")
    expect next_day.count(css(".to-call-back")) == 0
  })
}

test "only account managers read or write a client's file" with scenarios {
  play(() => {
    book = small_book()
    maas = book.owner_of("M-4")
    change = Edit.of(ContactForm {}, ContactForm { person: "Mr Smit" })
    for other in [copy book.kees, signed_in("admin")] {
      expect other.send(Server.contacts.file(maas)) is none
      expect other.send(Server.contacts.update(maas, change)) fails e and e.kind is :forbidden
      expect other.send(Server.contacts.add_note(maas, "Hello", none)) fails e
        and e.kind is :forbidden
    }
  })
}
