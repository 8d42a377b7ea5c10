import test_tabs { BrowserTab, css }
import server/scenarios { wait }
import ./helpers/books { book_with_three_jobs, example_book, small_book }
import ./helpers/steps { add_need, answer_for, give_contact }
import ./helpers/team { signed_in }
import ./main { play }

test "a reminder comes up on its day, and the next note ends it" with scenarios, test_tabs {
  play(() => {
    book = small_book()
    (tab, list) = (book.ann.open_tab("/clients/{book.owner_of("M-4")}"), book.ann.open_tab("/"))
    tab.type("What was said?", "She's at sea.")
    tab.type("Call back on (optional)", "2027-02-28")
    tab.click("Add note")
    expect tab.is_visible("That date has already passed.")
    tab.type("Call back on (optional)", "2027-03-02")
    tab.click("Add note")
    list.reload()
    expect list.count(css(".to-call-back")) == 0
    tab.close()
    list.close()

    wait(24h)
    next_day = book.ann.open_tab("/")
    expect next_day.texts(css(".to-call-back .note p")) == ["She's at sea."]
    expect book.kees.open_tab("/").count(css(".to-call-back")) == 0
    next_day.click("Maas Ferries")
    next_day.type("What was said?", "She'll ask the board.")
    next_day.click("Add note")
    expect next_day.texts(css(".note p")) == ["She'll ask the board.", "She's at sea."]
    next_day.click("Call list")
    expect next_day.count(css(".to-call-back")) == 0
  })
}

test "only account managers read or write a client's file" with scenarios {
  play(() => {
    book = small_book()
    maas = book.owner_of("M-4")
    change = Edit.of(ContactForm {}, ContactForm { person: "Mr Smit" })
    for other in [copy book.kees, signed_in("admin")] {
      expect other.send(Server.contacts.file(maas)) is none
      expect other.send(Server.contacts.update(maas, change)) fails e and e.kind is :forbidden
      expect other.send(Server.contacts.add_note(maas, "Hello", none)) fails e
        and e.kind is :forbidden
    }
  })
}

// ## Emails

test "the call list has a client's number, and a letter about just their listed models"
    with scenarios, test_tabs {
  play(() => {
    book = small_book()
    add_need(book.kees, "Dredger", 5)
    tab = book.ann.open_tab("/clients/{book.owner_of("M-4")}")
    tab.click("Edit contact")
    tab.type("Person to ask for", "Mrs Visser")
    tab.type("Phone", "+31 10 555 0101")
    tab.type("Email", "visser@example.com")
    tab.click("Save")
    tab.click("Call list")
    expect tab.attribute("+31 10 555 0101", "href") == "tel:+31105550101"
    link = tab.attribute("visser@example.com", "href") else ""
    expect link.starts_with(
      "mailto:visser@example.com?subject=Your%20hull%20is%20still%20here&body=Dear%20Mrs%20Visser"
    )
    expect link.contains("M-4") and not link.contains("M-3")
  })
}

fn letter(tab: BrowserTab, address: Str) -> Text {
  link = tab.attribute(address, "href") else panic("there's no such link")
  (link.cut_text("&body=").1 else panic("the link has no letter")).percent_decode() else never
}

test "an email gives each model's day, asks to collect sooner if need be, and names no work"
    with scenarios, test_tabs {
  play(() => {
    book = book_with_three_jobs()
    give_contact(book.ann, book.owner_of("M-7655"), "olsen@example.com")
    give_contact(book.ann, book.owner_of("M-7412"), "visser@example.com")
    list = book.ann.open_tab("/")
    expect letter(list, "olsen@example.com") == """
      Dear Mrs Visser,

      We're still storing the following for you:
      - M-7655 Aframax tanker, last tested on 2 Oct 2014. It has to leave by 1 Jun 2027.
      - M-7902 LNG carrier, last tested on 16 Feb 2016. It has to leave by 1 Sept 2027.

      Would you like to book a new test, arrange a collection, or give us permission to scrap?
      We scrap nothing without your permission.

      Kind regards,
      Ann
      """

    book.promise("M-7412", "05-01")
    wait(10s)
    expect letter(list, "visser@example.com") == """
      Dear Mrs Visser,

      We're still storing the following for you:
      - M-7412 Night ferry, to be collected by 1 May 2027. It has to leave by 1 Apr 2027.

      We need the space sooner than was agreed. Could you arrange an earlier collection?
      We scrap nothing without your permission.

      Kind regards,
      Ann
      """
  })
}

test "an email from a client's page asks about their idle and overdue models, and gives no days"
    with scenarios, test_tabs {
  play(() => {
    book = example_book()
    id = book.owner_of("M-7412")
    give_contact(book.ann, id, "office@example.com", person: "")
    book.promise("M-7412", "03-01")
    answer_for(book.ann, book.id("M-8016"), :scrap)
    wait(24h)
    expect letter(book.ann.open_tab("/clients/{id}"), "office@example.com") == """
      Dear Sir or Madam,

      We're still storing the following for you:
      - M-7412 Night ferry, last tested on 18 Apr 2013
      - M-9577 Electric water bus, last tested on 21 Apr 2026

      Would you like to book a new test, arrange a collection, or give us permission to scrap?
      We scrap nothing without your permission.

      Kind regards,
      Ann
      """
  })
}
