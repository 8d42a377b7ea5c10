import test_tabs { BrowserTab, css }
import server/scenarios { wait }
import ../share/status { Standing }
import ./contacts
import ./helpers/books { Book, book_with_three_jobs, example_book, small_book }
import ./helpers/samples { date, ferry_of, march_1, says }
import ./helpers/screens { days }
import ./helpers/steps {
  add_ferry, add_need, answer_for, hand_over, shown, withdraw_for, work_called,
}
import ./helpers/team { chief, manager, signed_in }
import ./main { play }
import ./models
import ./people
import ./space

test "a manager records each kind of answer, and withdraws it" with scenarios, test_tabs {
  (choice, date_label, outlook) = each(
    ("Book a new test", "Day of the test", "Test on 9 Apr 2027"),
    ("They'll collect it", "Collected by", "To be collected by 9 Apr 2027"),
    ("We may scrap it", "", "Mrs Visser gave permission to scrap"),
    ("Keep it for now", "Keep until", "Kept until 9 Apr 2027"),
  )
  play(() => {
    anouk = manager()
    tab = anouk.open_tab("/clients/{shown(anouk, add_ferry(chief())).owner_id}")
    tab.click("Record answer for M-1")
    tab.click(choice)
    if date_label != "" { tab.type(date_label, "2027-04-09") }
    tab.type("Who told you?", "Mrs Visser")
    tab.click("Record it")
    expect tab.texts(css(".model-list b")) == [outlook]
    tab.click("Withdraw answer for M-1")
    tab.click("Withdraw it")
    expect tab.texts(css(".model-list b")) == ["Idle for 6 years 10 months"]
  })
}

test "the form warns that a booking cancels a permission, and refuses a past date"
    with scenarios, test_tabs {
  play(() => {
    (anouk, id) = (manager(), add_ferry(chief()))
    answer_for(anouk, id, :scrap)
    tab = anouk.open_tab("/models/{id}")
    tab.click("Record answer for M-1")
    expect tab.is_visible("This cancels the permission to scrap it.")
    tab.type("Day of the test", "2027-02-28")
    tab.type("Who told you?", "Mr Smit")
    tab.click("Record it")
    expect tab.is_visible("That date has already passed.")
      and tab.value("Who told you?") == "Mr Smit"
  })
}

test "a permission that arrives late doesn't undo a colleague's booking" with scenarios, test_tabs {
  play(() => {
    (bram, id) = (manager("Bram"), add_ferry(chief()))
    tab = manager().open_tab("/models/{id}")
    tab.click("Record answer for M-1")
    tab.click("We may scrap it")
    tab.type("Who told you?", "Mr Smit")
    tab.set_network(:late_request(5s))
    tab.click("Record it")
    answer_for(bram, id, :new_test(march_1))
    wait(20s)
    expect tab.screen().contains("Someone has changed M-1 since you looked.")
    expect shown(bram, id).standing == :booked
  })
}

test "neither the chief nor an administrator records or withdraws an answer" with scenarios {
  play(() => {
    kees = chief()
    id = add_ferry(kees)
    answer_for(manager(), id, :new_test(march_1))
    for other in [kees, signed_in("admin")] {
      expect answer_for(other, id, :scrap) fails e
        and e.message == "Only an account manager can do that."
      expect withdraw_for(other, id) fails e and e.kind is :forbidden
    }
  })
}

// ## While the form is open

test "a colleague's answer about another model doesn't close the form" with scenarios, test_tabs {
  play(() => {
    book = small_book()
    add_need(book.kees, "Dredger", 9)
    tab = book.ann.open_tab("/")
    tab.click("Record answer for M-2")
    tab.type("Day of the test", "2027-04-09")
    answer_for(book.bo, book.id("M-1"), :scrap)  // So M-2 is no longer needed.
    wait(20s)
    tab.type("Who told you?", "Mr Olsen")
    tab.click("Record it")
    expect shown(book.ann, book.id("M-2")).standing == :booked
  })
}

// Each of these takes the tug off Ann's call list, and leaves the tug itself as it was.
type Meanwhile = other_promise | less_work | older_model | client_handed_over

fn Meanwhile.happen(self, book: Book) {
  match self {
    :other_promise => answer_for(book.ann, book.id("M-1"), :scrap)
    :less_work => book.kees.send(Server.space.remove(Seen.of(work_called(book.kees, "Dredger"))))
    :older_model => _ = book.kees.send(
      Server.models.add(ferry_of(book.owner_of("M-4"), number: "M-5", tested: "2001-01-01"))
    )
    :client_handed_over => hand_over(book.kees, book.owner_of("M-4"), book.bo_id)
  }
}

test "on any screen, an answer is saved as it was typed, whatever else changes meanwhile"
    with scenarios, test_tabs {
  set_time_limit(2m)
  play(() => {
    book = small_book()
    add_need(book.kees, "Dredger", 16)
    id = book.id("M-3")
    screens: List<Text> = [
      "/?only_mine=true",
      "/clients/{book.owner_of("M-4")}",
      "/models/{id}",
      "/workshop",
    ]
    screen = screens[each(0..4)]
    if screen == "/workshop" { answer_for(book.ann, id, :collect(march_1)) }
    tab = book.ann.open_tab(screen)
    tab.click("Record answer for M-3")
    tab.type("Day of the test", "2027-03-01")
    tab.type("Who told you?", "Mrs Visser")
    each(Meanwhile.all).happen(book)
    wait(20s)
    tab.click("Record it")
    expect shown(book.ann, id).status == :answered(says(:new_test(march_1)))
  })
}

test "a form about an absent colleague's client stays open when the colleague comes back"
    with scenarios, test_tabs {
  play(() => {
    (book, admin) = (small_book(), signed_in("admin"))
    add_need(book.kees, "Dredger", 6)
    hand_over(book.kees, book.owner_of("M-4"), book.bo_id)
    admin.send(Server.people.set_disabled(book.bo_id, true))
    tab = book.ann.open_tab("/?only_mine=true")
    tab.click("Record answer for M-4")
    tab.type("Day of the test", "2027-03-01")
    tab.type("Who told you?", "Mrs Visser")
    admin.send(Server.people.set_disabled(book.bo_id, false))
    wait(20s)
    tab.click("Record it")
    expect shown(book.ann, book.id("M-4")).standing == :booked
  })
}

test "a form on the call list hears of a booking, and the list catches up once it's closed"
    with scenarios, test_tabs {
  play(() => {
    book = small_book()
    add_need(book.kees, "Dredger", 6)
    (id, tab) = (book.id("M-4"), book.ann.open_tab("/"))
    tab.click("Record answer for M-4")
    tab.click("We may scrap it")
    tab.type("Who told you?", "Mr Smit")
    answer_for(book.bo, id, :new_test(march_1))
    wait(20s)
    expect tab.is_visible("This cancels the test that's booked.")
    tab.click("Record it")
    expect shown(book.kees, id).standing == :booked

    insists = each(true, false)
    tab.click(if insists { "Record it" } else { "Cancel" })
    expect shown(book.kees, id).standing
      == if insists { Standing.to_scrap } else { Standing.booked }
    expect tab.texts(css(".model-list a")).join(", ") == if insists { "" } else { "M-2 tanker" }
  })
}

test "a colleague's change stops one press in its row, even if the form was opened afterward"
    with scenarios, test_tabs {
  play(() => {
    book = small_book()
    id = book.id("M-4")
    answer_for(book.ann, id, :keep(march_1))
    tab = book.ann.open_tab("/models/{id}")
    tab.click("Record answer for M-4")
    is_open_meanwhile = each(true, false)
    if not is_open_meanwhile { tab.click("Cancel") }
    answer_for(book.bo, id, :new_test(march_1))
    wait(20s)
    if not is_open_meanwhile { tab.click("Record answer for M-4") }
    tab.click("We may scrap it")
    tab.type("Who told you?", "Mr Smit")
    tab.click("Record it")
    expect shown(book.kees, id).standing == :booked

    tab.click("Cancel")
    tab.click("Withdraw answer for M-4")
    tab.click("Withdraw it")
    expect shown(book.kees, id).standing == :idle
  })
}

test "the call list doesn't stay still for a form that was left by going back"
    with scenarios, test_tabs {
  play(() => {
    book = small_book()
    add_need(book.kees, "Dredger", 6)
    tab = book.ann.open_tab("/")
    tab.click("Maas Ferries")
    tab.click("Record answer for M-4")
    tab.back()
    answer_for(book.ann, book.id("M-4"), :new_test(march_1))
    wait(20s)
    expect tab.texts(css(".model-list a")) == ["M-2 tanker"]
  })
}

// ## The form and the deadlines

test "a form for a late collection stays open when it's no longer too late"
    with scenarios, test_tabs {
  play(() => {
    book = example_book()
    add_need(book.kees, "Dredger", 7, due: "04-01")
    book.promise("M-7412", "05-01")
    list = book.bo.open_tab("/")
    list.click("Record answer for M-7412")
    list.click("They'll collect it")
    list.type("Collected by", "2027-03-20")
    answer_for(book.ann, book.id("M-7655"), :scrap)
    wait(20s)
    list.type("Who told you?", "Mrs Visser")
    list.click("Record it")
    expect shown(book.bo, book.id("M-7412")).collection_day() == date("2027-03-20")
    expect list.count(css(".call")) == 0 and not list.screen().contains("may not have been saved")
  })
}

test "in both parts, the form only warns of a collection after the model's own day"
    with scenarios, test_tabs {
  (number, last_day, next_day) =
    each(("M-7412", "2027-04-01", "2027-04-02"), ("M-7731", "2027-06-01", "2027-06-02"))
  play(() => {
    book = book_with_three_jobs()
    book.promise("M-7412", "05-01")
    list = book.ann.open_tab("/")
    list.click("Record answer for {number}")
    list.type("Day of the test", next_day)
    expect list.count(css("dialog .warning")) == 0
    list.click("They'll collect it")
    expect list.count(css("dialog .warning")) == 1
    list.type("Collected by", last_day)
    expect list.count(css("dialog .warning")) == 0

    // The form follows a colleague's change to the model, and still knows its day.
    answer_for(book.bo, book.id(number), :keep(date("2027-03-05")))
    wait(20s)
    list.type("Collected by", next_day)
    expect list.count(css("dialog .warning")) == 1

    list.click("We may scrap it")
    list.click("They'll collect it")
    expect list.value("Collected by") == "" and list.count(css("dialog .warning")) == 0
  })
}

fn advice_on(list: BrowserTab, day: Str) -> Text {
  list.type("Collected by", "2027-{day}")
  list.texts(css("dialog .alert")).join(" ")
}

test "the form says when a collection that meets its model's day would help more if it were sooner"
    with scenarios, test_tabs {
  play(() => {
    book = book_with_three_jobs()

    // The models ahead of M-7731 are Bo's, so Ann's own list doesn't show 1 April.
    for number in ["M-7412", "M-7655"] { hand_over(book.kees, book.owner_of(number), book.bo_id) }
    list = book.ann.open_tab(each("/", "/?only_mine=true"))
    list.click("Record answer for M-7731")
    list.type("Day of the test", "2027-04-02")
    expect list.count(css("dialog .alert")) == 0

    list.click("They'll collect it")
    sooner = "Space is already short on 1 Apr 2027. Collecting by then would help more."
    expect advice_on(list, "04-01") == ""
    expect advice_on(list, "06-02") == "That's too late. It has to leave by 1 Jun 2027."
    expect advice_on(list, "04-02") == sooner and advice_on(list, "06-01") == sooner
    list.type("Who told you?", "Mrs Visser")
    list.click("Record it")
    expect days(list, "to-hurry") == "M-7731 by 1 Apr"
  })
}

test "the form doesn't ask for a collection by a deadline that has no shortage"
    with scenarios, test_tabs {
  play(() => {
    book = book_with_three_jobs()
    answer_for(book.ann, book.id("M-7412"), :scrap)
    list = book.ann.open_tab("/")
    list.click("Record answer for M-7731")
    list.click("They'll collect it")
    expect advice_on(list, "04-02") == "" and advice_on(list, "06-01") == ""
  })
}

test "the list's four parts come in order, and each one's form gives its own advice"
    with scenarios, test_tabs {
  play(() => {
    book = book_with_three_jobs()
    book.promise("M-8016", "03-01")
    book.promise("M-7412", "05-01")
    book.ann.send(
      Server.contacts.add_note(book.owner_of("M-8348"), "Ring again.", date("2027-03-02"))
    )
    wait(24h)
    tab = book.ann.open_tab("/")
    expect tab.texts(css(".calls > h2")) == [
      "Due to be called back",
      "Missed collections",
      "Ask to collect sooner",
      "Owners to ask, longest idle first",
    ]
    for (number, advice) in [
      ("M-8016", ""),
      ("M-7412", "That's too late. It has to leave by 1 Apr 2027."),
      ("M-7731", "Space is already short on 1 Apr 2027. Collecting by then would help more."),
    ] {
      tab.click("Record answer for {number}")
      tab.click("They'll collect it")
      expect advice_on(tab, "05-01") == advice
      tab.click("Cancel")
    }

    tab.click("M-7731 Hopper dredger")
    tab.click("Record answer for M-7731")
    tab.click("They'll collect it")
    expect advice_on(tab, "05-01") == "" and advice_on(tab, "12-01") == ""
  })
}
