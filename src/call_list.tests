import test_tabs { BrowserTab, css }
import server/scenarios { anonymous, day, wait }
import ../share/status { Decision }
import ./account
import ./contacts
import ./helpers/books { Book, example_book, small_book }
import ./helpers/samples { date, ferry_of, march_1 }
import ./helpers/screens { days, figures, question }
import ./helpers/steps { add_need, answer_for, hand_over }
import ./helpers/team { id_of, invited, signed_in }
import ./main { play }
import ./models
import ./people

fn asked(tab: BrowserTab) -> Text { tab.texts(css(".to-ask .row-text a")).join(", ") }

test "a new book says why there's nobody to call" with scenarios, test_tabs {
  play(() => {
    expect signed_in("admin")
      .open_tab("/")
      .is_visible("The workshop chief hasn't asked for any space.")
  })
}

test "README.md's example goes from a need for space to a scrapped hull" with scenarios, test_tabs {
  play(() => {
    book = example_book()
    add_need(book.kees, "Dredger", 30, due: "04-01")
    list = book.ann.open_tab("/")
    expect list.is_visible("Ask 3 owners about 4 models to find 30.00 m.")
    expect figures(list) == "30.00 m, 0.00 m, 0.00 m, 30.00 m"
    list.click("Record answer for M-7412")
    list.click("We may scrap it")
    list.type("Who told you?", "Mrs Visser")
    list.click("Record it")
    list.click("Record answer for M-7655")
    list.click("They'll collect it")
    list.type("Collected by", "2027-03-20")
    list.type("Who told you?", "Mr Olsen")
    list.click("Record it")
    expect figures(list) == "30.00 m, 0.00 m, 17.20 m, 12.80 m"

    workshop = book.kees.open_tab("/workshop")
    workshop.click("Mark M-7412 scrapped")
    expect question(workshop)
      == "Waddenlijn Veerdiensten: Mrs Visser gave permission to scrap. It frees 7.40 m. This can't be undone."
    workshop.click("Yes, mark it")
    expect figures(workshop) == "30.00 m, 7.40 m, 9.80 m, 12.80 m"
    workshop.click("Call list")
    expect days(workshop, "to-ask") == "M-7731 by 1 Apr, M-7902 by 1 Apr"
  })
}

test "a manager's own list says whether it's empty for her, or for everyone"
    with scenarios, test_tabs {
  play(() => {
    book = example_book()
    add_need(book.kees, "Dredger", 7, due: "04-01")
    hand_over(book.kees, book.owner_of("M-7412"), book.bo_id)
    tab = book.ann.open_tab("/")
    tab.click("Only my clients")
    expect tab.is_visible("None of the owners on the list is your client.")
    book.send_off("M-7412", :scrapped)
    wait(10s)
    expect tab.is_visible("Enough space has been freed.")
  })
}

test "the list says so if no model is idle" with scenarios, test_tabs {
  play(() => {
    book = example_book()
    add_need(book.kees, "Dredger", 7, due: "04-01")
    for model in book.ann.send(Server.models.list()) {
      answer_for(book.ann, model.id, :keep(date("2027-09-01")))
    }

    tab = book.ann.open_tab("/")
    expect tab.is_visible("There are no idle models to ask about.")
    expect tab.is_visible("Even if every idle model goes, 7.00 m will still be missing.")
  })
}

test "the list has just enough of the longest idle models, by owner" with scenarios, test_tabs {
  play(() => {
    book = small_book()
    add_need(book.kees, "Dredger", 16)
    tab = book.ann.open_tab("/")
    expect asked(tab) == "Maas Ferries, M-4 ferry, M-3 tug, Fjord Tankers, M-2 tanker"
    expect tab.texts(css(".call .badge")) == ["Would free 8.90 m", "Would free 9.20 m"]
    expect tab.is_visible("Ask 2 owners about 3 models to find 16.00 m.")
    hand_over(book.kees, book.owner_of("M-2"), book.bo_id)
    tab.click("Only my clients")
    wait(10s)
    expect asked(tab) == "Maas Ferries, M-4 ferry, M-3 tug"
  })
}

test "a promise shortens the list, but isn't called free" with scenarios, test_tabs {
  play(() => {
    book = small_book()
    add_need(book.kees, "Dredger", 9)
    book.promise("M-1", "03-01")
    tab = book.ann.open_tab("/")
    expect asked(tab) == "Maas Ferries, M-4 ferry"
    tab.click("Record answer for M-4")
    tab.click("We may scrap it")
    tab.type("Who told you?", "Mrs Visser")
    tab.click("Record it")
    expect figures(tab) == "9.00 m, 0.00 m, 9.50 m, 0.00 m"
    expect tab.is_visible("Enough is promised, but 9.00 m has yet to be cleared.")
  })
}

test "a model that's booked or kept gives its place to the next" with scenarios, test_tabs {
  play(() => {
    book = small_book()
    add_need(book.kees, "Dredger", 6)
    answer_for(book.ann, book.id("M-4"), each(Decision.new_test(march_1), Decision.keep(march_1)))
    expect asked(book.ann.open_tab("/")) == "Fjord Tankers, M-2 tanker"
  })
}

test "after their dates, a kept model is listed again and a collection is chased"
    with scenarios, test_tabs {
  play(() => {
    book = small_book()
    add_need(book.kees, "Dredger", 6)
    answer_for(book.ann, book.id("M-4"), :keep(march_1))
    book.promise("M-2", "03-01")
    wait(15h)
    tab = book.ann.open_tab("/")
    expect figures(tab) == "6.00 m, 0.00 m, 0.00 m, 6.00 m"
    expect asked(tab) == "Maas Ferries, M-4 ferry"
    expect tab.texts(css(".to-chase .row-text a")) == ["Fjord Tankers", "M-2 tanker"]
  })
}

test "the list says so if all the idle models are too few" with scenarios, test_tabs {
  play(() => {
    book = small_book()
    add_need(book.kees, "Dredger", 25)
    expect book.kees.open_tab("/")
      .is_visible("Even if every idle model goes, 3.90 m will still be missing.")
  })
}

// Each card's name, and the line under it.
fn cards(tab: BrowserTab) -> Text { tab.texts(css(".call header :is(h3, small)")).join(", ") }

test "a manager's own list has the clients of a colleague who has gone, until she's back"
    with scenarios, test_tabs {
  play(() => {
    (book, admin) = (example_book(), signed_in("admin"))
    add_need(book.kees, "Dredger", 17)
    hand_over(book.kees, book.owner_of("M-7412"), book.ann_id)
    (waddenlijn, nordkapp) =
      ("Waddenlijn Veerdiensten", "Nordkapp Tankers, Needs an account manager")
    tab = book.bo.open_tab("/")
    tab.click("Only my clients")
    expect cards(tab) == nordkapp
    expect cards(book.ann.open_tab("/?only_mine=true")) == "{waddenlijn}, Ann's client, {nordkapp}"

    is_disabled = each(true, false)
    admin.send(Server.people.set_disabled(book.ann_id, is_disabled))
    if not is_disabled { admin.send(Server.people.set_role(book.ann_id, :chief)) }
    wait(10s)
    expect cards(tab) == "{waddenlijn}, Needs an account manager, {nordkapp}"

    admin.send(Server.people.set_disabled(book.ann_id, false))
    admin.send(Server.people.set_role(book.ann_id, :manager))
    wait(10s)
    expect cards(tab) == nordkapp
  })
}

test "a client is on everyone's own list until their manager has joined" with scenarios, test_tabs {
  play(() => {
    (book, admin) = (example_book(), signed_in("admin"))
    add_need(book.kees, "Dredger", 7, due: "04-01")
    admin.send(Server.people.invite("Bram", "bram@example.com", :manager))
    hand_over(book.kees, book.owner_of("M-7412"), id_of(admin, "Bram"))
    wait(day * each(0, 20))
    tabs = ["Ann", "Bo"].map(name => signed_in(name).open_tab("/?only_mine=true"))
    for tab in tabs {
      expect cards(tab) == "Waddenlijn Veerdiensten, Bram hasn't joined yet"
    }

    (bram, _) = invited("Bram")
    wait(10s)
    expect cards(bram.open_tab("/?only_mine=true")) == "Waddenlijn Veerdiensten, Bram's client"
    for tab in tabs { expect cards(tab) == "" }
  })
}

// What has become of the person who was chosen as a client's manager.
table Fate         | card: Str {
  at_work          | "Bram's client"
  invited          | "Bram hasn't joined yet"
  expired          | "Bram hasn't joined yet"
  not_chosen       | "Needs an account manager"
  disabled         | "Needs an account manager"
  made_chief       | "Needs an account manager"
  made_admin       | "Needs an account manager"
  withdrawn        | "Needs an account manager"
  invited_as_chief | "Needs an account manager"
}

fn Fate.befall(self, book: Book) {
  admin = signed_in("admin")
  if self is :invited | :expired | :withdrawn | :invited_as_chief {
    admin.send(Server.people.invite("Bram", "bram@example.com", :manager))
  } else {
    _ = invited("Bram")
  }

  (maas, id) = (book.owner_of("M-4"), id_of(admin, "Bram"))
  hand_over(book.kees, maas, id)
  match self {
    :at_work | :invited => {}
    :expired => wait(day * 20)
    :not_chosen => hand_over(book.kees, maas, none)
    :disabled => admin.send(Server.people.set_disabled(id, true))
    :made_chief | :invited_as_chief => admin.send(Server.people.set_role(id, :chief))
    :made_admin => admin.send(Server.people.set_role(id, :admin))
    :withdrawn => admin.send(Server.people.withdraw(id))
  }
}

// Bram's own list, if he can sign in as an account manager.
fn brams_list() -> BrowserTab? {
  signing_in = Server.account.sign_in("bram@example.com", "a-password")
  anonymous().send(signing_in) catch _ { return none }
  bram = signed_in("Bram")
  if bram.send(Server.account.me()).may_contact_owners {
    bram.open_tab("/?only_mine=true")
  } else {
    none
  }
}

test "in each part of the list, a client is either a working manager's or everyone's"
    with scenarios, test_tabs {
  play(() => {
    (book, fate) = (small_book(), each(Fate.all))
    maas = book.owner_of("M-4")
    add_need(book.kees, "Dredger", 5)
    book.promise("M-3", "03-01")
    barge = book.kees.send(Server.models.add(ferry_of(maas, number: "M-5")))
    answer_for(book.ann, barge, :collect(date("2027-06-01")))
    book.ann.send(Server.contacts.add_note(maas, "Ring again.", march_1))
    fate.befall(book)
    wait(15h)
    (anns, brams) = (signed_in("Ann").open_tab("/?only_mine=true"), brams_list())
    for part in ["to-call-back", "to-chase", "to-hurry", "to-ask"] {
      card = css(".{part} header :is(h3, small)")
      expected: List<Text> = ["Maas Ferries", Text(fate.card)]

      // Whatever has happened, someone who can ring them has them on their own list.
      if brams is some(his) { expect his.texts(card) == expected }
      expect anns.texts(card) == if brams is none or fate is :not_chosen { expected } else { [] }
    }

    expect signed_in("Kees").open_tab("/").texts(css(".to-ask header small")) == [fate.card]
  })
}
