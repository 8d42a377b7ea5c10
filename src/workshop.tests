import test_tabs { css }
import server/scenarios { becomes_true, kill, start, wait }
import ../share/status { Decision, Standing }
import ./answers
import ./helpers/books { example_book, small_book }
import ./helpers/samples { ferry_of, march_1, says }
import ./helpers/steps {
  add_ferry, add_need, answer_for, correct_model, mark_as, race, seen_now, shown, withdraw_for,
}
import ./helpers/team { chief, manager, signed_in }
import ./main { play }
import ./models
import ./people

test "the chief carries out each kind of answer" with scenarios, test_tabs {
  (decision, queue, button, standing) = each(
    (Decision.scrap, "scrapping", "Mark M-1 scrapped", Standing.scrapped),
    (Decision.collect(march_1), "collections", "Mark M-1 collected", Standing.collected),
    (Decision.new_test(march_1), "tests", "Mark M-1 tested", Standing.idle),
  )
  play(() => {
    kees = chief()
    id = add_ferry(kees)
    answer_for(manager(), id, decision)
    tab = kees.open_tab("/workshop")
    expect tab.texts(css(".queue-{queue} a")) == ["M-1 Ferry"]
      and tab.count(css(".model-list li")) == 1
    expect not tab.is_visible("Record answer for M-1")
    tab.click(button)
    tab.click("Yes, mark it")
    expect tab.count(css(".model-list li")) == 0 and shown(kees, id).standing == standing
  })
}

test "a booking stops a chief whose screen hasn't heard of it" with scenarios, test_tabs {
  play(() => {
    (kees, anouk) = (chief(), manager())
    id = add_ferry(kees)
    answer_for(anouk, id, :scrap)
    tab = kees.open_tab("/workshop")
    tab.click("Mark M-1 scrapped")
    tab.set_network(:late_request(5s))
    tab.click("Yes, mark it")
    answer_for(anouk, id, :new_test(march_1))
    warning = "Don't scrap M-1. A test has been booked, which cancels any permission."
    wait(20s)
    expect tab.screen().contains(warning)
    expect shown(kees, id).standing == :booked
  })
}

test "a booking takes away the question from a chief whose screen does hear of it"
    with scenarios, test_tabs {
  play(() => {
    (kees, anouk) = (chief(), manager())
    id = add_ferry(kees)
    answer_for(anouk, id, :scrap)
    tab = kees.open_tab("/workshop")
    tab.click("Mark M-1 scrapped")
    answer_for(anouk, id, :new_test(march_1))
    expect becomes_true(
      15s,
      () => tab.screen().contains("This page changed before you could answer"),
    )
    expect not tab.is_visible("Yes, mark it") and tab.texts(css(".queue-tests a")) == ["M-1 Ferry"]
  })
}

test "of a booking and a scrapping at the same moment, exactly one stands" with scenarios {
  play(() => {
    (kees, anouk) = (chief(), manager())
    id = add_ferry(kees)
    answer_for(anouk, id, :scrap)
    seen = seen_now(kees, id)
    scrapping = Server.workshop.mark(seen, :scrapped)
    booking = Server.answers.record(seen, "Maas Ferries", says(:new_test(march_1)))
    is_saved = race((kees, scrapping), (anouk, booking)).map(status => status == 200)
    expect is_saved[0] != is_saved[1]
    expect shown(kees, id).standing == if is_saved[0] { Standing.scrapped } else { Standing.booked }
  })
}

test "a permission doesn't come back when the booking is withdrawn, or after a restart"
    with scenarios {
  play(() => {
    (kees, anouk) = (chief(), manager())
    id = add_ferry(kees)
    answer_for(anouk, id, :scrap)
    old_screen = seen_now(kees, id)
    answer_for(anouk, id, :new_test(march_1))
    withdraw_for(anouk, id)
    kill()
    start([])
    for seen in [old_screen, seen_now(kees, id)] {
      expect kees.send(Server.workshop.mark(seen, :scrapped)) fails e
        and e.message == "Don't scrap M-1. There's no permission from its owner."
    }
  })
}

test "nobody but the chief is offered scrapping, or can ask for it" with scenarios, test_tabs {
  play(() => {
    (anouk, id) = (manager(), add_ferry(chief()))
    answer_for(anouk, id, :scrap)
    other = if each(true, false) { anouk } else { signed_in("admin") }
    tab = other.open_tab("/workshop")
    expect tab.is_visible("M-1 Ferry") and not tab.is_visible("Mark M-1 scrapped")
    expect mark_as(other, id, :scrapped) fails e
      and e.message == "Only the workshop chief can do that."
  })
}

test "a manager who is made chief can't scrap on their own permission, though it was corrected"
    with scenarios, test_tabs {
  play(() => {
    book = example_book()
    id = book.id("M-7655")
    answer_for(book.ann, id, :scrap)
    correct_model(book.kees, id, it => { it.rack = "B" })
    signed_in("admin").send(Server.people.set_role(book.ann_id, :chief))
    tab = book.ann.open_tab("/workshop")
    tab.click("Mark M-7655 scrapped")
    tab.click("Yes, mark it")
    expect shown(book.kees, id).standing == :to_scrap
    expect tab.screen().contains(
      "Don't scrap M-7655. You recorded its permission yourself, so an account manager has to record it again."
    )

    is_recorded_again = each(true, false)
    if is_recorded_again { answer_for(book.bo, id, :scrap) }
    scrapper = if is_recorded_again { book.ann } else { book.kees }
    mark_as(scrapper, id, :scrapped)
  })
}

test "the chief can't pass a permission to another hull by renumbering" with scenarios {
  play(() => {
    kees = chief()
    id = add_ferry(kees)
    answer_for(manager(), id, :scrap)
    expect correct_model(kees, id, it => { it.number = "M-2" }) fails e
      and e.message.contains("withdraw the answer first")
    correct_model(kees, id, it => { it.rack = "C" })
    expect shown(kees, id).standing == :to_scrap
  })
}

test "a model that's struck out gives up its number" with scenarios, test_tabs {
  play(() => {
    kees = chief()
    id = add_ferry(kees)
    tab = kees.open_tab("/models/{id}")
    tab.click("Mark M-1 as a mistake")
    tab.click("Yes, mark it")
    expect tab.is_visible("Struck out on 1 Mar 2027")
    _ = kees.send(Server.models.add(ferry_of(shown(kees, id).owner_id)))
  })
}

test "the shelves show each hull to scale, until it has really left" with scenarios, test_tabs {
  play(() => {
    book = small_book()
    add_need(book.kees, "Dredger", 13)
    answer_for(book.ann, book.id("M-2"), :scrap)
    book.send_off("M-1", :scrapped)

    tab = book.kees.open_tab("/shelves")
    expect tab.is_visible("3 hulls on 18.10 m of shelf")
    expect tab.texts(css(".rack h2")) == ["Rack A", "Rack B"]
    expect tab.texts(css(".rack h2 + small"))
      == ["2 hulls on 15.70 m of shelf", "1 hull on 2.40 m of shelf"]
    expect tab.texts(css(".shelf b")) == ["M-2", "M-4", "M-3"]
    expect tab.texts(css(".shelf small")) == ["May be scrapped"]
    expect tab.texts(css(".shelf .listed")) == ["M-4"] and tab.count(css(".hull.is-to_scrap")) == 1
    expect tab.attribute(css(".shelf .listed span"), "style") == "width: 195px;"
  })
}

test "the chief has to look again if the permission isn't the one that they saw" with scenarios {
  play(() => {
    (kees, anouk) = (chief(), manager())
    id = add_ferry(kees)
    answer_for(anouk, id, :scrap)
    old_screen = seen_now(kees, id)
    answer_for(anouk, id, :new_test(march_1))
    answer_for(anouk, id, :scrap)
    expect kees.send(Server.workshop.mark(old_screen, :scrapped)) fails e
      and e.code == "changed_elsewhere"
    mark_as(kees, id, :scrapped)
  })
}

test "the workshop's jobs are soonest first, and a client's models longest idle first"
    with scenarios, test_tabs {
  play(() => {
    book = small_book()
    book.promise("M-2", "06-01")
    book.promise("M-3", "04-01")
    add_need(book.kees, "Barge", 2, due: "09-01")
    add_need(book.kees, "Dredger", 9)

    tab = book.kees.open_tab("/workshop")
    expect tab.texts(css(".queue-collections a")) == ["M-3 tug", "M-2 tanker"]
    expect tab.texts(css(".needs strong")) == ["Dredger", "Barge"]
    tab.visit("/clients/{book.owner_of("M-4")}")
    expect tab.texts(css(".model-list a")) == ["M-4 ferry", "M-3 tug"]
    expect tab.texts(css(".model-list .number")) == ["6.50 m", "2.40 m"]
  })
}
