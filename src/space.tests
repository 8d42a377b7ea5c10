import test_tabs { css }
import server/scenarios { wait }
import ./helpers/books { Book, example_book }
import ./helpers/samples { date }
import ./helpers/screens { bar, days, figures, question }
import ./helpers/steps { add_ferry, add_need, answer_for, mark_as, move_work_in, race, work_called }
import ./helpers/team { chief, manager, signed_in }
import ./main { play }

test "space goes from missing to promised, and is only freed when the hull leaves"
    with scenarios, test_tabs {
  play(() => {
    (kees, anouk) = (chief(), manager())
    (id, tab) = (add_ferry(kees), kees.open_tab("/workshop"))
    tab.click("Ask for space")
    tab.type("Project", "Dredger")
    tab.type("Shelf length (m)", "10")
    tab.type("Needed by", "2027-05-01")
    tab.click("Save")
    expect figures(tab) == "10.00 m, 0.00 m, 0.00 m, 10.00 m"

    answer_for(anouk, id, :scrap)
    wait(10s)
    expect figures(tab) == "10.00 m, 0.00 m, 6.50 m, 3.50 m"
    expect bar(tab) == ["width: 0%;", "width: 65%;"]

    tab.click("Mark M-1 scrapped")
    tab.set_network(:lost_reply(1))
    tab.click("Yes, mark it")
    wait(45s)
    expect figures(tab) == "10.00 m, 6.50 m, 0.00 m, 3.50 m"
    expect bar(tab) == ["width: 65%;", "width: 0%;"]
  })
}

test "work that moves in uses up freed space, and leaves the rest for the next"
    with scenarios, test_tabs {
  play(() => {
    kees = chief()
    id = add_ferry(kees)
    answer_for(manager(), id, :scrap)
    add_need(kees, "Dredger", 1)
    move_work_in(kees, "Dredger")  // Nothing is free yet.
    mark_as(kees, id, :scrapped)
    add_need(kees, "Dredger", 4)
    add_need(kees, "Tug", 5)

    tab = kees.open_tab("/workshop")
    tab.click("Move in Dredger")
    tab.click("Yes, it has")
    expect figures(tab) == "5.00 m, 2.50 m, 0.00 m, 2.50 m"
    tab.click("Move in Tug")
    expect tab.screen().contains("Only 2.50 m has been freed.")
    tab.click("Yes, it has")
    expect figures(tab) == "0.00 m, 0.00 m, 0.00 m, 0.00 m"
  })
}

test "two chiefs who move work in at the same moment don't share the freed space" with scenarios {
  play(() => {
    (kees, piet) = (chief(), chief("Piet"))
    id = add_ferry(kees)
    answer_for(manager(), id, :scrap)
    mark_as(kees, id, :scrapped)
    add_need(kees, "Dredger", 4)
    add_need(kees, "Tug", 5)
    is_same_work = each(true, false)
    moving = ["Dredger", if is_same_work { "Dredger" } else { "Tug" }].map(
      title => Server.space.move_in(Seen.of(work_called(kees, title)))
    )
    statuses = race((kees, moving[0]), (piet, moving[1]))
    shown = kees.send(Server.space.overview()).balance
    if is_same_work {
      expect statuses.sorted() == [200, 400] and shown.freed == 2.5 and shown.needed == 5
    } else {
      expect statuses == [200, 200] and shown.freed == 0 and shown.needed == 0
    }
  })
}

test "late work can still be edited, and removed" with scenarios, test_tabs {
  play(() => {
    kees = chief()
    add_need(kees, "Dredger", 4)
    wait(24h)
    tab = kees.open_tab("/workshop")
    tab.click("Edit Dredger")
    tab.type("Shelf length (m)", "8.2")
    tab.click("Save")
    expect tab.is_visible("Was needed by 1 Mar 2027")
      and tab.texts(css(".needs .number")) == ["8.20 m"]
    tab.click("Remove Dredger")
    tab.click("Remove it")
    expect tab.is_visible("No new work is waiting for space.")
  })
}

test "work can't move in twice, or be asked for in the past" with scenarios {
  play(() => {
    kees = chief()
    add_need(kees, "Dredger", 4)
    seen = Seen.of(work_called(kees, "Dredger"))
    kees.send(Server.space.move_in(seen))
    expect kees.send(Server.space.move_in(seen)) fails e
      and e.message == "Dredger has already moved in."
    expect kees.send(Server.space.remove(seen)) fails e and e.kind is :invalid
    late = NeedForm { title: "Tug", length: 3, due: date("2027-02-28") }
    expect kees.send(Server.space.add(late)) fails e
      and e.message == "That date has already passed."
  })
}

test "only the chief changes the space that's needed" with scenarios {
  play(() => {
    kees = chief()
    add_need(kees, "Dredger", 4)
    waiting = work_called(kees, "Dredger")
    (seen, change) = (Seen.of(waiting), Edit.of(waiting.form, waiting.form))
    for other in [manager(), signed_in("admin")] {
      expect other.send(Server.space.add(waiting.form)) fails e and e.kind is :forbidden
      expect other.send(Server.space.update(waiting.id, change)) fails e and e.kind is :forbidden
      expect other.send(Server.space.remove(seen)) fails e and e.kind is :forbidden
      expect other.send(Server.space.warning(waiting.id)) fails e and e.kind is :forbidden
      expect other.send(Server.space.move_in(seen)) fails e and e.kind is :forbidden
    }
  })
}

// ## Moving in out of turn

// Dredger is counting on 8 m of the 9.8 m that's freed.
fn dredger_then_ferry() -> Book {
  book = example_book()
  book.send_off("M-7655", :scrapped)
  add_need(book.kees, "Dredger", 8, due: "04-01")
  add_need(book.kees, "Ferry", 6, due: "09-01")
  book
}

const ferry_takes = "It takes 6.00 m of the 9.80 m that's been freed."
const dredger_loses = "Dredger would be 4.20 m short on 1 Apr 2027."

test "the chief is told what moving in out of turn would cost, and may go on"
    with scenarios, test_tabs {
  play(() => {
    book = dredger_then_ferry()
    book.promise("M-7412", "06-01")
    tab = book.kees.open_tab("/workshop")
    tab.click("Move in Dredger")
    expect question(tab) == "It takes 8.00 m of the 9.80 m that's been freed."
    tab.click("Cancel")
    tab.click("Move in Ferry")
    expect question(tab) == "{dredger_loses} {ferry_takes}"
    tab.click("Yes, it has")
    expect figures(tab) == "8.00 m, 3.80 m, 7.40 m, 4.20 m"
    tab.click("Call list")
    expect days(tab, "to-ask") == "M-7731 by 1 Apr" and days(tab, "to-hurry") == "M-7412 by 1 Apr"
  })
}

test "a yes saves nothing if a warning has appeared since the question" with scenarios, test_tabs {
  play(() => {
    book = dredger_then_ferry()
    answer_for(book.ann, book.id("M-7731"), :scrap)
    tab = book.kees.open_tab("/workshop")
    tab.click("Move in Ferry")
    expect question(tab) == ferry_takes
    answer_for(book.ann, book.id("M-7731"), :new_test(date("2027-05-01")))
    wait(each(0s, 20s))  // The page may have heard of it, or not.
    tab.click("Yes, it has")
    expect tab.screen().contains("Ferry isn't marked as moved in.")
    expect figures(tab) == "14.00 m, 9.80 m, 0.00 m, 4.20 m"

    tab.click("Move in Ferry")
    expect question(tab) == "{dredger_loses} {ferry_takes}"
    tab.click("Yes, it has")
    expect figures(tab) == "8.00 m, 3.80 m, 0.00 m, 4.20 m"
  })
}

fn warning_on(book: Book, title: Str) -> Warning? {
  book.kees.send(Server.space.warning(work_called(book.kees, title).id))
}

// What happens while the chief reads that Dredger would be short.
table Meanwhile | stops_a_yes: Bool {
  less_short    | true
  more_short    | true
  sooner_work   | true
  no_more_short | false
  late_promise  | false
}

test "a yes counts unless the warning has become another one" with scenarios, test_tabs {
  play(() => {
    (book, meanwhile) = (dredger_then_ferry(), each(Meanwhile.all))
    tab = book.kees.open_tab("/workshop")
    tab.click("Move in Ferry")
    match meanwhile {
      :less_short => book.promise("M-9304", "04-01")
      :more_short => add_need(book.kees, "Tug", 1, due: "03-20")
      :sooner_work => add_need(book.kees, "Tug", 4, due: "03-20")
      :no_more_short => book.promise("M-7412", "04-01")
      :late_promise => book.promise("M-7412", "04-02")
    }

    wait(20s)
    tab.click("Yes, it has")
    expect tab.screen().contains("Ferry isn't marked as moved in.") == meanwhile.stops_a_yes
    expect book.space().starts_with(if meanwhile.stops_a_yes { "9.80 freed" } else { "3.80 freed" })
  })
}

test "the warning is about the first deadline that loses, and all of its work"
    with scenarios, test_tabs {
  play(() => {
    book = dredger_then_ferry()
    add_need(book.kees, "Launch", 3.8, due: "03-10")
    add_need(book.kees, "Tug", 1, due: "04-01")
    add_need(book.kees, "Barge", 2, due: "05-01")
    tab = book.kees.open_tab("/workshop")
    tab.click("Move in Ferry")
    expect question(tab) == "Dredger and Tug would be 9.00 m short on 1 Apr 2027. {ferry_takes}"
    expect warning_on(book, "Tug") is none
  })
}

test "work that takes nothing, or is as overdue as the rest, brings no warning" with scenarios {
  play(() => {
    book = example_book()
    add_need(book.kees, "Dredger", 8, due: "03-01")
    add_need(book.kees, "Ferry", 6, due: "03-02")
    expect warning_on(book, "Ferry") is none
    book.send_off("M-7655", :scrapped)
    expect warning_on(book, "Ferry")?.shortage == 4.2
    wait(48h)
    expect warning_on(book, "Ferry") is none
  })
}

test "two moves at once can't take between them what earlier work was counting on" with scenarios {
  play(() => {
    book = example_book()
    book.send_off("M-7655", :scrapped)
    add_need(book.kees, "Dredger", 5, due: "04-01")
    add_need(book.kees, "Ferry", 3, due: "09-01")
    add_need(book.kees, "Tug", 3, due: "09-01")
    moving = ["Ferry", "Tug"].map(
      title => Server.space.move_in(Seen.of(work_called(book.kees, title)), none)
    )
    expect race((book.kees, moving[0]), (book.kees, moving[1])).sorted() == [200, 400]
    expect book.space().starts_with("6.80 freed")
  })
}
