// Finding the space by the day that it's needed, as the people who use the page see it.
import test_tabs { BrowserTab, css }
import server/scenarios { wait }
import ../share/lengths { NeededLength }
import ./contacts
import ./helpers/books { book_with_three_jobs, example_book }
import ./helpers/screens { bar, days, figures, work_shown }
import ./helpers/steps { add_need, answer_for, give_contact, hand_over }
import ./main { play }

fn too_late(tab: BrowserTab) -> Text { tab.texts(css(".gauge .too-late")).join(", ") }

test "a collection only counts for a deadline on or after its day" with scenarios, test_tabs {
  play(() => {
    book = example_book()
    add_need(book.kees, "Dredger", 17, due: "04-01")
    book.send_off("M-7412", :collected)
    book.promise("M-7655", each("12-01", "04-02"))
    list = book.ann.open_tab("/")
    expect figures(list) == "17.00 m, 7.40 m, 9.80 m, 9.60 m"
    expect too_late(list) == "9.80 m of it is too late"
    expect bar(list) == ["width: 43.5%;", "width: 0%;"]
    expect work_shown(book.kees) == "Short by 9.60 m"
    expect days(list, "to-ask") == "M-7731 by 1 Apr, M-7902 by 1 Apr"
    expect days(list, "to-hurry") == "M-7655 by 1 Apr"

    if each(true, false) {
      book.promise("M-7655", "04-01")
    } else {
      answer_for(book.ann, book.id("M-7655"), :scrap)
    }

    wait(10s)
    expect figures(list) == "17.00 m, 7.40 m, 9.80 m, 0.00 m" and too_late(list) == ""
    expect bar(list) == ["width: 43%;", "width: 57%;"]
    expect days(list, "to-ask") == "" and not list.is_visible("Ask to collect sooner")
    expect work_shown(book.kees) == "Promised"
  })
}

test "the bar keeps a gap for the last centimetre" with scenarios, test_tabs {
  play(() => {
    book = example_book()
    add_need(book.kees, "Dredger", 7.41, due: "04-01")
    book.send_off("M-7412", :collected)
    expect bar(book.kees.open_tab("/")) == ["width: 97%;", "width: 0%;"]
  })
}

test "the largest shortage is to be found, even if it isn't the last" with scenarios, test_tabs {
  play(() => {
    book = example_book()
    add_need(book.kees, "Dredger", 12, due: "04-01")
    add_need(book.kees, "Ferry", 3, due: "09-01")
    book.promise("M-7902", "06-01")
    list = book.ann.open_tab("/")
    expect figures(list) == "15.00 m, 0.00 m, 11.30 m, 12.00 m"
    expect too_late(list) == "11.30 m of it is too late"
    expect work_shown(book.kees) == "Short by 12.00 m, Short by 3.70 m"
    expect days(list, "to-ask") == "M-7412 by 1 Apr, M-7655 by 1 Apr"
    add_need(book.kees, "Tug", 1, due: "04-01")
    expect work_shown(book.kees) == "Short by 13.00 m, Short by 13.00 m, Short by 4.70 m"
  })
}

test "overdue work is due today, so a late collection counts on its own day only"
    with scenarios, test_tabs {
  play(() => {
    book = example_book()
    add_need(book.kees, "Dredger", 7, due: "03-10")
    book.promise("M-7412", "03-15")
    wait(240h)
    list = book.ann.open_tab("/")
    expect figures(list) == "7.00 m, 0.00 m, 7.40 m, 7.00 m"
    expect days(list, "to-ask") == "M-7655 by 11 Mar"
      and days(list, "to-hurry") == "M-7412 by 11 Mar"
    list.close()

    wait(96h)
    on_the_day = book.ann.open_tab("/")
    expect figures(on_the_day) == "7.00 m, 0.00 m, 7.40 m, 0.00 m"
    expect work_shown(book.kees) == "Promised"
    on_the_day.close()

    wait(24h)
    missed = book.ann.open_tab("/")
    expect figures(missed) == "7.00 m, 0.00 m, 0.00 m, 7.00 m" and too_late(missed) == ""
    expect days(missed, "to-ask") == "M-7655 by 16 Mar"
    expect missed.texts(css(".model-list a")) == ["M-7412 Night ferry", "M-7655 Aframax tanker"]
    expect missed.texts(css(".to-chase .model-list a")) == ["M-7412 Night ferry"]
  })
}

test "work is ready once freed space alone covers all that's due by then"
    with scenarios, test_tabs {
  play(() => {
    book = example_book()
    book.send_off("M-7655", :scrapped)
    book.promise("M-7412", "06-01")
    add_need(book.kees, "Ferry", 6, due: "09-01")
    add_need(book.kees, "Dredger", 8, due: "04-01")
    expect work_shown(book.kees) == "Ready, Promised"
    add_need(book.kees, "Tug", 1.8, due: "04-01")
    expect work_shown(book.kees) == "Ready, Ready, Promised"
    add_need(book.kees, "Launch", 0.01, due: "04-01")
    expect work_shown(book.kees) == "Short by 0.01 m, Short by 0.01 m, Short by 0.01 m, Promised"
  })
}

test "a model has to leave by the first deadline that those ahead of it don't cover"
    with scenarios, test_tabs {
  play(() => {
    dredger: NeededLength = each(7, 7.4, 7.41)
    book = book_with_three_jobs(dredger: dredger)
    list = book.ann.open_tab("/")
    expect work_shown(book.kees)
      == "Short by {dredger} m, Short by {dredger + 15} m, Short by {dredger + 25} m"
    expect figures(list) == "{dredger + 25} m, 0.00 m, 0.00 m, {dredger + 25} m"

    // Nordkapp's one card brings M-7902 ahead of M-7731.
    tanker = if dredger > 7.4 { "1 Apr" } else { "1 Jun" }
    expect days(list, "to-ask")
      == "M-7412 by 1 Apr, M-7655 by {tanker}, M-7902 by 1 Sept, M-7731 by 1 Jun"
    expect list.count(css(".to-ask .call")) == 3
  })
}

test "the days go by the whole list, and only managers see whom to ring to hurry"
    with scenarios, test_tabs {
  play(() => {
    book = book_with_three_jobs()
    for number in ["M-7412", "M-7655"] { hand_over(book.kees, book.owner_of(number), book.ann_id) }
    hand_over(book.kees, book.owner_of("M-7731"), book.bo_id)
    give_contact(book.ann, book.owner_of("M-7412"), "visser@example.com")
    book.ann.send(Server.contacts.add_note(book.owner_of("M-7412"), "She's at sea.", none))
    anns = book.ann.open_tab("/")
    anns.click("Record answer for M-7412")
    anns.click("They'll collect it")
    anns.type("Collected by", "2027-05-01")
    anns.type("Who told you?", "Mrs Visser")
    expect anns.is_visible("That's too late. It has to leave by 1 Apr 2027.")
    anns.click("Record it")
    expect work_shown(book.kees) == "Short by 7.00 m, Short by 14.60 m, Short by 24.60 m"

    bos = book.bo.open_tab("/?only_mine=true")
    expect days(anns, "to-ask") == "M-7655 by 1 Apr, M-7902 by 1 Sept, M-7731 by 1 Jun"
    expect days(anns, "to-hurry") == "M-7412 by 1 Apr"
    expect anns.is_visible("visser@example.com") and anns.is_visible("She's at sea.")
    expect days(bos, "calls") == "M-7731 by 1 Jun"

    chiefs = book.kees.open_tab("/")
    expect chiefs.texts(css(".to-hurry h3")) == ["Waddenlijn Veerdiensten"]
    expect not chiefs.screen().lower_ascii().contains("visser@")
      and chiefs.count(css(".contact, .note")) == 0
  })
}

test "late collections come earliest first, with one card for each owner"
    with scenarios, test_tabs {
  play(() => {
    book = book_with_three_jobs(dredger: 17)
    book.promise("M-7412", "08-01")
    book.promise("M-7655", "07-01")
    book.promise("M-7731", "04-01")
    book.promise("M-8016", "05-01")
    list = book.ann.open_tab("/")
    expect list.texts(css(".to-hurry h3")) == ["Waddenlijn Veerdiensten", "Nordkapp Tankers"]
    expect days(list, "to-hurry") == "M-8016 by 1 Apr, M-7412 by 1 Apr, M-7655 by 1 Apr"
    expect list.texts(css(".to-hurry .model-list b")) == [
      "To be collected by 1 May 2027",
      "To be collected by 1 Aug 2027",
      "To be collected by 1 Jul 2027",
    ]
    expect too_late(list) == "22.80 m of it is too late"
  })
}
