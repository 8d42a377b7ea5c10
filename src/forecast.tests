// Finding the space by the day that it's needed, as the people who use the page see it.
import calls { Edit, Seen }
import email { Email }
import test_tabs { BrowserTab, css }
import server/scenarios { wait }
import ../share/lengths { NeededLength }
import ./contacts { ContactForm }
import ./helpers/books { Book, example_book }
import ./helpers/samples { date }
import ./helpers/screens { bar, days, figures, question, work_shown }
import ./helpers/steps { add_need, answer_for, hand_over, race, shown, work_called }
import ./main { play }
import ./space { Warning }

fn too_late(tab: BrowserTab) -> Text { tab.texts(css(".gauge .too-late")).join(", ") }

fn three_jobs(dredger: NeededLength = 7) -> Book {
  book = example_book()
  add_need(book.kees, "Tanker", 10, due: "09-01")
  add_need(book.kees, "Dredger", dredger, due: "04-01")
  add_need(book.kees, "Ferry", 15, due: "06-01")
  book
}

test "a collection only counts for a deadline on or after its day" with scenarios, test_tabs {
  play(() => {
    book = example_book()
    add_need(book.kees, "Dredger", 17, due: "04-01")
    book.send_off("M-7412", :collected)
    book.promise("M-7655", each("12-01", "04-02"))
    list = book.ann.open_tab("/")
    expect figures(list) == "17.00 m, 7.40 m, 9.80 m, 9.60 m"
    expect too_late(list) == "9.80 m of it is too late"
    expect bar(list) == ["width: 43.5%;", "width: 0%;"]
    expect work_shown(book.kees) == "Short by 9.60 m"
    expect days(list, "to-ask") == "M-7731 by 1 Apr, M-7902 by 1 Apr"
    expect days(list, "to-hurry") == "M-7655 by 1 Apr"

    if each(true, false) {
      book.promise("M-7655", "04-01")
    } else {
      answer_for(book.ann, book.id("M-7655"), :scrap)
    }

    wait(10s)
    expect figures(list) == "17.00 m, 7.40 m, 9.80 m, 0.00 m" and too_late(list) == ""
    expect bar(list) == ["width: 43%;", "width: 57%;"]
    expect days(list, "to-ask") == "" and not list.is_visible("Ask to collect sooner")
    expect work_shown(book.kees) == "Promised"
  })
}

test "the bar keeps a gap for the last centimetre" with scenarios, test_tabs {
  play(() => {
    book = example_book()
    add_need(book.kees, "Dredger", 7.41, due: "04-01")
    book.send_off("M-7412", :collected)
    expect bar(book.kees.open_tab("/")) == ["width: 97%;", "width: 0%;"]
  })
}

test "the largest shortage is to be found, even if it isn't the last" with scenarios, test_tabs {
  play(() => {
    book = example_book()
    add_need(book.kees, "Dredger", 12, due: "04-01")
    add_need(book.kees, "Ferry", 3, due: "09-01")
    book.promise("M-7902", "06-01")
    list = book.ann.open_tab("/")
    expect figures(list) == "15.00 m, 0.00 m, 11.30 m, 12.00 m"
    expect too_late(list) == "11.30 m of it is too late"
    expect work_shown(book.kees) == "Short by 12.00 m, Short by 3.70 m"
    expect days(list, "to-ask") == "M-7412 by 1 Apr, M-7655 by 1 Apr"
    add_need(book.kees, "Tug", 1, due: "04-01")
    expect work_shown(book.kees) == "Short by 13.00 m, Short by 13.00 m, Short by 4.70 m"
  })
}

test "overdue work is due today, so a late collection counts on its own day only"
    with scenarios, test_tabs {
  play(() => {
    book = example_book()
    add_need(book.kees, "Dredger", 7, due: "03-10")
    book.promise("M-7412", "03-15")
    wait(240h)
    list = book.ann.open_tab("/")
    expect figures(list) == "7.00 m, 0.00 m, 7.40 m, 7.00 m"
    expect days(list, "to-ask") == "M-7655 by 11 Mar"
      and days(list, "to-hurry") == "M-7412 by 11 Mar"
    list.close()

    wait(96h)
    on_the_day = book.ann.open_tab("/")
    expect figures(on_the_day) == "7.00 m, 0.00 m, 7.40 m, 0.00 m"
    expect work_shown(book.kees) == "Promised"
    on_the_day.close()

    wait(24h)
    missed = book.ann.open_tab("/")
    expect figures(missed) == "7.00 m, 0.00 m, 0.00 m, 7.00 m" and too_late(missed) == ""
    expect days(missed, "to-ask") == "M-7655 by 16 Mar"
    expect missed.texts(css(".model-list a")) == ["M-7412 Night ferry", "M-7655 Aframax tanker"]
    expect missed.texts(css(".to-chase .model-list a")) == ["M-7412 Night ferry"]
  })
}

test "work is ready once freed space alone covers all that's due by then"
    with scenarios, test_tabs {
  play(() => {
    book = example_book()
    book.send_off("M-7655", :scrapped)
    book.promise("M-7412", "06-01")
    add_need(book.kees, "Ferry", 6, due: "09-01")
    add_need(book.kees, "Dredger", 8, due: "04-01")
    expect work_shown(book.kees) == "Ready, Promised"
    add_need(book.kees, "Tug", 1.8, due: "04-01")
    expect work_shown(book.kees) == "Ready, Ready, Promised"
    add_need(book.kees, "Launch", 0.01, due: "04-01")
    expect work_shown(book.kees) == "Short by 0.01 m, Short by 0.01 m, Short by 0.01 m, Promised"
  })
}

test "a model has to leave by the first deadline that those ahead of it don't cover"
    with scenarios, test_tabs {
  play(() => {
    dredger: NeededLength = each(7, 7.4, 7.41)
    book = three_jobs(dredger: dredger)
    list = book.ann.open_tab("/")
    expect work_shown(book.kees)
      == "Short by {dredger} m, Short by {dredger + 15} m, Short by {dredger + 25} m"
    expect figures(list) == "{dredger + 25} m, 0.00 m, 0.00 m, {dredger + 25} m"

    // Nordkapp's one card brings M-7902 ahead of M-7731.
    tanker = if dredger > 7.4 { "1 Apr" } else { "1 Jun" }
    expect days(list, "to-ask")
      == "M-7412 by 1 Apr, M-7655 by {tanker}, M-7902 by 1 Sept, M-7731 by 1 Jun"
    expect list.count(css(".to-ask .call")) == 3
  })
}

fn give_contact(book: Book, number: Str, address: Str) {
  entered = ContactForm { person: "Mrs Visser", email: Email.read(address) }
  _ = book.ann.send(Server.contacts.update(book.owner_of(number), Edit.of(ContactForm {}, entered)))
}

test "the days go by the whole list, and only managers see whom to ring to hurry"
    with scenarios, test_tabs {
  play(() => {
    book = three_jobs()
    for number in ["M-7412", "M-7655"] { hand_over(book.kees, book.owner_of(number), book.ann_id) }
    hand_over(book.kees, book.owner_of("M-7731"), book.bo_id)
    give_contact(book, "M-7412", "visser@example.com")
    book.ann.send(Server.contacts.add_note(book.owner_of("M-7412"), "She's at sea.", none))
    anns = book.ann.open_tab("/")
    anns.click("Record answer for M-7412")
    anns.click("They'll collect it")
    anns.type("Collected by", "2027-05-01")
    anns.type("Who told you?", "Mrs Visser")
    expect anns.is_visible("That's too late. It has to leave by 1 Apr 2027.")
    anns.click("Record it")
    expect work_shown(book.kees) == "Short by 7.00 m, Short by 14.60 m, Short by 24.60 m"

    bos = book.bo.open_tab("/?only_mine=true")
    expect days(anns, "to-ask") == "M-7655 by 1 Apr, M-7902 by 1 Sept, M-7731 by 1 Jun"
    expect days(anns, "to-hurry") == "M-7412 by 1 Apr"
    expect anns.is_visible("visser@example.com") and anns.is_visible("She's at sea.")
    expect days(bos, "calls") == "M-7731 by 1 Jun"

    chiefs = book.kees.open_tab("/")
    expect chiefs.texts(css(".to-hurry h3")) == ["Waddenlijn Veerdiensten"]
    expect not chiefs.screen().lower_ascii().contains("visser@")
      and chiefs.count(css(".contact, .note")) == 0
  })
}

test "late collections come earliest first, with one card for each owner"
    with scenarios, test_tabs {
  play(() => {
    book = three_jobs(dredger: 17)
    book.promise("M-7412", "08-01")
    book.promise("M-7655", "07-01")
    book.promise("M-7731", "04-01")
    book.promise("M-8016", "05-01")
    list = book.ann.open_tab("/")
    expect list.texts(css(".to-hurry h3")) == ["Waddenlijn Veerdiensten", "Nordkapp Tankers"]
    expect days(list, "to-hurry") == "M-8016 by 1 Apr, M-7412 by 1 Apr, M-7655 by 1 Apr"
    expect list.texts(css(".to-hurry .model-list b")) == [
      "To be collected by 1 May 2027",
      "To be collected by 1 Aug 2027",
      "To be collected by 1 Jul 2027",
    ]
    expect too_late(list) == "22.80 m of it is too late"
  })
}

test "a form for a late collection stays open when it's no longer too late"
    with scenarios, test_tabs {
  play(() => {
    book = example_book()
    add_need(book.kees, "Dredger", 7, due: "04-01")
    book.promise("M-7412", "05-01")
    list = book.bo.open_tab("/")
    list.click("Record answer for M-7412")
    list.click("They'll collect it")
    list.type("Collected by", "2027-03-20")
    answer_for(book.ann, book.id("M-7655"), :scrap)
    wait(20s)
    list.type("Who told you?", "Mrs Visser")
    list.click("Record it")
    expect shown(book.bo, book.id("M-7412")).collection_day() == date("2027-03-20")
    expect list.count(css(".call")) == 0 and not list.screen().contains("may not have been saved")
  })
}

fn letter(tab: BrowserTab, address: Str) -> Text {
  link = tab.attribute(address, "href") else panic("there's no such link")
  (link.cut_text("&body=").1 else panic("the link has no letter")).percent_decode() else never
}

test "an email gives each model's day, asks to collect sooner if need be, and names no work"
    with scenarios, test_tabs {
  play(() => {
    book = three_jobs()
    give_contact(book, "M-7655", "olsen@example.com")
    give_contact(book, "M-7412", "visser@example.com")
    list = book.ann.open_tab("/")
    expect letter(list, "olsen@example.com") == """
      Dear Mrs Visser,

      We're still storing the following for you:
      - M-7655 Aframax tanker, last tested on 2 Oct 2014. It has to leave by 1 Jun 2027.
      - M-7902 LNG carrier, last tested on 16 Feb 2016. It has to leave by 1 Sept 2027.

      Would you like to book a new test, arrange a collection, or give us permission to scrap?
      We scrap nothing without your permission.

      Kind regards,
      Ann
      """

    book.promise("M-7412", "05-01")
    wait(10s)
    expect letter(list, "visser@example.com") == """
      Dear Mrs Visser,

      We're still storing the following for you:
      - M-7412 Night ferry, to be collected by 1 May 2027. It has to leave by 1 Apr 2027.

      We need the space sooner than was agreed. Could you arrange an earlier collection?
      We scrap nothing without your permission.

      Kind regards,
      Ann
      """
  })
}

test "in both parts, the form only warns of a collection after the model's own day"
    with scenarios, test_tabs {
  (number, last_day, next_day) =
    each(("M-7412", "2027-04-01", "2027-04-02"), ("M-7731", "2027-06-01", "2027-06-02"))
  play(() => {
    book = three_jobs()
    book.promise("M-7412", "05-01")
    list = book.ann.open_tab("/")
    list.click("Record answer for {number}")
    list.type("Day of the test", next_day)
    expect list.count(css("dialog .warning")) == 0
    list.click("They'll collect it")
    expect list.count(css("dialog .warning")) == 1
    list.type("Collected by", last_day)
    expect list.count(css("dialog .warning")) == 0

    // The form follows a colleague's change to the model, and still knows its day.
    answer_for(book.bo, book.id(number), :keep(date("2027-03-05")))
    wait(20s)
    list.type("Collected by", next_day)
    expect list.count(css("dialog .warning")) == 1

    list.click("We may scrap it")
    list.click("They'll collect it")
    expect list.value("Collected by") == "" and list.count(css("dialog .warning")) == 0
  })
}

fn advice_on(list: BrowserTab, day: Str) -> Text {
  list.type("Collected by", "2027-{day}")
  list.texts(css("dialog .alert")).join(" ")
}

test "the form says when a collection that meets its model's day would help more if it were sooner"
    with scenarios, test_tabs {
  play(() => {
    book = three_jobs()

    // The models ahead of M-7731 are Bo's, so Ann's own list doesn't show 1 April.
    for number in ["M-7412", "M-7655"] { hand_over(book.kees, book.owner_of(number), book.bo_id) }
    list = book.ann.open_tab(each("/", "/?only_mine=true"))
    list.click("Record answer for M-7731")
    list.type("Day of the test", "2027-04-02")
    expect list.count(css("dialog .alert")) == 0

    list.click("They'll collect it")
    sooner = "Space is already short on 1 Apr 2027. Collecting by then would help more."
    expect advice_on(list, "04-01") == ""
    expect advice_on(list, "06-02") == "That's too late. It has to leave by 1 Jun 2027."
    expect advice_on(list, "04-02") == sooner and advice_on(list, "06-01") == sooner
    list.type("Who told you?", "Mrs Visser")
    list.click("Record it")
    expect days(list, "to-hurry") == "M-7731 by 1 Apr"
  })
}

test "the form doesn't ask for a collection by a deadline that has no shortage"
    with scenarios, test_tabs {
  play(() => {
    book = three_jobs()
    answer_for(book.ann, book.id("M-7412"), :scrap)
    list = book.ann.open_tab("/")
    list.click("Record answer for M-7731")
    list.click("They'll collect it")
    expect advice_on(list, "04-02") == "" and advice_on(list, "06-01") == ""
  })
}

// ## Moving in out of turn

// Dredger is counting on 8 m of the 9.8 m that's freed.
fn dredger_then_ferry() -> Book {
  book = example_book()
  book.send_off("M-7655", :scrapped)
  add_need(book.kees, "Dredger", 8, due: "04-01")
  add_need(book.kees, "Ferry", 6, due: "09-01")
  book
}

const ferry_takes = "It takes 6.00 m of the 9.80 m that's been freed."
const dredger_loses = "Dredger would be 4.20 m short on 1 Apr 2027."

test "the chief is told what moving in out of turn would cost, and may go on"
    with scenarios, test_tabs {
  play(() => {
    book = dredger_then_ferry()
    book.promise("M-7412", "06-01")
    tab = book.kees.open_tab("/workshop")
    tab.click("Move in Dredger")
    expect question(tab) == "It takes 8.00 m of the 9.80 m that's been freed."
    tab.click("Cancel")
    tab.click("Move in Ferry")
    expect question(tab) == "{dredger_loses} {ferry_takes}"
    tab.click("Yes, it has")
    expect figures(tab) == "8.00 m, 3.80 m, 7.40 m, 4.20 m"
    tab.click("Call list")
    expect days(tab, "to-ask") == "M-7731 by 1 Apr" and days(tab, "to-hurry") == "M-7412 by 1 Apr"
  })
}

test "a yes saves nothing if a warning has appeared since the question" with scenarios, test_tabs {
  play(() => {
    book = dredger_then_ferry()
    answer_for(book.ann, book.id("M-7731"), :scrap)
    tab = book.kees.open_tab("/workshop")
    tab.click("Move in Ferry")
    expect question(tab) == ferry_takes
    answer_for(book.ann, book.id("M-7731"), :new_test(date("2027-05-01")))
    wait(each(0s, 20s))  // The page may have heard of it, or not.
    tab.click("Yes, it has")
    expect tab.screen().contains("Ferry isn't marked as moved in.")
    expect figures(tab) == "14.00 m, 9.80 m, 0.00 m, 4.20 m"

    tab.click("Move in Ferry")
    expect question(tab) == "{dredger_loses} {ferry_takes}"
    tab.click("Yes, it has")
    expect figures(tab) == "8.00 m, 3.80 m, 0.00 m, 4.20 m"
  })
}

fn warning_on(book: Book, title: Str) -> Warning? {
  book.kees.send(Server.space.warning(work_called(book.kees, title).id))
}

// What happens while the chief reads that Dredger would be short.
table Meanwhile | stops_a_yes: Bool {
  less_short    | true
  more_short    | true
  sooner_work   | true
  no_more_short | false
  late_promise  | false
}

test "a yes counts unless the warning has become another one" with scenarios, test_tabs {
  play(() => {
    (book, meanwhile) = (dredger_then_ferry(), each(Meanwhile.all))
    tab = book.kees.open_tab("/workshop")
    tab.click("Move in Ferry")
    match meanwhile {
      :less_short => book.promise("M-9304", "04-01")
      :more_short => add_need(book.kees, "Tug", 1, due: "03-20")
      :sooner_work => add_need(book.kees, "Tug", 4, due: "03-20")
      :no_more_short => book.promise("M-7412", "04-01")
      :late_promise => book.promise("M-7412", "04-02")
    }

    wait(20s)
    tab.click("Yes, it has")
    expect tab.screen().contains("Ferry isn't marked as moved in.") == meanwhile.stops_a_yes
    expect book.space().starts_with(if meanwhile.stops_a_yes { "9.80 freed" } else { "3.80 freed" })
  })
}

test "the warning is about the first deadline that loses, and all of its work"
    with scenarios, test_tabs {
  play(() => {
    book = dredger_then_ferry()
    add_need(book.kees, "Launch", 3.8, due: "03-10")
    add_need(book.kees, "Tug", 1, due: "04-01")
    add_need(book.kees, "Barge", 2, due: "05-01")
    tab = book.kees.open_tab("/workshop")
    tab.click("Move in Ferry")
    expect question(tab) == "Dredger and Tug would be 9.00 m short on 1 Apr 2027. {ferry_takes}"
    expect warning_on(book, "Tug") is none
  })
}

test "work that takes nothing, or is as overdue as the rest, brings no warning" with scenarios {
  play(() => {
    book = example_book()
    add_need(book.kees, "Dredger", 8, due: "03-01")
    add_need(book.kees, "Ferry", 6, due: "03-02")
    expect warning_on(book, "Ferry") is none
    book.send_off("M-7655", :scrapped)
    expect warning_on(book, "Ferry")?.shortage == 4.2
    wait(48h)
    expect warning_on(book, "Ferry") is none
  })
}

test "two moves at once can't take between them what earlier work was counting on" with scenarios {
  play(() => {
    book = example_book()
    book.send_off("M-7655", :scrapped)
    add_need(book.kees, "Dredger", 5, due: "04-01")
    add_need(book.kees, "Ferry", 3, due: "09-01")
    add_need(book.kees, "Tug", 3, due: "09-01")
    moving = ["Ferry", "Tug"].map(
      title => Server.space.move_in(Seen.of(work_called(book.kees, title)), none)
    )
    expect race((book.kees, moving[0]), (book.kees, moving[1])).sorted() == [200, 400]
    expect book.space().starts_with("6.80 freed")
  })
}
