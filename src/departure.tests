import calls { Edit, Seen }
import test_tabs { BrowserTab, css }
import server/scenarios { kill, start, wait }
import ../share/lengths { ModelLength }
import ./helpers/books { Book, example_book }
import ./helpers/samples { headings }
import ./helpers/screens { days, work_shown }
import ./helpers/steps {
  add_need, answer_for, correct_model, enter_return, mark_as, move_work_in, race, work_called,
}
import ./importing
import ./main { play }
import ./models { ModelForm }
import ./space
import ./workshop { Mark }

test "a number that was scrapped or collected isn't imported, or given to another model"
    with scenarios {
  play(() => {
    book = example_book()
    book.send_off("M-7655", :scrapped)
    book.send_off("M-7412", :collected)
    for (number, how) in [("M-7655", "scrapped"), ("M-7412", "collected")] {
      reason = "{number} was {how} on 1 March 2027"
      rows = "M-1;Tug;Fjord;2;2020-01-02\n{number};Tug;Fjord;2;2020-01-02"
      expect book.kees.send(Server.importing.paste("{headings}{rows}")) fails e
        and e.message.starts_with("Line 3: {reason}")
      expect correct_model(book.kees, book.id("M-8920"), it => {
        it.number = number.lower_ascii()
      }) fails e and e.message.starts_with(reason)
    }

    expect book.kees.send(Server.models.add(ModelForm {
      ..book.form("M-7655"),
      number: "m-7655",
    })) fails e and e.message.starts_with("M-7655 was scrapped on 1 March 2027")

    expect book.kees.send(Server.models.list()).size == 16

    mark_as(book.kees, book.id("M-9304"), :struck_out)
    launch = "M-9304;Pilot launch;Scheepswerf De Kaap;2.10;2024-09-23"
    expect book.kees.send(Server.importing.paste("{headings}{launch}")) == 1
    expect book.space() == "17.20 freed, 0.00 promised, 0.00 missing"
  })
}

// ## Entering a return

// Fills in the form with the old details of M-7412, and presses Save.
fn enter_night_ferry(book: Book, number: Str = "m-7412", tested: Str = "2013-04-18") -> BrowserTab {
  tab = book.kees.open_tab("/models")
  tab.click("Enter a model")
  tab.type("Model number", number)
  tab.type("Rack", "A")
  tab.type("Ship", "Night ferry")
  tab.type("Owner", "Waddenlijn Veerdiensten")
  tab.type("Shelf length (m)", "7.40")
  tab.type("Date of last test", tested)
  tab.click("Save")
  tab
}

test "a collected hull that comes back takes its space, once the chief has said yes"
    with scenarios, test_tabs {
  play(() => {
    book = example_book()
    add_need(book.kees, "Dredger", 17)
    book.send_off("M-7412", :collected)
    tab = enter_night_ferry(book)
    expect book.kees.send(Server.models.list()).size == 16
    expect tab.screen().contains("M-7412 was collected on 1 Mar 2027.")
    tab.click("No")
    expect book.kees.send(Server.models.list()).size == 16
    expect book.space() == "7.40 freed, 0.00 promised, 9.60 missing"

    tab.click("Save")
    tab.click("Yes, it's back")
    expect book.space() == "0.00 freed, 0.00 promised, 17.00 missing"
    tab.click("Call list")
    expect tab.texts(css(".model-list a")) == ["m-7412 Night ferry", "M-7655 Aframax tanker"]

    tab.click("m-7412 Night ferry")
    tab.click("Mark m-7412 as a mistake")
    expect tab.screen().contains("gives back the 7.40 m that it took")
    tab.click("Yes, mark it")
    expect book.space() == "7.40 freed, 0.00 promised, 9.60 missing"
  })
}

test "the page says that a return is in the book, and nothing about unsaved text"
    with scenarios, test_tabs {
  play(() => {
    book = example_book()
    add_need(book.kees, "Dredger", 7, due: "04-01")
    book.send_off("M-7412", :collected)
    expect work_shown(book.kees) == "Ready"
    tab = enter_night_ferry(book)
    if each(false, true) {
      tab.click("No")
      tab.type("Model number", "M-7655")
      tab.click("Save")
      expect tab.is_visible("Another model on the shelves has that number.")
      tab.type("Model number", "M-7412")
      tab.click("Save")
    }

    tab.click("Yes, it's back")
    expect tab.is_visible("The model is in the book.")
    expect not tab.screen().contains("may not have been saved")
    wait(20s)
    expect tab.texts(css("#notices")).all(notice => notice.is_blank())
    expect work_shown(book.kees) == "Short by 7.00 m"
    expect days(book.ann.open_tab("/"), "to-ask").upper_ascii() == "M-7412 BY 1 APR"
  })
}

test "the chief isn't asked about a hull that's already back, or was scrapped since"
    with scenarios, test_tabs {
  play(() => {
    book = example_book()
    book.send_off("M-7412", :collected)
    _ = enter_return(book.kees, book.form("M-7412"))
    is_scrapped = each(false, true)
    if is_scrapped { book.send_off("M-7412", :scrapped) }
    screen = enter_night_ferry(book).screen()
    expect screen.contains(
      if is_scrapped { "was scrapped" } else { "Another model on the shelves" }
    )
    expect not screen.contains("come back?")
  })
}

test "a last test in the future is refused after a shelved number, but before a departed one"
    with scenarios, test_tabs {
  (number, refusal) = each(
    ("M-7412", "The last test can't be in the future."),
    ("M-7655", "The last test can't be in the future."),
    ("M-7731", "Another model on the shelves has that number."),
  )
  play(() => {
    book = example_book()
    book.send_off("M-7412", :collected)
    book.send_off("M-7655", :scrapped)
    tab = enter_night_ferry(book, number: number, tested: "2030-01-01")
    expect tab.is_visible(refusal) and not tab.screen().contains("come back?")
  })
}

test "a return takes only what's really free, and holds it through a restart until it leaves"
    with scenarios, test_tabs {
  play(() => {
    book = example_book()
    book.send_off("M-7412", :collected)
    add_need(book.kees, "Dredger", 5)
    move_work_in(book.kees, "Dredger")
    answer_for(book.ann, book.id("M-7655"), :scrap)
    expect book.space() == "2.40 freed, 9.80 promised, 0.00 missing"
    id = enter_return(book.kees, book.form("M-7412"))
    expect book.space() == "0.00 freed, 9.80 promised, 0.00 missing"
    expect book.ann.open_tab("/models/{id}").texts(css(".timeline p"))
      == ["Came back, and took 2.40 m of the freed space."]

    length: ModelLength = each(7.4, 1)
    correct_model(book.kees, id, it => {
      it.number = "m-7412"
      it.length = length
    })

    kill()
    start([])
    given_back = if length == 1 { "1.40" } else { "0.00" }
    expect book.space() == "{given_back} freed, 9.80 promised, 0.00 missing"
    done = each(Mark.struck_out, Mark.collected, Mark.scrapped)
    book.send_off("m-7412", done)
    freed = if done is :struck_out or length == 1 { "2.40" } else { "7.40" }
    expect book.space() == "{freed} freed, 9.80 promised, 0.00 missing"
  })
}

test "a yes only counts for the last collection, and not once the hull is back or scrapped"
    with scenarios {
  play(() => {
    book = example_book()
    book.send_off("M-7412", :collected)
    first = Seen.of(book.kees.send(Server.models.last_collected("M-7412")))
    late_yes = Server.models.bring_back(book.form("M-7412"), first)
    _ = enter_return(book.kees, book.form("M-7412"))
    expect book.kees.send(late_yes) fails e
      and e.message.starts_with("Another model on the shelves")
    wait(24h)
    book.send_off("M-7412", :collected)
    expect book.kees.send(late_yes) fails e and e.message.contains("collected again")
    expect book.kees.send(Server.models.add(book.form("M-7412"))) fails e
      and e.message.starts_with("M-7412 was collected on 2 March 2027.")
    _ = enter_return(book.kees, book.form("M-7412"))
    book.send_off("M-7412", :scrapped)
    expect enter_return(book.kees, book.form("M-7412")) fails e
      and e.message.starts_with("M-7412 was scrapped")
    expect book.kees.send(
      Server.models.bring_back(ModelForm { ..book.form("M-7412"), number: "M-1" }, first)
    ) fails e and e.kind is :not_found
  })
}

test "a return and new work at the same moment don't both get the freed space" with scenarios {
  play(() => {
    book = example_book()
    book.send_off("M-7412", :collected)
    add_need(book.kees, "Dredger", 5)
    work = Seen.of(work_called(book.kees, "Dredger"))
    collection = Seen.of(book.kees.send(Server.models.last_collected("M-7412")))
    coming_back = Server.models.bring_back(book.form("M-7412"), collection)
    statuses = race((book.kees, Server.space.move_in(work)), (book.kees, coming_back), copies: 2)
    expect statuses[0] == 200 and statuses.count(it => it == 200) == 2
    expect book.space() == "0.00 freed, 0.00 promised, 0.00 missing"
  })
}

// ## Correcting a returned hull's length

fn dredger_comes_back(book: Book, length: ModelLength) {
  _ = enter_return(book.kees, ModelForm { ..book.form("M-7731"), length })
}

// Returns the correction's line of history.
fn resize(book: Book, number: Str, length: ModelLength) -> Text {
  correct_model(book.kees, book.id(number), it => { it.length = length })
  tab = book.kees.open_tab("/models/{book.id(number)}")
  copy tab.texts(css(".timeline p"))[0]
}

test "a returned hull that's made longer takes the difference" with scenarios, test_tabs {
  play(() => {
    book = example_book()
    add_need(book.kees, "Dredger", 7, due: "04-01")
    book.send_off("M-7731", :collected)
    dredger_comes_back(book, 0.82)
    expect book.space() == "7.38 freed, 0.00 promised, 0.00 missing"
    line = resize(book, "M-7731", 8.2)
    expect book.space() == "0.00 freed, 0.00 promised, 7.00 missing"
    expect work_shown(book.kees) == "Short by 7.00 m"
    expect line == "Changed the length from 0.82 m to 8.20 m. That took 7.38 m of the freed space."
    book.send_off("M-7731", each(Mark.collected, Mark.struck_out))
    expect book.space() == "8.20 freed, 0.00 promised, 0.00 missing"
  })
}

test "one that's made shorter gives back what it holds beyond its length"
    with scenarios, test_tabs {
  play(() => {
    book = example_book()
    book.send_off("M-7655", :scrapped)
    book.send_off("M-7731", :collected)
    dredger_comes_back(book, 28)
    expect book.space() == "0.00 freed, 0.00 promised, 0.00 missing"
    line = resize(book, "M-7731", 8.2)
    expect book.space() == "9.80 freed, 0.00 promised, 0.00 missing"
    expect line
      == "Changed the length from 28.00 m to 8.20 m. That gave back 9.80 m of freed space."
  })
}

test "a correction takes only what's really free, and no other kind moves any space"
    with scenarios, test_tabs {
  play(() => {
    book = example_book()
    book.send_off("M-7731", :collected)
    add_need(book.kees, "Dredger", 5)
    move_work_in(book.kees, "Dredger")
    answer_for(book.ann, book.id("M-7655"), :scrap)
    dredger_comes_back(book, 0.82)
    expect book.space() == "2.38 freed, 9.80 promised, 0.00 missing"
    expect resize(book, "M-7731", 8.2).ends_with("That took 2.38 m of the freed space.")
    expect book.space() == "0.00 freed, 9.80 promised, 0.00 missing"
    expect resize(book, "M-7731", 8) == "Changed the length from 8.20 m to 8.00 m."
    expect book.space() == "0.00 freed, 9.80 promised, 0.00 missing"
    expect resize(book, "M-7731", 3).ends_with("That gave back 0.20 m of freed space.")
    expect book.space() == "0.20 freed, 9.80 promised, 0.00 missing"

    correct_model(book.kees, book.id("M-7731"), it => { it.rack = "C" })
    expect resize(book, "M-7412", 9) == "Changed the length from 7.40 m to 9.00 m."
    expect book.space() == "0.20 freed, 9.80 promised, 0.00 missing"
  })
}

test "a correction and new work at the same moment don't both get the freed space" with scenarios {
  play(() => {
    book = example_book()
    book.send_off("M-7731", :collected)
    dredger_comes_back(book, 0.82)
    add_need(book.kees, "Dredger", 5)
    work = Seen.of(work_called(book.kees, "Dredger"))
    (id, saved) = (book.id("M-7731"), book.form("M-7731"))
    correcting = Server.models.correct(id, Edit.of(saved, ModelForm { ..saved, length: 8.2 }))
    expect race((book.kees, Server.space.move_in(work)), (book.kees, correcting)) == [200, 200]
    expect book.space() == "0.00 freed, 0.00 promised, 0.00 missing"
  })
}
