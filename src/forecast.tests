// Finding the space by the day that it's needed, as the people who use the page see it.
import test_tabs { BrowserTab, css }
import server/scenarios { wait }
import ./answers { answer_for }
import ./example { Example }
import ./main { play }
import ./space { bar, figures }

fn too_late(tab: BrowserTab) -> Text { tab.texts(css(".gauge .too-late")).join(", ") }

// What the workshop shows for each piece of work, soonest first.
fn workshop(book: Example) -> Text {
  tab = book.kees.open_tab("/workshop")
  shown = tab.texts(css(".needs .standing")).join(", ")
  tab.close()
  shown
}

test "a collection only counts for a deadline on or after its day" with scenarios, test_tabs {
  play(() => {
    book = Example()
    book.need("Dredger", 17, "04-01")
    book.mark("M-7412", :collected)
    book.promise("M-7655", each("12-01", "04-02"))
    list = book.ann.open_tab("/")
    expect figures(list) == "17.00 m, 7.40 m, 9.80 m, 9.60 m"
    expect too_late(list) == "9.80 m of it is too late"
    expect bar(list) == ["width: 43.5%;", "width: 0%;"]
    expect workshop(book) == "Short by 9.60 m"

    if each(true, false) {
      book.promise("M-7655", "04-01")
    } else {
      answer_for(book.ann, book.id("M-7655"), :scrap)
    }

    wait(10s)
    expect figures(list) == "17.00 m, 7.40 m, 9.80 m, 0.00 m" and too_late(list) == ""
    expect bar(list) == ["width: 43%;", "width: 57%;"]
    expect workshop(book) == "Promised"
  })
}

test "the bar keeps a gap for the last centimetre" with scenarios, test_tabs {
  play(() => {
    book = Example()
    book.need("Dredger", 7.41, "04-01")
    book.mark("M-7412", :collected)
    expect bar(book.kees.open_tab("/")) == ["width: 97%;", "width: 0%;"]
  })
}

test "the largest shortage is to be found, even if it isn't the last" with scenarios, test_tabs {
  play(() => {
    book = Example()
    book.need("Dredger", 12, "04-01")
    book.need("Ferry", 3, "09-01")
    book.promise("M-7902", "06-01")
    list = book.ann.open_tab("/")
    expect figures(list) == "15.00 m, 0.00 m, 11.30 m, 12.00 m"
    expect too_late(list) == "11.30 m of it is too late"
    expect workshop(book) == "Short by 12.00 m, Short by 3.70 m"
    book.need("Tug", 1, "04-01")
    expect workshop(book) == "Short by 13.00 m, Short by 13.00 m, Short by 4.70 m"
  })
}

test "overdue work is due today, so a late collection counts on its own day only"
    with scenarios, test_tabs {
  play(() => {
    book = Example()
    book.need("Dredger", 7, "03-10")
    book.promise("M-7412", "03-15")
    wait(240h)
    list = book.ann.open_tab("/")
    expect figures(list) == "7.00 m, 0.00 m, 7.40 m, 7.00 m"
    list.close()

    wait(96h)
    on_the_day = book.ann.open_tab("/")
    expect figures(on_the_day) == "7.00 m, 0.00 m, 7.40 m, 0.00 m"
    expect workshop(book) == "Promised"
    on_the_day.close()

    wait(24h)
    missed = book.ann.open_tab("/")
    expect figures(missed) == "7.00 m, 0.00 m, 0.00 m, 7.00 m" and too_late(missed) == ""
  })
}

test "work is ready once freed space alone covers all that's due by then"
    with scenarios, test_tabs {
  play(() => {
    book = Example()
    book.mark("M-7655", :scrapped)
    book.promise("M-7412", "06-01")
    book.need("Ferry", 6, "09-01")
    book.need("Dredger", 8, "04-01")
    expect workshop(book) == "Ready, Promised"
    book.need("Tug", 1.8, "04-01")
    expect workshop(book) == "Ready, Ready, Promised"
    book.need("Launch", 0.01, "04-01")
    expect workshop(book) == "Short by 0.01 m, Short by 0.01 m, Short by 0.01 m, Promised"
  })
}
