import test_tabs { BrowserTab, css }
import server/scenarios { wait }
import ../share/status { Decision }
import ./account { signed_in }
import ./answers { answer_for }
import ./laboratory { Laboratory }
import ./main { play }
import ./model { march_1 }
import ./space { add_need, figures }

fn asked(tab: BrowserTab) -> Text { tab.texts(css(".to-ask .row-text a")).join(", ") }

test "a new book says why there's nobody to call" with scenarios, test_tabs {
  play(() => {
    expect signed_in("admin")
      .open_tab("/")
      .is_visible("The workshop chief hasn't asked for any space.")
  })
}

test "the list has just enough of the longest idle models, by owner" with scenarios, test_tabs {
  play(() => {
    lab = Laboratory()
    _ = add_need(lab.kees, 16)
    tab = lab.anouk.open_tab("/")
    expect asked(tab) == "Maas Ferries, M-4 ferry, M-3 tug, Fjord Tankers, M-2 tanker"
    expect tab.texts(css(".call .badge")) == ["Would free 8.90 m", "Would free 9.20 m"]
    expect tab.is_visible("Ask 2 owners about 3 models to find 16.00 m.")
    tab.click("Only my clients")
    expect asked(tab) == "Maas Ferries, M-4 ferry, M-3 tug"
  })
}

test "a promise shortens the list, but isn't called free" with scenarios, test_tabs {
  play(() => {
    lab = Laboratory()
    _ = add_need(lab.kees, 9)
    answer_for(lab.anouk, lab.id(:yacht), :collect(march_1))
    tab = lab.anouk.open_tab("/")
    expect asked(tab) == "Maas Ferries, M-4 ferry"
    tab.click("Record answer for M-4")
    tab.click("We may scrap it")
    tab.type("Who told you?", "Mrs Visser")
    tab.click("Record it")
    expect figures(tab) == "9.00 m, 0.00 m, 9.50 m, 0.00 m"
    expect tab.is_visible("Enough is promised, but 9.00 m has yet to be cleared.")
  })
}

test "a model that's booked or kept gives its place to the next" with scenarios, test_tabs {
  play(() => {
    lab = Laboratory()
    _ = add_need(lab.kees, 6)
    answer_for(lab.anouk, lab.id(:ferry), each(Decision.new_test(march_1), Decision.keep(march_1)))
    expect asked(lab.anouk.open_tab("/")) == "Fjord Tankers, M-2 tanker"
  })
}

test "after their dates, a kept model is listed again and a collection is chased"
    with scenarios, test_tabs {
  play(() => {
    lab = Laboratory()
    _ = add_need(lab.kees, 6)
    answer_for(lab.anouk, lab.id(:ferry), :keep(march_1))
    answer_for(lab.anouk, lab.id(:tanker), :collect(march_1))
    wait(15h)
    tab = lab.anouk.open_tab("/")
    expect figures(tab) == "6.00 m, 0.00 m, 0.00 m, 6.00 m"
    expect asked(tab) == "Maas Ferries, M-4 ferry"
    expect tab.texts(css(".to-chase .row-text a")) == ["Fjord Tankers", "M-2 tanker"]
  })
}

test "the list says so if all the idle models are too few" with scenarios, test_tabs {
  play(() => {
    lab = Laboratory()
    _ = add_need(lab.kees, 25)
    expect lab.kees.open_tab("/")
      .is_visible("Even if every idle model goes, 3.90 m will still be missing.")
  })
}
