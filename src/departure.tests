import test_tabs { BrowserTab, css }
import server/scenarios
import ./example { Example }
import ./main { play }
import ./space { add_need }
import ./models

// Fills in the form with the old details of M-7412, and presses Save.
fn enter_night_ferry(book: Example) -> BrowserTab {
  tab = book.kees.open_tab("/models")
  tab.click("Enter a model")
  tab.type("Model number", "m-7412")
  tab.type("Rack", "A")
  tab.type("Ship", "Night ferry")
  tab.type("Owner", "Waddenlijn Veerdiensten")
  tab.type("Shelf length (m)", "7.40")
  tab.type("Date of last test", "2013-04-18")
  tab.click("Save")
  tab
}

test "a collected hull that comes back takes its space, once the chief has said yes"
    with scenarios, test_tabs {
  play(() => {
    book = Example()
    _ = add_need(book.kees, 17)
    book.mark("M-7412", :collected)
    tab = enter_night_ferry(book)
    expect book.kees.send(Server.models.list()).size == 16
    expect tab.screen().contains("M-7412 was collected on 1 Mar 2027.")
    tab.click("No")
    expect book.kees.send(Server.models.list()).size == 16
    expect book.space() == "7.40 freed, 0.00 promised, 9.60 missing"

    tab.click("Save")
    tab.click("Yes, it's back")
    expect book.space() == "0.00 freed, 0.00 promised, 17.00 missing"
    tab.click("Call list")
    expect tab.texts(css(".model-list a")) == ["m-7412 Night ferry", "M-7655 Aframax tanker"]

    tab.click("m-7412 Night ferry")
    tab.click("Mark m-7412 as a mistake")
    expect tab.screen().contains("gives back the 7.40 m that it took")
    tab.click("Yes, mark it")
    expect book.space() == "7.40 freed, 0.00 promised, 9.60 missing"
  })
}
