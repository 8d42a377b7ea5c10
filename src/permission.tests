// A permission to scrap only ever stands under the name that its recorder was shown. These test the
// answer form, and undo.tests has a permission that comes back after a rename.
import calls { Edit }
import test_tabs { BrowserTab, css }
import server/scenarios { wait }
import ./answers
import ./clients { ClientDetails }
import ./helpers/books { Book, example_book }
import ./helpers/samples { says }
import ./helpers/steps { add_need, correct_model, race, rename, seen_now, shown }
import ./main { play }

const waddenlijn = "Waddenlijn Veerdiensten"

type Screen = call_list | model_page | client_page

// Ann opens the answer form for M-7412, and says who told her.
fn open_form(book: Book, screen: Screen) -> BrowserTab {
  add_need(book.kees, "Dredger", 7, due: "04-01")
  tab = book.ann.open_tab(match screen {
    :call_list => "/"
    :model_page => "/models/{book.id("M-7412")}"
    :client_page => "/clients/{book.owner_of("M-7412")}"
  })

  tab.click("Record answer for M-7412")
  tab.type("Who told you?", "Mrs Visser")
  tab
}

fn form_text(tab: BrowserTab) -> Text { tab.texts(css("dialog form")).join(" ") }

test "after a rename, a permission takes a second press, once the form has given the new name"
    with scenarios, test_tabs {
  set_time_limit(2m)
  play(() => {
    book = example_book()
    tab = open_form(book, each(Screen.all))
    tab.click("We may scrap it")
    tab.type("Remark for the workshop", "Save the propeller.")
    has_heard = each(true, false)
    if not has_heard {
      tab.set_network(:late_request(5s))
      tab.click("Record it")
    }

    rename(book.kees, book.owner_of("M-7412"), "Other BV")
    wait(20s)
    tab.set_network(:ok)
    if has_heard { tab.click("Record it") }
    expect book.space() == "0.00 freed, 0.00 promised, 7.00 missing"
    expect form_text(tab).contains("The owner of M-7412 is now Other BV, and not {waddenlijn}.")
    expect tab.is_visible("What did Other BV say?") and tab.is_checked("We may scrap it")
    expect tab.value("Who told you?") == "Mrs Visser"
    expect tab.value("Remark for the workshop") == "Save the propeller."

    tab.click("Record it")
    expect book.space() == "0.00 freed, 7.40 promised, 0.00 missing"
    expect not tab.screen().contains("may not have been saved")
  })
}

test "a rename stops no other answer" with scenarios, test_tabs {
  set_time_limit(2m)
  (choice, date_label, standing) = each(
    ("They'll collect it", "Collected by", "to_collect"),
    ("Book a new test", "Day of the test", "booked"),
    ("Keep it for now", "Keep until", "kept"),
  )
  play(() => {
    book = example_book()
    tab = open_form(book, each(Screen.all))
    tab.click(choice)
    tab.type(date_label, "2027-03-20")
    rename(book.kees, book.owner_of("M-7412"), "Other BV")
    wait(20s)
    tab.click("Record it")
    expect shown(book.kees, book.id("M-7412")).standing.name == standing
  })
}

// What can happen while the form is open.
type Meanwhile = nothing | renamed | respelled | renamed_back | other_owner | new_rack

fn Meanwhile.happen(self, book: Book) {
  (id, owner_id) = (book.id("M-7412"), book.owner_of("M-7412"))
  name = shown(book.kees, id).owner
  match self {
    :nothing => {}
    :renamed => rename(book.kees, owner_id, "New {name}")
    :respelled => rename(book.kees, owner_id, name.upper_ascii())
    :renamed_back => rename(book.kees, owner_id, name.replace("New ", ""))
    :other_owner => correct_model(book.kees, id, it => { it.owner_id = book.owner_of("M-7655") })
    :new_rack => correct_model(book.kees, id, it => { it.rack = "{it.rack}1" })
  }
}

// A heading that changes while she types tells her nothing, so only a refusal counts.
test "a permission is only saved under the name that the form opened with, or last told her" (
  screen: Screen,
  rounds: [(Meanwhile, Meanwhile); 3],
) with scenarios, test_tabs {
  set_time_limit(3m)
  play(() => {
    book = example_book()
    (id, tab) = (book.id("M-7412"), open_form(book, screen))
    tab.click("We may scrap it")
    var told = shown(book.kees, id)
    for (first, second) in rounds[..] + [(Meanwhile.nothing, Meanwhile.nothing)] {
      first.happen(book)
      second.happen(book)
      wait(10s)
      now = shown(book.kees, id)
      if screen is :client_page and now.owner_id != told.owner_id {
        expect not tab.is_visible("Record it")  // The form leaves that page with its hull.
        return
      }

      tab.click("Record it")
      is_saved = shown(book.kees, id).standing == :to_scrap
      expect is_saved == (now.owner == told.owner and now.stamp == told.stamp)
      if is_saved { return }
      expect form_text(tab).contains("is now {now.owner},") == (now.owner != told.owner)
      expect form_text(tab).contains("has changed") == (now.stamp != told.stamp)
      told = now
    }
  })
}

test "of a permission and a rename at the same moment, exactly one is saved" with scenarios {
  play(() => {
    book = example_book()
    (id, owner_id) = (book.id("M-7412"), book.owner_of("M-7412"))
    permitting = Server.answers.record(seen_now(book.ann, id), waddenlijn, says(:scrap))
    change = Edit.of(ClientDetails { name: waddenlijn }, ClientDetails { name: "Other BV" })
    renaming = Server.clients.update(owner_id, change)
    is_saved = race((book.ann, permitting), (book.kees, renaming)).map(status => status == 200)
    model = shown(book.kees, id)
    expect is_saved[0] != is_saved[1] and (model.standing == :to_scrap) == is_saved[0]
    expect (model.owner == waddenlijn) == is_saved[0]
  })
}
