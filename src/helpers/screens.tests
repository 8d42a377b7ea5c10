// Reads back what a page shows, and fills in the forms that several subjects' tests use.
import test_tabs { BrowserTab, css }
import server/scenarios { TestClient }

pub fn sign_in_by_form(tab: BrowserTab, name: Str, password: Str) {
  tab.type("Email", "{name}@example.com")
  tab.type("Password", password)
  tab.click("Sign in")
}

// What the open dialog says, under its heading.
pub fn question(tab: BrowserTab) -> Text { tab.texts(css("dialog p")).join(" ") }

// Needed, freed, promised and still to find.
pub fn figures(tab: BrowserTab) -> Text { tab.texts(css(".figure")).join(", ") }

pub fn bar(tab: BrowserTab) -> List<Text?> {
  [tab.attribute(css("span.freed"), "style"), tab.attribute(css("span.promised"), "style")]
}

// The models in a part of the call list, as in "M-7412 by 1 Apr".
pub fn days(tab: BrowserTab, part: Str) -> Text {
  (names, limits) = (tab.texts(css(".{part} .model-list a")), tab.texts(css(".{part} .leave-by")))
  expect names.size == limits.size
  lines: List<Text> = List.filled_by(names.size, i => {
    "{names[i].cut(' ').0} {limits[i].replace("Has to leave ", "").replace(" 2027", "")}"
  })

  lines.join(", ")
}

// What the workshop shows for each piece of work, soonest first.
pub fn work_shown(user: TestClient) -> Text {
  tab = user.open_tab("/workshop")
  shown = tab.texts(css(".needs .standing")).join(", ")
  tab.close()
  shown
}
