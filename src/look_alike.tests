// Names and numbers that only differ in how their spaces and dashes were typed.
import test_tabs { css }
import server/scenarios
import ./clients
import ./helpers/books { Book, example_book }
import ./helpers/samples { characters_with, headings }
import ./helpers/steps { add_client, add_need, correct_model, enter_return, rename }
import ./importing
import ./main { play }
import ./models { ModelForm }
import ./workshop { Mark }

const name_is_taken = "There's already a client with that name."

// Imports a 4 m hull.
fn import_one(book: Book, number: Str, owner: Str = "Nordkapp Tankers") {
  _ = book.kees.send(Server.importing.paste("{headings}\"{number}\";Tug;\"{owner}\";4;1-3-2020"))
}

test "a doubled or no-break space makes no second client" with scenarios, test_tabs {
  play(() => {
    book = example_book()
    rows = [
      "M-7001;Shuttle tanker;Nordkapp  Tankers;6;1-3-2010",
      "M-7002;Product tanker;Nordkapp\u{a0}Tankers;5;1-3-2011",
    ]
    _ = book.kees.send(Server.importing.paste("{headings}{rows.join("\n")}"))
    expect book.kees.send(Server.clients.list()).size == 8
    add_need(book.kees, "Hall", 25, due: "04-01")
    tab = book.ann.open_tab("/")
    expect tab.is_visible("Ask 2 owners about 4 models to find 25.00 m.")
    expect tab.texts(css(".call h3")) == ["Nordkapp Tankers", "Waddenlijn Veerdiensten"]
    expect tab.texts(css(".call .badge")) == ["Would free 20.80 m", "Would free 7.40 m"]

    expect add_client(book.kees, "Breskens  Offshore") fails e and e.message == name_is_taken
    expect rename(book.kees, book.owner_of("M-8348"), "Breskens  Offshore") fails e
      and e.message == name_is_taken
    _ = add_client(book.kees, "BreskensOffshore")
  })
}

test "a used number doesn't get in again with other spaces or dashes" with scenarios {
  play(() => {
    book = example_book()
    for number in ["M 100", "M 200", "M 300"] { import_one(book, number) }
    for number in ["M 100", "M-7412"] { book.send_off(number, :scrapped) }
    book.send_off("M 200", :collected)
    for (number, reason) in [
      ("M\u{a0}100", "M 100 was scrapped"),
      ("M  200", "M 200 was collected"),
      ("M  300", "Another model on the shelves has that number."),
      ("M\u{2011}7412", "M-7412 was scrapped"),
      ("M\u{2013}7412", "M-7412 was scrapped"),
      ("M-7412\u{200b}", "M-7412 was scrapped"),
    ] {
      expect import_one(book, number) fails e and e.message.starts_with("Line 2: {reason}")
      expect correct_model(book.kees, book.id("M-8920"), it => { it.number = number }) fails e
        and e.message.starts_with(reason)
    }

    expect book.space() == "15.40 freed, 0.00 promised, 0.00 missing"
    entered = ModelForm { ..book.form("M 200"), number: "M  200" }
    expect book.kees.send(Server.models.is_return(entered))
    _ = enter_return(book.kees, entered)
    expect book.space() == "11.40 freed, 0.00 promised, 0.00 missing"
  })
}

test "the model form finds an owner whose name was saved with other spaces"
    with scenarios, test_tabs {
  play(() => {
    book = example_book()
    _ = add_client(book.kees, "Maas  Lines")
    tab = book.kees.open_tab("/models")
    tab.click("Enter a model")
    tab.click("Owner")
    for key in ["M", "a", "a", "s", "space", "L"] { tab.press(key) }
    expect tab.texts(css("[role=option]")) == ["Maas Lines"]
  })
}

// Other ways to type a text that has a space and a hyphen in it.
fn look_alikes(text: Str) -> List<Text> {
  var all = characters_with("Dash").map(dash => text.replace("-", dash))
  for space in characters_with("White_Space") {
    all.push(text.replace(" ", space))
    all.push("{space}{text.replace(" ", "{space} {space}")}{space}")
  }

  for unseen in ["\u{200b}", "\u{ad}", "\u{2060}", "\u{feff}"] {
    for at in 0..=text.size { all.push("{text[..at]}{unseen}{text[at..]}") }
    all.push(
      "{unseen} {text.lower_ascii().replace(" ", " {unseen}\u{a0}").replace("-", "\u{2014}")}"
    )
  }

  all
}

test "however a client's name is typed, no route makes a second client of it" with scenarios {
  set_time_limit(2m)
  play(() => {
    book = example_book()
    (id, other_id) = (add_client(book.kees, "De Rijn-Maas"), book.owner_of("M-8348"))
    for i, name in look_alikes("De Rijn-Maas") {
      expect add_client(book.kees, name) fails e and e.message == name_is_taken
      expect rename(book.kees, other_id, name) fails e and e.message == name_is_taken
      import_one(book, "N-{i}", owner: name)
    }

    expect book.kees.send(Server.clients.list()).size == 9
    expect book.kees.send(Server.models.owned_by(id)).size == look_alikes("De Rijn-Maas").size

    // Their own name can be typed afresh, and these are other names.
    rename(book.kees, id, "De  Rijn\u{2013}Maas")
    for name in ["DeRijn-Maas", "De Rijn Maas", "De-Rijn-Maas", "De Rijn - Maas", "De Rijn--Maas"] {
      _ = add_client(book.kees, name)
    }
  })
}

test "however a used number is typed, no route gives it to another hull" with scenarios {
  set_time_limit(2m)
  (done, reason) = each(
    (some(Mark.scrapped), "was scrapped"),
    (some(Mark.collected), "was collected"),
    (none, "Another model on the shelves"),
  )
  play(() => {
    book = example_book()
    used = each("M 1-A", "M\u{a0}1\u{2011}A")
    import_one(book, used)
    if done is some(mark) { book.send_off(used, mark) }
    (id, saved) = (book.id("M-8920"), book.form("M-8920"))
    for number in look_alikes("M 1-A") {
      entered = ModelForm { ..saved, number }
      expect import_one(book, number) fails e and e.message.contains(reason)
      expect book.kees.send(Server.models.add(entered)) fails e and e.message.contains(reason)
      expect correct_model(book.kees, id, it => { it.number = number }) fails e
        and e.message.contains(reason)
      expect book.kees.send(Server.models.is_return(entered)) == (done == :collected)
    }
  })
}
