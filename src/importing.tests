import test_tabs { css }
import server/saved_state
import server/scenarios
import ./clients
import ./helpers/books { example_book }
import ./helpers/samples { book_with_twins, headings }
import ./helpers/steps { add_client }
import ./helpers/team { chief, manager }
import ./main { play }
import ./models

test "the chief pastes a Dutch sheet, and its owners are found or added" with scenarios, test_tabs {
  play(() => {
    kees = chief()
    _ = add_client(kees, "Maas Ferries")
    tab = kees.open_tab("/models")
    tab.click("Import a list")
    pasted = "{headings}M-1;Ferry;maas ferries;6,5;4-3-2019\n;;;;\nM-2;Tug;Fjord;2.4;2020-01-02"
    tab.type("Rows from a spreadsheet", pasted.replace(";", each(";", "\t")))
    tab.click("Import")
    expect tab.texts(css("tbody td")).join("|")
      == "M-1 Ferry|Maas Ferries||6.50 m|4 Mar 2019|Idle|M-2 Tug|Fjord||2.40 m|2 Jan 2020|Idle"
  })
}

test "one bad row stops the whole import, and is pointed out" with scenarios {
  play(() => {
    kees = chief()
    for (row, reason) in [
      ("M-2;Tug;Fjord;240;2020-01-02", "“240” won't do under “length”."),
      ("M-2;Tug;Fjord;2;1/2/2020", "“1/2/2020” won't do under “last tested”."),
      ("M-2;Tug;Fjord;2;1-2-20", "Write the year of the last test in full."),
      ("m-1;Tug;Fjord;2;2020-01-02", "Another model on the shelves has that number."),
      ("M-2;Tug", "It doesn't fit the columns of the first line."),
    ] {
      expect kees.send(
        Server.importing.paste("{headings}M-1;Ferry;Maas;6;2019-03-04\n{row}")
      ) fails e and e.message == "Line 3: {reason} Nothing was imported."
    }

    expect kees.send(Server.models.list()).is_empty()
      and kees.send(Server.clients.list()).is_empty()
  })
}

test "an import needs its headings, a row, and the chief" with scenarios {
  play(() => {
    kees = chief()
    expect kees.send(Server.importing.paste("M-1;Ferry")) fails e
      and e.message.contains("no column called “number”")
    expect kees.send(Server.importing.paste(headings)) fails e and e.message.contains("no rows")
    expect manager().send(Server.importing.paste(headings)) fails e and e.kind is :forbidden
  })
}

test "two ditto marks don't swallow the row between them" with scenarios {
  play(() => {
    kees = chief()
    pasted = """
      Number;Ship;Owner;Length;Rack;Last tested
      M-1;Ferry;Maas;6,5;A;1-3-2019
      M-2;Tug;Maas;2;";1-3-2010
      M-3;Barge;Fjord;9;";1-3-2024
      """
    expect kees.send(Server.importing.paste(pasted.replace(";", "\t"))) fails e
      and e.message.starts_with("Line 3: A quotation mark isn't closed in its cell.")
    expect kees.send(Server.models.list()).is_empty()
  })
}

test "a saved file's ditto mark doesn't become a client" with scenarios, test_tabs {
  play(() => {
    book = example_book()
    rows = [
      "Number,Ship,Owner,Length,Rack,Last tested",
      "D-1,Ferry,Maas Lines,6.5,A,1-3-2019",
      `D-2,Tug,"""",4,A,1-3-2010`,
      "D-3,Barge,Fjord Tankers,9,B,1-3-2020",
      `D-4,Yacht,"""",4,B,1-3-2011`,
    ]
    tab = book.kees.open_tab("/models")
    tab.click("Import a list")
    tab.type("Rows from a spreadsheet", rows.join("\n").replace(",", each(",", ";", "\t")))
    tab.click("Import")
    expect book.kees.send(Server.models.list()).size == 16
    expect book.kees.send(Server.clients.list()).size == 8
    expect tab.is_visible(
      "Line 3: There's a ditto mark under “owner”. Write out what it stands for. Nothing was imported."
    )
  })
}

test "of an older book's twin clients, an import uses the older" {
  var db = book_with_twins(), tx = saved_state.fake_tx("kees", Moment.epoch())
  name = each("Nordkapp Tankers", "Nordkapp  Tankers", "Nordkapp\u{a0}Tankers")
  expect find_or_add_client(edit db, edit tx, name) == "1" and db.clients.size() == 3
}
