import test_tabs { css }
import server/scenarios
import ./helpers/books { example_book }
import ./helpers/samples { date, march_1 }
import ./helpers/screens { question }
import ./helpers/steps { add_ferry, answer_for, correct_model, mark_as, withdraw_for }
import ./helpers/team { chief, manager }
import ./main { play }

test "a model's page tells its whole story, and who recorded each part" with scenarios, test_tabs {
  play(() => {
    (kees, anouk) = (chief(), manager())
    id = add_ferry(kees)
    answer_for(anouk, id, :scrap)
    correct_model(kees, id, it => { it.length = 7 })
    answer_for(anouk, id, :new_test(march_1))
    mark_as(kees, id, :tested)
    answer_for(anouk, id, :new_test(march_1))
    withdraw_for(anouk, id)
    answer_for(anouk, id, :collect(march_1))
    mark_as(kees, id, :collected)

    tab = kees.open_tab("/models/{id}")
    expect tab.texts(css(".timeline p")) == [
      "Collected by its owner.",
      "Mrs Visser promised to collect it by 1 Mar 2027.",
      "The owner's answer was withdrawn.",
      "Mrs Visser booked a test for 1 Mar 2027.",
      "Tested, and back on its shelf.",
      "Mrs Visser booked a test for 1 Mar 2027. That canceled the permission to scrap.",
      "Changed the length from 6.50 m to 7.00 m.",
      "Mrs Visser gave permission to scrap it.",
      "Entered in the book.",
    ]
    authors = tab.texts(css(".timeline small")).map(line => Text(line.cut(',').0))
    expect authors.join(" ") == "Kees Anouk Anouk Anouk Kees Anouk Kees Anouk Kees"
  })
}

test "one line tells all that a correction changed, and another that the model was struck out"
    with scenarios, test_tabs {
  play(() => {
    book = example_book()
    id = book.id("M-8920")
    correct_model(book.kees, id, it => {
      it.number = "M-8921"
      it.ship = "Feeder"
      it.owner_id = book.owner_of("M-7655")
      it.length = 7
      it.rack = "D"
      it.last_tested = date("2021-06-12")
    })

    tab = book.kees.open_tab("/models/{id}")
    expect tab.texts(css(".timeline p"))[0]
      == "Changed the number from M-8920 to M-8921, the ship from Feeder 1400 TEU to Feeder, the owner, the length from 6.75 m to 7.00 m, the rack and the date of the last test."
    tab.click("Mark M-8921 as a mistake")
    expect question(tab) == "It's struck out of the book, and frees no space. This can't be undone."
    tab.click("Yes, mark it")
    expect tab.texts(css(".timeline p"))[0] == "Struck out as a mistake."
  })
}
