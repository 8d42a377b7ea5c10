import test_tabs { css }
import server/scenarios
import ./helpers/samples { march_1 }
import ./helpers/steps { add_ferry, answer_for, correct_model, mark_as, withdraw_for }
import ./helpers/team { chief, manager }
import ./main { play }

test "a model's page tells its whole story, and who recorded each part" with scenarios, test_tabs {
  play(() => {
    (kees, anouk) = (chief(), manager())
    id = add_ferry(kees)
    answer_for(anouk, id, :scrap)
    correct_model(kees, id, it => { it.length = 7 })
    answer_for(anouk, id, :new_test(march_1))
    mark_as(kees, id, :tested)
    answer_for(anouk, id, :new_test(march_1))
    withdraw_for(anouk, id)
    answer_for(anouk, id, :collect(march_1))
    mark_as(kees, id, :collected)

    tab = kees.open_tab("/models/{id}")
    expect tab.texts(css(".timeline p")) == [
      "Collected by its owner.",
      "Mrs Visser promised to collect it by 1 Mar 2027.",
      "The owner's answer was withdrawn.",
      "Mrs Visser booked a test for 1 Mar 2027.",
      "Tested, and back on its shelf.",
      "Mrs Visser booked a test for 1 Mar 2027. That canceled the permission to scrap.",
      "Changed the length from 6.50 m to 7.00 m.",
      "Mrs Visser gave permission to scrap it.",
      "Entered in the book.",
    ]
    authors = tab.texts(css(".timeline small")).map(line => Text(line.cut(',').0))
    expect authors.join(" ") == "Kees Anouk Anouk Anouk Kees Anouk Kees Anouk Kees"
  })
}
