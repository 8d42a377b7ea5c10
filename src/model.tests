import ./helpers/samples { date, ferry, march_1, says }

test "a booking takes the place of a permission, and the refusal to scrap says so" {
  permitted = ferry().answered(says(:scrap), march_1)
  expect permitted.scrapped(march_1) == ferry(:gone(:scrapped, march_1))
  booked = permitted.answered(says(:new_test(march_1)), march_1)
  expect booked.scrapped(march_1) fails e and e.message.contains("A test has been booked")
  expect booked.tested(march_1).scrapped(march_1) fails e and e.message.contains("no permission")
}

test "a finished test makes a model idle from that day" {
  tested = ferry(:answered(says(:new_test(date("2027-02-20"))))).tested(march_1)
  expect tested.status == :idle and tested.details.last_tested == march_1
}

test "each of the workshop's steps needs its own answer" {
  decision = each(
    Decision.scrap,
    Decision.new_test(march_1),
    Decision.collect(march_1),
    Decision.keep(march_1),
  )
  model = ferry(:answered(says(decision)))
  expect (model.collected(march_1) fails _) == (decision is not :collect(_))
  expect (model.tested(march_1) fails _) == (decision is not :new_test(_))
  expect model.struck_out(march_1) fails _
  expect ferry().collected(march_1) fails _
  expect ferry().tested(march_1) fails _
  expect ferry().unanswered() fails _
}

test "a model that has left takes no more steps" {
  model = ferry(:gone(:scrapped, march_1))
  expect model.answered(says(:new_test(march_1)), march_1) fails e
    and e.message == "M-1 has already been scrapped."
  expect model.corrected(model.details, march_1) fails _
  expect model.unanswered() fails _
}

test "an answer's date is from today to a year ahead, or two for a test" {
  _ = ferry().answered(says(:collect(march_1)), march_1)
  _ = ferry().answered(says(:keep(date("2028-03-01"))), march_1)
  _ = ferry().answered(says(:new_test(date("2029-03-01"))), march_1)
  expect ferry().answered(says(:collect(date("2027-02-28"))), march_1) fails e
    and e.message == "That date has already passed."
  expect ferry().answered(says(:keep(date("2028-03-02"))), march_1) fails e
    and e.message == "Choose a date within 12 months."
  expect ferry().answered(says(:new_test(date("2029-03-02"))), march_1) fails _
}

test "a last test is neither in the future nor in a half-typed year" {
  details = Details { ..ferry().details, last_tested: date(each("2027-03-02", "0019-05-01")) }
  expect Model(details, march_1) fails _
  expect ferry().corrected(details, march_1) fails _
}

test "a promise holds through its last day, and no longer" {
  (collecting, keeping) =
    (Status.answered(says(:collect(march_1))), Status.answered(says(:keep(march_1))))
  expect collecting.standing(march_1) == :to_collect and keeping.standing(march_1) == :kept
  next_day = date("2027-03-02")
  expect collecting.standing(next_day) == :overdue and keeping.standing(next_day) == :idle
}

test "a slip of the chief's can't end a booking before its day" {
  booked = ferry(:answered(says(:new_test(date("2027-03-02")))))
  expect booked.tested(march_1) fails e and e.message.contains("is still to come")
}
