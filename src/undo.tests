import test_tabs { css }
import server/backend
import server/scenarios { TestClient, kill, move_clock, start, wait }
import ../share/status { Answer, Decision, Status }
import ./account
import ./answers
import ./client { Client, Rename }
import ./helpers/books { Book, example_book }
import ./helpers/samples { date, ferry, march_1, says }
import ./helpers/screens { days, figures, question }
import ./helpers/steps {
  add_need, answer_for, correct_model, mark_as, race, record_for, rename, seen_now, shown, undo_for,
  withdraw_for,
}
import ./helpers/team { signed_in }
import ./history
import ./main { play }
import ./models
import ./people
import ./workshop

const keep_till_september = Decision.keep(date("2027-09-01"))
const collect_by_march_20 = Decision.collect(date("2027-03-20"))
const test_on_may_1 = Decision.new_test(date("2027-05-01"))

const olsens_promise = Answer {
  decision: collect_by_march_20,
  given_by: "Mr Olsen",
  remark: "Bring the crane",
}

// Why this person can neither ask about an undo nor do it. It checks that nothing is saved.
fn refusal(book: Book, user: TestClient, id: Str) -> Text {
  before = book.kees.send(Server.models.list())
  seen = seen_now(user, id)
  user.send(Server.undo.apply(seen)) catch refused {
    expect user.send(Server.undo.preview(seen)) fails e and e.message == refused.message
    expect book.kees.send(Server.models.list()) == before
    return refused.message
  }

  panic("it was undone")
}

test "an undo brings back the answer before, on that model alone, and is in its history"
    with scenarios, test_tabs {
  play(() => {
    book = example_book()
    (id, other) = (book.id("M-7655"), book.id("M-7902"))
    record_for(book.bo, id, olsens_promise)
    answer_for(book.ann, id, each(keep_till_september, collect_by_march_20, :scrap))
    answer_for(book.ann, other, keep_till_september)
    others = book.kees.send(Server.models.list()).filter(it => it.id != id)
    undo_for(book.ann, id)
    expect shown(book.kees, id).status == :answered(olsens_promise)
    expect book.kees.send(Server.models.list()).filter(it => it.id != id) == others

    tab = book.kees.open_tab("/models/{id}")
    expect tab.texts(css(".timeline p"))[0]
      == "The last answer was undone, so this stands again: Mr Olsen promised to collect it by 20 Mar 2027."
    expect book.kees.send(Server.history.of_model(id)).map(it => copy it.author)
      == ["Ann", "Ann", "Bo", "Kees"]
  })
}

test "only the account manager who recorded an answer can undo it" with scenarios {
  play(() => {
    (book, admin) = (example_book(), signed_in("admin"))
    id = book.id("M-8016")
    answer_for(book.ann, id, keep_till_september)
    expect refusal(book, book.bo, id)
      == "Only the account manager who recorded an answer can undo it."
    admin.send(Server.people.set_role(book.ann_id, :chief))
    for other in [book.kees, admin, book.ann] {
      expect not shown(other, id).offers_undo
      expect refusal(book, other, id) == "Only an account manager can do that."
    }
  })
}

// Midnight in the Netherlands is at 23:00 by the scene's clock, which starts just after 09:00.
test "an answer can be undone until midnight in the Netherlands" with scenarios {
  play(() => {
    book = example_book()
    (early, late) = (book.id("M-8016"), book.id("M-7412"))
    for id in [early, late] { answer_for(book.ann, id, keep_till_september) }
    wait(13h + 55m)
    undo_for(book.ann, early)
    wait(10m)
    expect refusal(book, book.ann, late)
      == "The answer for M-7412 wasn't recorded today, so it can no longer be undone."
  })
}

type LastChange = entry | undo | withdrawal | correction | test_done

test "only a new answer can be undone, even by whoever made the last change" with scenarios {
  play(() => {
    (book, admin, last) = (example_book(), signed_in("admin"), each(LastChange.all))
    id = book.id("M-7412")
    if last is not :entry {
      answer_for(book.ann, id, keep_till_september)
      answer_for(book.ann, id, :new_test(march_1))
    }

    match last {
      :entry => {}
      :undo => undo_for(book.ann, id)
      :withdrawal => withdraw_for(book.ann, id)
      :correction => correct_model(book.kees, id, it => { it.rack = "B" })
      :test_done => mark_as(book.kees, id, :tested)
    }

    admin.send(Server.people.set_role(book.kees.send(Server.account.me()).id, :manager))
    for user in [book.ann, book.kees] {
      expect not shown(user, id).offers_undo
      expect refusal(book, user, id)
        == "The last change to M-7412 wasn't a new answer, so it can't be undone."
    }
  })
}

test "of an undo and any other change at the same moment, exactly one stands" with scenarios {
  play(() => {
    (book, rival) = (example_book(), each(0..3))
    id = book.id("M-7731")
    answer_for(book.bo, id, keep_till_september)
    answer_for(book.ann, id, :scrap)
    (seen, owner) = (seen_now(book.ann, id), shown(book.ann, id).owner)
    undone = Status.answered(says(keep_till_september))
    rivals = [Status.gone(:scrapped, march_1), :answered(olsens_promise), undone]
    undoing = (copy book.ann, Server.undo.apply(seen))
    is_saved = race(undoing, match rival {
      0 => (copy book.kees, Server.workshop.mark(seen, :scrapped))
      1 => (copy book.bo, Server.answers.record(seen, owner, olsens_promise))
      else => undoing
    }).map(status => status == 200)

    expect is_saved[0] != is_saved[1] and shown(book.kees, id).stamp.revision == 4
    expect shown(book.kees, id).status == if is_saved[0] { undone } else { rivals[rival] }
  })
}

// ## Going back to a permission to scrap

test "an undo doesn't bring back a permission that a booking canceled" with scenarios {
  play(() => {
    book = example_book()
    id = book.id("M-7731")
    answer_for(each(book.ann, book.bo), id, :scrap)
    answer_for(book.ann, id, test_on_may_1)
    expect refusal(book, book.ann, id)
      == "Booking a test canceled the permission to scrap M-7731, and an undo can't bring that back. Withdraw the booking, or ask the owner for a new permission."

    // Nor does a second mistake open a way round.
    answer_for(book.ann, id, :scrap)
    undo_for(book.ann, id)
    expect shown(book.kees, id).standing == :booked
    expect undo_for(book.ann, id) fails _
    expect mark_as(book.kees, id, :scrapped) fails _
  })
}

test "a permission that comes back has its old recorder, who still can't scrap on it"
    with scenarios {
  play(() => {
    (book, admin) = (example_book(), signed_in("admin"))
    id = book.id("M-7731")
    answer_for(book.bo, id, :scrap)
    for rack in ["C", "D"] {
      correct_model(book.kees, id, it => { it.rack = rack })
      for mistake in [keep_till_september, :scrap] {
        answer_for(book.ann, id, mistake)
        undo_for(book.ann, id)
      }
    }

    for person in [book.ann_id, book.bo_id] { admin.send(Server.people.set_role(person, :chief)) }
    expect mark_as(book.bo, id, :scrapped) fails e
      and e.message.contains("You recorded its permission yourself")
    mark_as(each(book.ann, book.kees), id, :scrapped)
    expect book.space() == "8.20 freed, 0.00 promised, 0.00 missing"
  })
}

// ## After a rename

test "an undo brings back a permission only under the name that it stood under" with scenarios {
  play(() => {
    book = example_book()
    (tanker, carrier, owner_id) = (book.id("M-7655"), book.id("M-7902"), book.owner_of("M-7655"))
    rename(book.kees, owner_id, "Nordkapp Shipping")
    wait(1s)
    answer_for(book.bo, tanker, :scrap)
    answer_for(book.bo, carrier, collect_by_march_20)
    for id in [tanker, carrier] { answer_for(book.ann, id, keep_till_september) }
    for name in ["Sydkapp", "Nordkapp Tankers"] {
      rename(book.kees, owner_id, name)
      expect refusal(book, book.ann, tanker)
        == "The permission to scrap M-7655 was given under the name Nordkapp Shipping, so an undo can't bring it back. Ask the owner for a new permission."
    }

    undo_for(book.ann, carrier)
    rename(book.kees, owner_id, "Nordkapp Shipping")
    undo_for(book.ann, tanker)
    expect [tanker, carrier].map(id => shown(book.kees, id).standing) == [:to_scrap, :to_collect]
  })
}

test "an undo brings back no permission under a new name, though the clock was set back"
    with scenarios {
  play(() => {
    book = example_book()
    (id, owner_id) = (book.id("M-7412"), book.owner_of("M-7412"))
    answer_for(book.bo, id, :scrap)
    answer_for(book.ann, id, keep_till_september)
    move_clock(-1h)
    rename(book.kees, owner_id, "Other BV")
    expect refusal(book, book.ann, id)
      == "The permission to scrap M-7412 was given under the name Waddenlijn Veerdiensten, so an undo can't bring it back. Ask the owner for a new permission."
    expect mark_as(book.kees, id, :scrapped) fails _

    rename(book.kees, owner_id, "Waddenlijn Veerdiensten")
    undo_for(book.ann, id)
    expect shown(book.kees, id).standing == :to_scrap
  })
}

table Alias | name: Str {
  usual     | "Waddenlijn Veerdiensten"
  capitals  | "WADDENLIJN Veerdiensten"
  other     | "Other BV"
}

// Each leaves the clock on the same day.
table Clockwork | shift: Duration {
  set_back      | -1h
  left_alone    | 0s
  set_forward   | 1h
}

fn rename_in_turn(book: Book, renames: [(Clockwork, Alias)]) {
  for (clock, alias) in renames {
    move_clock(clock.shift)
    rename(book.kees, book.owner_of("M-7412"), alias.name)
  }
}

test "whatever the clock does, an undo brings a permission back just under its own name" (
  earlier: [(Clockwork, Alias); 2],
  between: Clockwork,
  later: [(Clockwork, Alias); 2],
) with scenarios {
  play(() => {
    book = example_book()
    id = book.id("M-7412")
    rename_in_turn(book, earlier)
    given_under = shown(book.bo, id).owner
    move_clock(between.shift)
    answer_for(book.bo, id, :scrap)
    answer_for(book.ann, id, :keep(march_1))
    rename_in_turn(book, later)
    is_same_name = shown(book.ann, id).owner == given_under
    expect (undo_for(book.ann, id) fails _) == not is_same_name
    expect (shown(book.kees, id).standing == :to_scrap) == is_same_name
  })
}

test "a mistake that an older build saved gives a permission back unless there was ever a rename" {
  var db = State {}
  db.clients.insert("maas", Client { name: "Maas Lines" })
  (ann, now) = (backend.fake_user("ann"), Moment.epoch())
  mistake = Version { model: ferry(), at: now, author_id: "ann" }
  check_same_name(db, ann, ferry(), mistake)

  line = Rename {
    old_name: "Maas",
    new_name: "Maas Lines",
    at: now + each(-1h, 1h),
    author_id: "bo",
  }

  db.renames.insert(("maas", 0), line)
  expect check_same_name(db, ann, ferry(), mistake) fails e
    and e.message.starts_with("The permission to scrap M-1 may have been given under another name")
}

// ## On the page

// The pages that have the button.
fn pages_of(book: Book, number: Str) -> List<Text> {
  ["/models/{book.id(number)}", "/clients/{book.owner_of(number)}"]
}

fn has_undo(user: TestClient, address: Str) -> Bool {
  tab = user.open_tab(address)
  is_there = tab.count(css("button", text: "Undo")) > 0
  tab.close()
  is_there
}

test "an undone mistake leaves an idle model idle, and back on the call list"
    with scenarios, test_tabs {
  (mistake, line) = each(
    (keep_till_september, "Mrs Visser asked us to keep it until 1 Sept 2027."),
    (test_on_may_1, "Mrs Visser booked a test for 1 May 2027."),
  )
  play(() => {
    book = example_book()
    add_need(book.kees, "Dredger", 7, due: "04-01")
    id = book.id("M-7412")
    answer_for(book.ann, id, mistake)
    tab = book.ann.open_tab("/")
    expect days(tab, "to-ask") == "M-7655 by 1 Apr"
    tab.visit("/models/{id}")
    tab.click("Undo answer for M-7412")
    expect question(tab) == "It will count as idle again."
    tab.click("Undo it")
    expect tab.is_visible("Idle") and not tab.is_visible("Undo answer for M-7412")
    expect tab.texts(css(".timeline p"))
      == ["The last answer was undone, so it's idle again.", Text(line), "Entered in the book."]
    expect tab.texts(css(".timeline small")).map(it => Text(it.cut_last(',').0))
      == ["Ann, 1 Mar 2027", "Ann, 1 Mar 2027", "Kees, 1 Mar 2027"]
    tab.click("Call list")
    expect days(tab, "to-ask") == "M-7412 by 1 Apr"
  })
}

test "the question names the answer that would come back, and only a yes brings it back"
    with scenarios, test_tabs {
  play(() => {
    book = example_book()
    add_need(book.kees, "Dredger", 17, due: "04-01")
    id = book.id("M-7655")
    record_for(book.bo, id, olsens_promise)
    answer_for(book.ann, id, keep_till_september)
    tab = book.ann.open_tab("/clients/{book.owner_of("M-7655")}")
    tab.click("Undo answer for M-7655")
    expect question(tab)
      == "It will go back to this: Mr Olsen promised to collect it by 20 Mar 2027. Remark: Bring the crane"
    tab.click("Cancel")
    expect book.space() == "0.00 freed, 0.00 promised, 17.00 missing"
    expect shown(book.kees, id).stamp.revision == 3

    tab.click("Undo answer for M-7655")
    tab.set_network(each(:ok, :lost_reply(1)))
    tab.click("Undo it")
    wait(10s)
    expect tab.is_visible("To be collected by 20 Mar 2027") and tab.is_visible("Bring the crane")
    expect not tab.screen().contains("no longer")
    expect shown(book.kees, id).status == :answered(olsens_promise)
    expect book.space() == "0.00 freed, 9.80 promised, 7.20 missing"
    for user in [book.ann, book.bo] {
      expect not pages_of(book, "M-7655").any(address => has_undo(user, address))
      expect undo_for(user, id) fails _
    }
  })
}

test "a day that has passed counts as passed when its answer comes back" with scenarios, test_tabs {
  play(() => {
    book = example_book()
    (id, kept) = (book.id("M-7412"), book.id("M-8016"))
    book.promise("M-7412", "03-05")
    answer_for(book.ann, kept, :keep(date("2027-03-05")))
    wait(168h)
    book.promise("M-7412", "03-20")
    answer_for(book.ann, kept, keep_till_september)
    expect book.space() == "0.00 freed, 7.40 promised, 0.00 missing"

    tab = book.ann.open_tab("/clients/{book.owner_of("M-7412")}")
    tab.click("Undo answer for M-7412")
    expect question(tab)
      .ends_with("by 5 Mar 2027. That day has passed, so it's a missed collection.")
    tab.click("Undo it")
    tab.click("Undo answer for M-8016")
    expect question(tab).ends_with("until 5 Mar 2027. That day has passed, so it counts as idle.")
    tab.click("Undo it")
    expect [id, kept].map(it => shown(book.kees, it).standing) == [:overdue, :idle]
    tab.click("Call list")
    expect tab.texts(css(".to-chase .model-list b"))
      == ["To be collected by 5 Mar 2027, and overdue"]
    expect figures(tab) == "0.00 m, 0.00 m, 0.00 m, 0.00 m"
  })
}

test "the button is its recorder's alone, on two pages, through a restart and until midnight"
    with scenarios, test_tabs {
  play(() => {
    book = example_book()
    (id, pages) = (book.id("M-8016"), pages_of(book, "M-8016"))
    add_need(book.kees, "Dredger", 7, due: "04-01")
    book.promise("M-7655", "05-01")
    answer_for(book.ann, id, keep_till_september)
    for other in [book.bo, book.kees, signed_in("admin")] {
      expect not pages.any(address => has_undo(other, address))
      expect undo_for(other, id) fails e and e.kind is :forbidden
    }

    kill()
    start([])
    expect pages.all(address => has_undo(book.ann, address))
    expect not has_undo(book.ann, "/") and not has_undo(book.ann, "/workshop")

    tab = book.ann.open_tab(each(pages))
    tab.click("Undo answer for M-8016")
    wait(15h)
    tab.click("Undo it")
    expect tab.is_visible(
      "The answer for M-8016 wasn't recorded today, so it can no longer be undone."
    )
    expect shown(book.kees, id).standing == :kept
    expect not pages.any(address => has_undo(book.ann, address))
  })
}

type Meanwhile = bos_answer | anns_answer | new_rack | collected

test "a yes saves nothing, and says why, if the model has changed since the question"
    with scenarios, test_tabs {
  set_time_limit(2m)
  play(() => {
    book = example_book()
    id = book.id("M-7412")
    book.promise("M-7412", "03-20")
    tab = book.ann.open_tab(each(pages_of(book, "M-7412")))
    tab.click("Undo answer for M-7412")
    match each(Meanwhile.all) {
      :bos_answer => answer_for(book.bo, id, keep_till_september)
      :anns_answer => answer_for(book.ann, id, keep_till_september)
      :new_rack => correct_model(book.kees, id, it => { it.rack = "B" })
      :collected => mark_as(book.kees, id, :collected)
    }

    changed = shown(book.kees, id)
    wait(each(0s, 20s))  // The page may have heard of it, or not.
    tab.click("Undo it")
    expect tab.is_visible(
      "M-7412 has changed since you looked, so that answer can no longer be undone."
    )
    expect shown(book.kees, id) == changed
  })
}

test "the chief's older screen can't scrap on a permission that was undone"
    with scenarios, test_tabs {
  play(() => {
    book = example_book()
    id = book.id("M-7731")
    answer_for(book.ann, id, :scrap)
    tab = book.kees.open_tab("/workshop")
    tab.click("Mark M-7731 scrapped")
    tab.set_network(:late_request(5s))
    tab.click("Yes, mark it")
    undo_for(book.ann, id)
    wait(20s)
    expect tab.is_visible("Don't scrap M-7731. There's no permission from its owner.")
    expect book.space() == "0.00 freed, 0.00 promised, 0.00 missing"
  })
}

test "the button says why a permission can't come back, and asks nothing"
    with scenarios, test_tabs {
  play(() => {
    book = example_book()
    id = book.id("M-7731")
    for decision in [Decision.scrap, test_on_may_1] { answer_for(book.ann, id, decision) }
    tab = book.ann.open_tab("/models/{id}")
    tab.click("Undo answer for M-7731")
    expect tab.screen().contains("Booking a test canceled the permission to scrap M-7731")
    expect not tab.is_visible("Undo it") and shown(book.kees, id).standing == :booked
  })
}
