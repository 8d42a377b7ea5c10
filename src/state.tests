// These tests break each rule on purpose. The mutations never do, so nothing else would notice if a
// rule were weakened or removed. Their headings follow the files in rules/.
import ../share/job_titles { Role }
import ../share/lengths { Metres, ModelLength, NeededLength, TakenLength }
import ../share/status { Exit, Status }
import ./helpers/samples { ferry, march_1, says }
import ./model { Details }

fn sample_state() -> State {
  var sample = State {}
  sample.clients.insert("maas", Client { name: "Maas Ferries" })
  sample.clients.insert("fjord", Client { name: "Fjord Tankers" })
  sample
}

// Whether the rules let someone make this edit. Their id is their role's name.
fn is_allowed(role: Role, before: State, make_edit: fn(edit State)) -> Bool {
  var after = copy before, tx = tx_of(role)
  make_edit(edit after)
  saved_state.run_rules(before, after, edit tx)
  tx.broken_rule is none
}

// The roles that may make this edit.
fn who_may(before: State, make_edit: fn(edit State)) -> List<Role> {
  Role.all.filter(role => is_allowed(role, before, make_edit))
}

const permitted = Status.answered(says(:scrap))
const booked = Status.answered(says(:new_test(march_1)))
const promised = Status.answered(says(:collect(march_1)))
const scrapped = Status.gone(:scrapped, march_1)

fn with_ferry(status: Status) -> State {
  var sample = sample_state()
  sample.models.insert("ferry", ferry(status))
  sample
}

fn tx_of(role: Role) -> saved_state.Tx {
  saved_state.fake_tx(role.name, Moment.epoch(), rank(role))
}

// The roles that may save `changed` over a ferry that has this status.
fn who_may_save(status: Status, changed: Model) -> List<Role> {
  Role.all.filter(
    role => is_allowed(role, with_ferry(status), db => db.save_model(tx_of(role), "ferry", changed))
  )
}

// ## Access

test "a visitor or a job doesn't pass for an account manager" {
  before = with_ferry(:idle)
  var after = copy before, tx = saved_state.fake_tx("", Moment.epoch())
  note = CallNote { text: "Hello", at: Moment.epoch(), author_id: "", call_back: none }
  match each(0..4) {
    0 => after.save_model(tx, "ferry", ferry(permitted))
    1 => after.clients.put("maas", Client { name: "Maas Lines" })
    2 => after.contacts.put("maas", Private("maas", Contact {}))
    else => after.notes.put(("maas", "1"), Private("maas", note))
  }

  saved_state.run_rules(before, after, edit tx)
  expect tx.broken_rule?.text() == "only someone who is signed in writes in the book"
}

test "only an administrator sets someone else's name" {
  expect who_may(sample_state(), db => db.names.put("someone", "Ann")) == [:admin]
  expect who_may(sample_state(), db => db.names.put("chief", "Ann")) == [:chief, :admin]
}

test "account managers and the chief keep the list of clients, and nobody erases one" {
  moved = Client { name: "Maas Ferries", place: "Rotterdam" }
  expect who_may(sample_state(), db => db.clients.put("maas", moved)) == [:manager, :chief]
  expect who_may(sample_state(), db => db.clients.remove("maas")).is_empty()
}

test "only account managers write contacts and notes" {
  note = CallNote { text: "Hello", at: Moment.epoch(), author_id: "manager", call_back: none }
  expect who_may(sample_state(), db => db.notes.put(("maas", "1"), Private("maas", note)))
    == [:manager]
  expect who_may(sample_state(), db => db.contacts.put("maas", Private("maas", Contact {})))
    == [:manager]
}

test "only the chief changes a model's length, or strikes it out" {
  expect who_may_save(:idle, Model { details: Details { ..ferry().details, length: 7 } })
    == [:chief]
  expect who_may_save(:idle, ferry(:gone(:struck_out, march_1))) == [:chief]
}

test "a manager can't pass off a withdrawn booking as a test" {
  expect who_may_save(booked, Model { ..ferry(), times_tested: 1 }) == [:chief]
}

test "only the chief says what space is needed" {
  dredger = Need { title: "Dredger", length: 9, due: march_1 }
  expect who_may(sample_state(), db => db.needs.put("dredger", dredger)) == [:chief]
}

// ## Names

test "no client is given a name that matches another's, but an older book's twins stay usable" {
  var before = sample_state()
  before.clients.insert("twin", Client { name: "Maas  Ferries" })
  for id in ["maas", "twin"] {
    expect is_allowed(:chief, before, db => {
      _ = db.clients.update(id, row => { row.manager_id = "ann" })
    })
  }

  name = each("Maas Ferries", "Fjord\u{a0}Tankers", "FjordTankers")
  expect is_allowed(:chief, before, db => db.clients.put("new", Client { name }))
    == (name == "FjordTankers")
}

const to_maas_lines = Rename {
  old_name: "Maas Ferries",
  new_name: "Maas Lines",
  at: Moment.epoch(),
  author_id: "chief",
}

fn rename_maas(edit db: State, line: Rename = to_maas_lines, turn: Int = 0) {
  db.clients.put("maas", Client { name: "Maas Lines" })
  db.renames.put(("maas", turn), line)
}

test "a client keeps their name while one of their own models may be scrapped" {
  (status, owner_id) = (each(Status.idle, booked, permitted, scrapped), each("maas", "fjord"))
  var before = sample_state()
  before.models.insert("ferry", Model { details: Details { ..ferry().details, owner_id }, status })
  expect is_allowed(:chief, before, db => rename_maas(edit db))
    == not (status == permitted and owner_id == "maas")
}

test "a rename can't share a change with the start or the end of a permission" {
  (was, now) = each((permitted, Status.idle), (Status.idle, permitted), (booked, Status.idle))
  expect is_allowed(:manager, with_ferry(was), db => {
    db.save_model(tx_of(:manager), "ferry", ferry(now))
    rename_maas(edit db, line: Rename { ..to_maas_lines, author_id: "manager" })
  }) == (was == booked)
}

test "a rename has one true line, and a line has a rename behind it" {
  expect who_may(sample_state(), db => rename_maas(edit db)) == [:chief]
  expect who_may(sample_state(), db => db.clients.put("maas", Client { name: "Maas Lines" }))
    .is_empty()
  expect who_may(sample_state(), db => db.renames.put(("maas", 0), to_maas_lines)).is_empty()
  expect who_may(sample_state(), db => rename_maas(edit db, turn: 1)).is_empty()
  forged = each(
    Rename { ..to_maas_lines, old_name: "Maas" },
    Rename { ..to_maas_lines, new_name: "Maas" },
    Rename { ..to_maas_lines, at: Moment.epoch() - 24h },
  )
  expect who_may(sample_state(), db => rename_maas(edit db, line: forged)).is_empty()
}

test "the line of a rename is never changed or removed" {
  var before = sample_state()
  rename_maas(edit before)
  reworded = Rename { ..to_maas_lines, author_id: "manager" }
  expect who_may(before, db => db.renames.put(("maas", 0), reworded)).is_empty()
  expect who_may(before, db => db.renames.remove(("maas", 0))).is_empty()
}

// ## Numbers

test "a scrapped model's number is never used again, and a collected one's only for a new entry" {
  exit = each(Exit.all)
  var before = with_ferry(:gone(exit, march_1))
  before.models.insert("tug", Model { details: Details { ..ferry().details, number: "M-2" } })
  again = Model {
    details: Details { ..ferry().details, number: each("M-1", "m-1 ", "M\u{2011}1") },
  }

  entry = Model { ..again, took: if exit is :collected { 6.5 } else { none } }
  expect is_allowed(:chief, before, db => db.save_model(tx_of(:chief), "new", entry))
    == (exit is not :scrapped)
  expect is_allowed(:chief, before, db => db.save_model(tx_of(:chief), "tug", again))
    == (exit is :struck_out)
}

test "a saved book's model that has a departed hull's number can be corrected, and takes nothing" {
  var before = with_ferry(:gone(each(Exit.scrapped, Exit.collected), march_1))
  before.models.insert("twin", ferry())
  moved = Model { details: Details { ..ferry().details, number: "m-1", rack: "B" } }
  expect is_allowed(:chief, before, db => db.save_model(tx_of(:chief), "twin", moved))
  expect ledger.count_free_space(before) == 650
}

test "no model is given a number that's on the shelves, but an older book's twins stay usable" {
  var before = with_ferry(:idle)
  twin = Details { ..ferry().details, number: "M\u{2013}1" }
  before.models.insert("twin", Model { details: twin })
  before.models.insert("tug", Model { details: Details { ..twin, number: "M-2" } })
  (id, number) = (each("new", "tug", "twin"), each("M-1", "M\u{2013}1", "M\u{2011}1", "M-3"))
  changed = Model { details: Details { ..twin, number, rack: "B" } }
  expect is_allowed(:chief, before, db => db.save_model(tx_of(:chief), id, changed))
    == (number == "M-3" or (id == "twin" and number == twin.number))
}

// ## Answers

test "only the chief scraps, and only with permission" {
  expect who_may_save(permitted, ferry(scrapped)) == [:chief]
  expect who_may_save(each(Status.idle, booked, promised), ferry(scrapped)).is_empty()
  expect not is_allowed(
    :chief,
    sample_state(),
    db => db.save_model(tx_of(:chief), "new", ferry(scrapped)),
  )
}

// Each step is by Ann or Bo, who records the same permission or else corrects the rack.
test "the last account to record a permission is the one that can't scrap" (
  steps: List<(Bool, Bool)>,
) {
  var before = sample_state(), last_to_record = "ann"
  before.save_model(tx_of(:chief), "ferry", ferry())
  for i, (is_ann, is_correction) in [(true, false)] + steps {
    author: Text = if is_ann { "ann" } else { "bo" }
    var saved = before.models.get("ferry") else never
    saved.status = permitted
    if is_correction { saved.details.rack = "{i}" } else { last_to_record = author }
    before.save_model(saved_state.fake_tx(author, Moment.epoch()), "ferry", saved)
  }

  for chief in ["ann", "bo"] {
    var after = copy before, tx = saved_state.fake_tx(chief, Moment.epoch(), rank(:chief))
    after.save_model(tx, "ferry", Model {
      ..before.models.get("ferry") else never,
      status: scrapped,
    })

    saved_state.run_rules(before, after, edit tx)
    expect (tx.broken_rule is none) == (chief != last_to_record)
  }
}

test "only the chief marks a model collected, and only if that was promised" {
  collected = ferry(:gone(:collected, march_1))
  expect who_may_save(promised, collected) == [:chief]
  expect who_may_save(each(Status.idle, booked, permitted), collected).is_empty()
}

test "only account managers record answers, or withdraw them" {
  expect who_may_save(each(Status.idle, booked), ferry(permitted)) == [:manager]
  expect who_may_save(each(permitted, promised), ferry()) == [:manager]
  expect who_may_save(booked, ferry(:gone(:struck_out, march_1))).is_empty()
}

test "a booking is only ended by a manager, or by the chief running the test" {
  expect who_may_save(booked, ferry()) == [:manager]
}

test "an answer that isn't carried out can only be changed by a manager" {
  answers = [permitted, booked, promised, Status.answered(says(:keep(march_1)))]
  others = [Status.idle, scrapped, :gone(:collected, march_1), :gone(:struck_out, march_1)]
  (was, now, times_tested) = (each(answers), each(answers[..] + others), each(0, 1))
  is_carried_out = (was == permitted and now == scrapped)
    or (was == promised and now is :gone(:collected, _))
    or (was == booked and now == :idle and times_tested == 1)
  allowed = who_may_save(was, Model { ..ferry(now), times_tested })
  expect allowed.has(:chief) == is_carried_out and not allowed.has(:admin)
}

test "a permission can't be moved to another model or owner" {
  saved = ferry().details
  details = each(
    Details { ..saved, number: "M-2" },
    Details { ..saved, ship: "Tug" },
    Details { ..saved, owner_id: "fjord" },
  )
  expect who_may_save(:idle, Model { details }) == [:chief]
  expect who_may_save(permitted, Model { details, status: each(permitted, scrapped) }).is_empty()
}

// ## Undoing

const kept = Status.answered(says(:keep(march_1)))

// The ferry after each of these statuses was saved in turn, by the account "manager".
fn ferry_after(statuses: [Status]) -> State {
  var sample = sample_state()
  for revision, status in statuses {
    sample.save_model(tx_of(:manager), "ferry", Model { ..ferry(status), revision })
  }

  sample
}

fn may_undo(before: State, back_to: Status, take by: saved_state.Tx? = none) -> Bool {
  var after = copy before, tx = by else tx_of(:manager)
  restored = Model { ..before.models.get("ferry") else never, status: back_to }
  after.save_model(tx, "ferry", restored, is_undo: true)
  saved_state.run_rules(before, after, edit tx)
  tx.broken_rule is none
}

test "an answer is only undone by the manager who recorded it, on that day" {
  (user_id, role, later) = (each("manager", "bo"), each(Role.all), each(22h, 23h))
  tx = saved_state.fake_tx(user_id, Moment.epoch() + later, rank(role))
  expect may_undo(ferry_after([:idle, kept]), :idle, by: tx)
    == (user_id == "manager" and role is :manager and later == 22h)
}

test "an undo puts back just what was there, unless a booking canceled that" {
  answers = [permitted, booked, promised, kept]
  (earlier, mistake) = (each(answers[..] + [Status.idle]), each(answers))
  for back_to in answers[..] + [Status.idle] {
    expect may_undo(ferry_after([:idle, earlier, mistake]), back_to)
      == (back_to == earlier and not (earlier == permitted and mistake == booked))
  }
}

test "a withdrawal, an undo or a correction can't be undone" {
  expect not may_undo(ferry_after([:idle, kept, :idle]), kept)

  var undone = ferry_after([:idle, promised, kept])
  undone.save_model(
    tx_of(:manager),
    "ferry",
    Model { ..ferry(promised), revision: 3 },
    is_undo: true,
  )
  expect not may_undo(undone, kept)

  var corrected = ferry_after([:idle, kept]), moved = Model { ..ferry(kept), revision: 2 }
  moved.details.rack = "B"
  corrected.save_model(tx_of(:manager), "ferry", moved)
  expect not may_undo(corrected, kept)
}

test "after a rename, an undo brings back any answer but a permission" {
  earlier = each(permitted, promised, Status.idle)
  var before = ferry_after([:idle, earlier, kept])
  rename_maas(edit before, line: Rename { ..to_maas_lines, at: Moment.epoch() + each(-1h, 0s, 1h) })
  expect may_undo(before, earlier) == (earlier != permitted)
}

test "on an older book's line, a permission only comes back if its owner was never renamed" {
  var before = ferry_after([:idle, permitted, kept])
  _ = before.history.update(("ferry", 3), line => { line.owner_name = none })
  expect may_undo(before, permitted)
  rename_maas(edit before, line: Rename { ..to_maas_lines, at: Moment.epoch() + each(-1h, 1h) })
  expect not may_undo(before, permitted)
}

// ## History

test "no model is erased, or changed once it has left" {
  expect who_may(with_ferry(:idle), db => db.models.remove("ferry")).is_empty()
  expect who_may_save(scrapped, ferry(each(Status.idle, booked))).is_empty()
}

test "a change to a model is in its history, under the right name, for good" {
  expect who_may(with_ferry(:idle), db => db.models.put("ferry", ferry(booked))).is_empty()
  next = Model { ..ferry(booked), revision: 1 }
  expect who_may(with_ferry(:idle), db => db.models.put("ferry", next)).is_empty()
  expect not is_allowed(
    :manager,
    with_ferry(:idle),
    db => db.save_model(tx_of(:chief), "ferry", ferry(booked)),
  )

  var before = sample_state()
  before.save_model(tx_of(:chief), "ferry", ferry())
  expect who_may(before, db => db.history.remove(("ferry", 1))).is_empty()
}

test "a line of history needs a change behind it" {
  var before = sample_state()
  before.save_model(tx_of(:chief), "ferry", ferry())
  (id, revision) = each(("ferry", 0), ("ferry", 2), ("tug", 1))
  model = Model { ..ferry(each(Status.idle, permitted)), revision: each(1, revision) }
  author_id: Text = each("manager", "chief", "admin")
  line = Version { model, at: Moment.epoch(), author_id, owner_name: "Maas Ferries" }
  expect who_may(before, db => db.history.put((id, revision), line)).is_empty()
}

test "a real change brings no second line with it, and isn't backdated" {
  line = Version {
    model: Model { ..ferry(booked), revision: 1 },
    at: Moment.epoch(),
    author_id: "manager",
    owner_name: "Maas Ferries",
  }

  (revision, forged) = each(
    (1, Version { ..line, at: Moment.epoch() - 24h }),
    (1, Version { ..line, owner_name: "Fjord Tankers" }),
    (1, Version { ..line, owner_name: none }),
    (2, line),
    (2, Version { ..line, author_id: "chief" }),
  )
  var saved = with_ferry(:idle)
  expect is_allowed(:manager, saved, db => db.save_model(tx_of(:manager), "ferry", ferry(booked)))
  expect not is_allowed(:manager, saved, db => {
    db.save_model(tx_of(:manager), "ferry", ferry(booked))
    db.history.put(("ferry", revision), forged)
  })
}

test "a model isn't saved unchanged, unless a manager has heard the same answer again" {
  expect who_may_save(:idle, ferry()).is_empty()
  expect who_may_save(permitted, ferry(permitted)) == [:manager]
}

test "a change can't skip a revision, or go back to one" {
  expect who_may_save(:idle, Model { ..ferry(booked), revision: each(-1, 1) }).is_empty()
}

// ## Space

fn dredger(length: NeededLength, reused: Metres? = none) -> Need {
  Need { title: "Dredger", length, due: march_1, reused }
}

// The ferry is 6.5 m long.
fn who_may_move_in(status: Status, length: NeededLength, reused: Metres) -> List<Role> {
  who_may(with_ferry(status), db => db.needs.put("dredger", dredger(length, reused: reused)))
}

test "work takes what it needs of the freed space, and none that's only promised" {
  expect who_may_move_in(scrapped, 4, 4) == [:chief]
  expect who_may_move_in(scrapped, 9, 6.5) == [:chief]
  expect who_may_move_in(scrapped, 9, 6.51).is_empty()
  expect who_may_move_in(scrapped, 4, each(4.01, 3.99, -1)).is_empty()

  frees_nothing = each(permitted, promised, Status.gone(:struck_out, march_1))
  expect who_may_move_in(frees_nothing, 4, 0) == [:chief]
  expect who_may_move_in(frees_nothing, 4, 4).is_empty()
}

test "work that has moved in stays as it is" {
  var before = with_ferry(scrapped)
  before.needs.put("dredger", dredger(2, reused: 2))
  changed = each(dredger(2), dredger(1, reused: 1), Need { ..dredger(2, reused: 2), title: "Tug" })
  expect who_may(before, db => db.needs.put("dredger", changed)).is_empty()
  expect who_may(before, db => db.needs.remove("dredger")).is_empty()
}

fn who_may_move_both(length: NeededLength) -> List<Role> {
  who_may(with_ferry(scrapped), db => {
    db.needs.put("one", dredger(length, reused: length))
    db.needs.put("two", dredger(length, reused: length))
  })
}

test "two pieces of work can't share the same freed space" {
  expect who_may_move_both(3.25) == [:chief]
  expect who_may_move_both(3.26).is_empty()
}

// The ferry has been collected, and work has used this much of its 6.5 m.
fn may_enter(number: Str, reused: Metres, took: TakenLength?) -> Bool {
  var before = with_ferry(:gone(:collected, march_1))
  before.needs.put("dredger", dredger(9, reused: reused))
  entry = Model { details: Details { ..ferry().details, number, length: 4 }, took }
  is_allowed(:chief, before, db => db.save_model(tx_of(:chief), "new", entry))
}

test "a returned hull takes its length or all that's free, and any other model takes nothing" {
  took: TakenLength? = each(none, 0, 1.5, 4, 6.5)
  expect may_enter("m-1", 0, took) == (took == 4)
  expect may_enter("m-1", 5, took) == (took == 1.5)
  expect may_enter("m-1", 6.5, took) == (took == 0)
  expect may_enter("M-2", 0, took) == (took is none)
}

// The ferry has left 6.5 m, and is back as a hull of 4 m that holds this much of it.
fn may_correct(held: TakenLength?, length: ModelLength, took: TakenLength?) -> Bool {
  var before = with_ferry(:gone(:collected, march_1))
  back = Details { ..ferry().details, length: 4 }
  before.models.insert("back", Model { details: back, took: held })
  corrected = Model { details: Details { ..back, length, rack: "B" }, took }
  is_allowed(:chief, before, db => db.save_model(tx_of(:chief), "back", corrected))
}

test "what a returned hull holds changes with its length, and with nothing else" {
  took: TakenLength? = each(none, 1, 2, 3, 5, 6, 6.5, 7)
  expect may_correct(2, 4, took) == (took == 2)
  expect may_correct(2, 5, took) == (took == 3)
  expect may_correct(2, 9, took) == (took == 6.5)
  expect may_correct(2, 3, took) == (took == 2)
  expect may_correct(2, 1, took) == (took == 1)
  expect may_correct(none, 5, took) == (took is none)

  // An older book's correction has left this one with more than its length.
  expect may_correct(6, 4, took) == (took == 6)
  expect may_correct(6, 5, took) == (took == 5)
}

// ## Owners

test "a model's owner is in the book" {
  expect who_may_save(:idle, Model { details: Details { ..ferry().details, owner_id: "nobody" } })
    .is_empty()
}
