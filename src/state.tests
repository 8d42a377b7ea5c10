// These tests break each rule on purpose. The mutations never do, so nothing else would notice if a
// rule were weakened or removed.
import ../share/job_titles { Role }

fn sample_state() -> State {
  var sample = State {}
  sample.clients.insert("maas", Client { name: "Maas Ferries" })
  sample.clients.insert("fjord", Client { name: "Fjord Tankers" })
  sample
}

// Whether the rules let someone make this edit. Their id is their role's name.
fn is_allowed(role: Role, before: State, make_edit: fn(edit State)) -> Bool {
  var after = copy before, tx = saved_state.fake_tx(role.name, Moment.epoch(), rank(role))
  make_edit(edit after)
  saved_state.run_rules(before, after, edit tx)
  tx.broken_rule is none
}

// The roles that may make this edit.
fn who_may(before: State, make_edit: fn(edit State)) -> List<Role> {
  Role.all.filter(role => is_allowed(role, before, make_edit))
}

test "only an administrator sets someone else's name" {
  expect who_may(sample_state(), db => db.names.put("someone", "Ann")) == [:admin]
  expect who_may(sample_state(), db => db.names.put("chief", "Ann")) == [:chief, :admin]
}

test "account managers and the chief keep the list of clients, and nobody erases one" {
  renamed = Client { name: "Maas Lines" }
  expect who_may(sample_state(), db => db.clients.put("maas", renamed)) == [:manager, :chief]
  expect who_may(sample_state(), db => db.clients.remove("maas")).is_empty()
}
