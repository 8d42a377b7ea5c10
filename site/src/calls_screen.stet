// The first screen: how much space is missing, and whom to call about it.
import ../../src/account { Manager, Me }
import ../../src/call_list { Call, CallList }
import ./answer_form
import ./client_file { Note }
import ./contact_parts { ContactLinks }
import ./layout { Shell }
import ./model_list { ModelList }
import ./space_gauge { SpaceGauge }
import ./wording { metres }

view CallsScreen(edit only_mine: Bool = false) at "/" in Shell {
  live me = await Server.account.me()
  live newest = await Server.call_list.current()
  live newest_managers = await Server.account.managers()
  var held: (CallList, List<Manager>)? = none
  live list = @held?.0 else @newest
  live managers = @held?.1 else @newest_managers
  live shows_all = not (@only_mine and @me.may_contact_owners)
  live to_ask = @list.to_ask.filter(call => @shows_all or is_for_me(call, @managers))
  live to_call_back = @list.to_call_back.filter(call => @shows_all or is_for_me(call, @managers))
  live to_hurry = @list.to_hurry.filter(call => @shows_all or is_for_me(call, @managers))
  live to_chase = @list.to_chase.filter(call => @shows_all or is_for_me(call, @managers))

  // A change to any model, or to a manager's account, can take a model off the list, and its open
  // form would go with it. The form's advice goes by the list as it's held.
  task hold_list {
    restart on answer_form.is_open

    @held = if answer_form.is_open { (@newest, @newest_managers) } else { none }
    answer_form.set_first_short_deadline(@newest.first_short_deadline)
  }

  <title>"Call list"</title>
  <header>
    <hgroup><h1>"Call list"</h1><p>{summary(@list)}</p></hgroup>
    if @me.may_contact_owners {
      <label>
        <input type="checkbox" role="switch" checked={edit @only_mine}/>"Only my clients"
      </label>
    }
  </header>
  <SpaceGauge balance={@list.balance}/>
  if @list.shortfall > 0 {
    <p class="alert warning">
      "Even if every idle model goes, {metres(@list.shortfall)} will still be missing."
    </p>
  }
  if not @to_call_back.is_empty() {
    <section class="calls to-call-back">
      <h2>"Due to be called back"</h2>
      for call in @to_call_back { <CallCard call={call} me={@me} managers={@managers}/> }
    </section>
  }
  if not @to_chase.is_empty() {
    <section class="calls to-chase">
      <h2>"Missed collections"</h2>
      for call in @to_chase { <CallCard call={call} me={@me} managers={@managers}/> }
    </section>
  }
  if not @to_hurry.is_empty() {
    <section class="calls to-hurry">
      <h2>"Ask to collect sooner"</h2>
      for call in @to_hurry { <CallCard call={call} me={@me} managers={@managers}/> }
    </section>
  }
  <section class="calls to-ask">
    <h2>"Owners to ask, longest idle first"</h2>
    for call in @to_ask {
      <CallCard call={call} me={@me} managers={@managers}/>
    }
    if @to_ask.is_empty() { <p class="empty">{why_empty(@list)}</p> }
  </section>
}

fn manager_of(call: Call, managers: [Manager]) -> Manager? {
  copy try managers.first_where(manager => manager.id == call.manager_id)
}

fn is_for_me(call: Call, managers: [Manager]) -> Bool {
  call.is_mine or manager_of(call, managers)?.has_joined != true
}

view CallCard(call: Call, me: Me, managers: List<Manager>) {
  live manager: Text = match manager_of(call, managers) {
    none => "Needs an account manager"
    some(chosen) if not chosen.has_joined => "{call.manager} hasn't joined yet"
    some(_) => wording.looked_after_by(call.manager)
  }

  <article class="card call">
    <header>
      <div class="row-text">
        <h3><a href="/clients/{call.client_id}">{call.name}</a></h3>
        <small>{wording.dotted([call.place, @manager])}</small>
      </div>
      if call.length > 0 {
        <span class="badge">"Would free {metres(call.length)}"</span>
      }
    </header>
    if call.file is some(file) {
      <ContactLinks contact={file.contact} models={call.models} sender={me.name}>
        <a class="end" href="/clients/{call.client_id}" aria-label="Note a call to {call.name}">
          "Note a call"
        </a>
      </ContactLinks>
      if file.notes.first() is some(note) { <Note note={note} is_newest={true}/> }
    }
    if not call.models.is_empty() {
      <ModelList models={call.models} me={me}/>
    }
  </article>
}

fn summary(list: CallList) -> Text {
  if list.to_ask.is_empty() {
    return "The longest idle models are listed here when space is short."
  }

  owners = list.to_ask.size.with_noun("owner", "owners")
  models = list.to_ask.sum(call => call.models.size).with_noun("model", "models")
  "Ask {owners} about {models} to find {metres(list.balance.missing)}."
}

fn why_empty(list: CallList) -> Text {
  balance = list.balance
  if not list.to_ask.is_empty() { return "None of the owners on the list is your client." }
  if balance.needed == 0 { return "The workshop chief hasn't asked for any space." }
  if balance.missing > 0 { return "There are no idle models to ask about." }
  if balance.freed >= balance.needed { return "Enough space has been freed." }
  "Enough is promised, but {metres(balance.needed - balance.freed)} has yet to be cleared."
}
