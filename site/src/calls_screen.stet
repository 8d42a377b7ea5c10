// The first screen: how much space is missing, and whom to call about it.
import ../../src/account { Manager, Me }
import ../../src/call_list { Call, CallList }
import ./answer_form
import ./client_file { Note }
import ./contact_parts { ContactLinks }
import ./layout { Shell }
import ./model_list { ModelList }
import ./space_gauge { SpaceGauge }
import ./wording { metres }

// The parts of the list, in the order that they're shown.
table Part     | class: Literal | title: Str {
  to_call_back | "to-call-back" | "Due to be called back"
  to_chase     | "to-chase"     | "Missed collections"
  to_hurry     | "to-hurry"     | "Ask to collect sooner"
  to_ask       | "to-ask"       | "Owners to ask, longest idle first"
}

fn Part.calls_in(self, list: CallList) -> [Call] {
  match self {
    :to_call_back => list.to_call_back
    :to_chase => list.to_chase
    :to_hurry => list.to_hurry
    :to_ask => list.to_ask
  }
}

// Who looks after a client. That decides what their card says, and whether "Only my clients" shows
// them.
table Keeper | is_on_my_list: Bool {
  me         | true
  colleague  | false
  not_joined | true
  nobody     | true
}

fn keeper_of(call: Call, managers: [Manager]) -> Keeper {
  chosen = managers.first_where(manager => manager.id == call.manager_id) else return :nobody
  if not chosen.has_joined { return :not_joined }
  if call.is_mine { :me } else { :colleague }
}

// What the screen showed when an answer form opened.
data Held { list: CallList, managers: List<Manager> }

view CallsScreen(edit only_mine: Bool = false) at "/" in Shell {
  live me = await Server.account.me()
  live newest = await Server.call_list.current()
  live newest_managers = await Server.account.managers()
  var held: Held? = none
  live list = @held?.list else @newest
  live managers = @held?.managers else @newest_managers
  live shows_all = not (@only_mine and @me.may_contact_owners)

  // A change to any model, or to a manager's account, can take a model off the list, and its open
  // form would go with it. The form's advice goes by the list as it's held.
  task hold_list {
    restart on answer_form.is_open

    @held = if answer_form.is_open {
      Held { list: @newest, managers: @newest_managers }
    } else {
      none
    }

    answer_form.set_first_short_deadline(@newest.first_short_deadline)
  }

  <title>"Call list"</title>
  <header>
    <hgroup><h1>"Call list"</h1><p>{summary(@list)}</p></hgroup>
    if @me.may_contact_owners {
      <label>
        <input type="checkbox" role="switch" checked={edit @only_mine}/>"Only my clients"
      </label>
    }
  </header>
  <SpaceGauge balance={@list.balance}/>
  if @list.shortfall > 0 {
    <p class="alert warning">
      "Even if every idle model goes, {metres(@list.shortfall)} will still be missing."
    </p>
  }
  for part in Part.all {
    <PartSection part={part} list={@list} me={@me} managers={@managers} shows_all={@shows_all}/>
  }
}

// Only the owners to ask have a section when there are none, which says why.
view PartSection(part: Part, list: CallList, me: Me, managers: List<Manager>, shows_all: Bool) {
  live shown =
    part.calls_in(list).filter(call => shows_all or keeper_of(call, managers).is_on_my_list)

  if @shown.is_empty() and part is not :to_ask { return }
  <section class="calls {part.class}">
    <h2>{part.title}</h2>
    for call in @shown {
      <CallCard call={call} me={me} keeper={keeper_of(call, managers)}/>
    }
    if @shown.is_empty() { <p class="empty">{why_empty(list)}</p> }
  </section>
}

view CallCard(call: Call, me: Me, keeper: Keeper) {
  live manager: Text = match keeper {
    :me | :colleague => wording.looked_after_by(call.manager)
    :not_joined => "{call.manager} hasn't joined yet"
    :nobody => "Needs an account manager"
  }

  <article class="card call">
    <header>
      <div class="row-text">
        <h3><a href="/clients/{call.client_id}">{call.name}</a></h3>
        <small>{wording.dotted([call.place, @manager])}</small>
      </div>
      if call.length > 0 {
        <span class="badge">"Would free {metres(call.length)}"</span>
      }
    </header>
    if call.file is some(file) {
      <ContactLinks contact={file.contact} models={call.models} sender={me.name}>
        <a class="end" href="/clients/{call.client_id}" aria-label="Note a call to {call.name}">
          "Note a call"
        </a>
      </ContactLinks>
      if file.notes.first() is some(note) { <Note note={note} is_newest={true}/> }
    }
    if not call.models.is_empty() {
      <ModelList models={call.models} me={me}/>
    }
  </article>
}

fn summary(list: CallList) -> Text {
  if list.to_ask.is_empty() {
    return "The longest idle models are listed here when space is short."
  }

  owners = list.to_ask.size.with_noun("owner", "owners")
  models = list.to_ask.sum(call => call.models.size).with_noun("model", "models")
  "Ask {owners} about {models} to find {metres(list.balance.missing)}."
}

fn why_empty(list: CallList) -> Text {
  balance = list.balance
  if not list.to_ask.is_empty() { return "None of the owners on the list is your client." }
  if balance.needed == 0 { return "The workshop chief hasn't asked for any space." }
  if balance.missing > 0 { return "There are no idle models to ask about." }
  if balance.freed >= balance.needed { return "Enough space has been freed." }
  "Enough is promised, but {metres(balance.needed - balance.freed)} has yet to be cleared."
}
