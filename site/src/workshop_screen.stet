// The space that new work needs, and the jobs that owners' answers have left for the workshop.
import icons { Icon }
import time { Date }
import ../../src/account
import ../../src/models
import ../../src/shown_model { ShownModel }
import ../../src/space
import ../../src/workshop { Mark }
import ./chief_actions { next_mark }
import ./layout { Shell }
import ./model_list { ModelList }
import ./needs_list { NeedsList, NewNeed }
import ./space_gauge { SpaceGauge }

table Queue   | mark: Mark | title: Str              | empty: Str {
  scrapping   | :scrapped  | "Cleared for scrapping" | "No owner's permission is waiting."
  collections | :collected | "Collections"           | "No owner has promised to collect."
  tests       | :tested    | "Booked tests"          | "No stored model is booked for the tank."
}

view WorkshopScreen() at "/workshop" in Shell {
  live me = await Server.account.me()
  live all = await Server.models.list()
  live soonest_first = @all.sorted_by(model => due_date(model))
  live overview = await Server.space.overview()
  var is_asking = false

  <title>"Workshop"</title>
  <header>
    <hgroup><h1>"Workshop"</h1><p>"Space is only free once the hull has left."</p></hgroup>
    if @me.may_run_workshop {
      <button class="primary" on.click={@is_asking = true}>
        <Icon name={icons.plus}/>"Ask for space"
      </button>
    }
  </header>
  if @is_asking { <NewNeed on.close={@is_asking = false}/> }
  <SpaceGauge balance={@overview.balance}/>
  <section>
    <h2>"New work"</h2>
    <NeedsList overview={@overview} may_change={@me.may_run_workshop}/>
  </section>
  for queue in Queue.all {
    waiting = @soonest_first.filter(model => next_mark(model.standing) == queue.mark)
    <section class="queue-{queue.name}">
      <h2>{queue.title}</h2>
      if queue is :scrapping and @me.may_run_workshop and not waiting.is_empty() {
        <p class="muted">
          "Mark a hull before you cut it up. That checks that its permission still stands."
        </p>
      }
      <ModelList models={waiting} me={@me} shows_owner={true} empty={queue.empty}/>
    </section>
  }
}

fn due_date(model: ShownModel) -> Date {
  match model.status.decision() {
    some(:new_test(day)) | some(:collect(day)) => day
    else => model.last_tested
  }
}
