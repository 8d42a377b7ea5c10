// The dialog in which an account manager records what an owner has said about a model.
import calls
import locale
import time { Date }
import widgets/dialog { Dialog }
import widgets/toasts
import ../../share/status { Answer, Decision, Remark, Speaker }
import ../../src/answers
import ../../src/models
import ../../src/shown_model { ShownModel, Stamp }
import ./form_parts { Field, SaveOrCancel }
import ./wording

table Choice | label: Str           | date_label: Str? {
  new_test   | "Book a new test"    | "Day of the test"
  collect    | "They'll collect it" | "Collected by"
  scrap      | "We may scrap it"    | none
  keep       | "Keep it for now"    | "Keep until"
}

fn decision_of(choice: Choice, day: Date?) -> Decision {
  match (choice, day) {
    (:scrap, _) => :scrap
    (_, none) => fail calls.invalid("Choose a date.", field: "day")
    (:new_test, some(planned)) => :new_test(planned)
    (:collect, some(limit)) => :collect(limit)
    (:keep, some(limit)) => :keep(limit)
  }
}

// The form is drawn in its model's row, so a list that could drop that row has to wait for it.
pub var is_open = false

// The call list sets this as a form opens on it. It only matters for a model that has a day to
// leave by, which no other screen gives.
var first_short_deadline: Date? = none

pub fn set_first_short_deadline(day: Date?) { @first_short_deadline = day }

// The version of a model that a manager is deciding about. Its row keeps this, and not the form, so
// that a colleague's change from before the form opened stops a press too.
pub helper deciding_on_model(listed: ShownModel) {
  var followed: ShownModel? = none

  pub live current: ShownModel = if @followed is some(it)
      and it.stamp.revision > listed.stamp.revision {
    it
  } else {
    listed
  }

  live decision = calls.deciding_on(@current.stamp)
  pub live seen: calls.Seen<Stamp> = @decision.seen

  pub fn follow(news: ShownModel) { @followed = news }
}

// `model` is as its row shows it.
pub view AnswerForm(model: ShownModel, decision: deciding_on_model, on.close) {
  var choice = Choice.new_test

  // The name that the form asks about. It only changes with a refusal that says so.
  var owner_name = model.owner

  // The call list stands still while the form is open, so the form follows its model by itself.
  live newest = Server.models.one(model.id)

  task follow_model {
    restart on @newest

    if @newest is some(page) { decision.follow(page.model) }
  }

  task stay_open {
    @is_open = true
    closing = on_exit(() => @is_open = false)
    await until false
  }

  fn record(day: Date?, given_by: Speaker, remark: Remark) {
    answer = Answer { decision: decision_of(@choice, day), given_by, remark }
    await Server.answers.record(decision.seen, @owner_name, answer) catch refusal {
      fail await with_new_name(refusal)
    }

    toasts.show("The answer for {model.number} is recorded.", kind: :success)
    await on.close()
  }

  // If the owner has another name by now, the refusal says so, and the form asks about that one.
  fn with_new_name(refusal: calls.CallError) -> calls.CallError {
    if refusal.code is not some("renamed" | "changed_elsewhere") { return refusal }
    name = (await Server.models.one(model.id)).model.owner
    if name == @owner_name { return refusal }
    news = "The owner of {model.number} is now {name}, and not {@owner_name}. Nothing was saved. If this is their answer, record it again."
    @owner_name = name
    calls.invalid(if refusal.code == "renamed" { news } else { "{refusal.message} {news}" })
  }

  <Dialog aria-label="The owner's answer" on.close={on.close()}>
    // allow(unchecked-edit): The fields start blank, and the version that was seen is sent too.
    <form key={model.id} on.submit={await record(form)}>
      <hgroup>
        <h2>{wording.model_name(decision.current)}</h2><p>"What did {@owner_name} say?"</p>
      </hgroup>
      <fieldset class="choices" aria-label="Their answer">
        for option in Choice.all {
          <label>
            <input
              type="radio"
              name="choice"
              value={option.name}
              checked={@choice == option}
              on.change={@choice = option}
            />
            {option.label}
          </label>
        }
      </fieldset>
      if decision.current.standing is :to_scrap and @choice is not :scrap {
        <p class="alert warning">"This cancels the permission to scrap it."</p>
      } else if decision.current.standing is :booked and @choice is not :new_test {
        <p class="alert warning">"This cancels the test that's booked."</p>
      }
      if @choice.date_label is some(label) {
        <DayField label={label} leave_by={if @choice is :collect { model.leave_by } else { none }}/>
      }
      <Field label="Who told you?" name="given_by" required/>
      <div>
        <label>
          "Remark for the workshop"
          <textarea
            name="remark"
            placeholder="Such as: by email, and save the propeller."
          ></textarea>
        </label>
      </div>
      <SaveOrCancel save="Record it" on.cancel={on.close()}/>
    </form>
  </Dialog>
}

// If there's a day to leave by, it says when a sooner one is needed or would help. Any can be
// saved.
view DayField(label: Str, leave_by: Date?) {
  var typed: Date? = none

  <Field label={label} name="day" type="date" required on.input={@typed = Date.parse(value)}/>
  if @typed is some(day) and leave_by is some(limit) {
    if day > limit {
      <p class="alert warning" role="status">
        "That's too late. It has to leave by {locale.date(limit)}."
      </p>
    } else if @first_short_deadline is some(sooner) and day > sooner {
      <p class="alert" role="status">
        "Space is already short on {locale.date(sooner)}. Collecting by then would help more."
      </p>
    }
  }
}
