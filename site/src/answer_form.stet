// The dialog in which an account manager records what an owner has said about a model.
import calls
import locale
import time { Date }
import widgets/dialog { Dialog }
import ../../share/status { Answer, Decision, Remark, Speaker }
import ../../src/shown_model { ShownModel }
import ./form_parts { Field, SaveOrCancel }
import ./wording

table Choice | label: Str           | date_label: Str? {
  new_test   | "Book a new test"    | "Day of the test"
  collect    | "They'll collect it" | "Collected by"
  scrap      | "We may scrap it"    | none
  keep       | "Keep it for now"    | "Keep until"
}

fn decision_of(choice: Choice, day: Date?) -> Decision {
  match (choice, day) {
    (:scrap, _) => :scrap
    (_, none) => fail calls.invalid("Choose a date.", field: "day")
    (:new_test, some(planned)) => :new_test(planned)
    (:collect, some(limit)) => :collect(limit)
    (:keep, some(limit)) => :keep(limit)
  }
}

// The form is drawn in its model's row, so a list that could drop that row has to wait for it.
pub var is_open = false

// The call list gives the model's own day as `leave_by`, and the first deadline with a shortage as
// `best_by`.
pub view AnswerForm(
  model: ShownModel,
  owner_name: Str,
  leave_by: Date?,
  best_by: Date?,
  on.answer: Answer,
  on.close,
) {
  var choice = Choice.new_test

  task stay_open {
    @is_open = true
    closing = on_exit(() => @is_open = false)
    await until false
  }

  fn send(day: Date?, given_by: Speaker, remark: Remark) {
    await on.answer(Answer { decision: decision_of(@choice, day), given_by, remark })
  }

  <Dialog aria-label="The owner's answer" on.close={on.close()}>
    // allow(unchecked-edit): The fields start blank, and the caller sends the version that was seen.
    <form key={model.id} on.submit={await send(form)}>
      <hgroup><h2>{wording.model_name(model)}</h2><p>"What did {owner_name} say?"</p></hgroup>
      <fieldset class="choices" aria-label="Their answer">
        for option in Choice.all {
          <label>
            <input
              type="radio"
              name="choice"
              value={option.name}
              checked={@choice == option}
              on.change={@choice = option}
            />
            {option.label}
          </label>
        }
      </fieldset>
      if model.standing is :to_scrap and @choice is not :scrap {
        <p class="alert warning">"This cancels the permission to scrap it."</p>
      } else if model.standing is :booked and @choice is not :new_test {
        <p class="alert warning">"This cancels the test that's booked."</p>
      }
      if @choice.date_label is some(label) {
        <DayField
          label={label}
          leave_by={if @choice is :collect { leave_by } else { none }}
          best_by={best_by}
        />
      }
      <Field label="Who told you?" name="given_by" required/>
      <div>
        <label>
          "Remark for the workshop"
          <textarea
            name="remark"
            placeholder="Such as: by email, and save the propeller."
          ></textarea>
        </label>
      </div>
      <SaveOrCancel save="Record it" on.cancel={on.close()}/>
    </form>
  </Dialog>
}

// If there's a day to leave by, it says when a sooner one is needed or would help. Any can be
// saved.
view DayField(label: Str, leave_by: Date?, best_by: Date?) {
  var typed: Date? = none

  <Field label={label} name="day" type="date" required on.input={@typed = Date.parse(value)}/>
  if @typed is some(day) and leave_by is some(limit) {
    if day > limit {
      <p class="alert warning" role="status">
        "That's too late. It has to leave by {locale.date(limit)}."
      </p>
    } else if best_by is some(sooner) and day > sooner {
      <p class="alert" role="status">
        "Space is already short on {locale.date(sooner)}. Collecting by then would help more."
      </p>
    }
  }
}
