// The new work that's waiting for space, which the chief keeps up to date.
import calls
import editing { Draft }
import locale
import time { Date }
import widgets/dialog { Dialog }
import ../../share/lengths { Metres }
import ../../src/forecast { Readiness }
import ../../src/space { NeedForm, Overview, ShownNeed, Warning }
import ./form_parts { Field, SaveOrCancel }
import ./wording { metres }

pub view NeedsList(overview: Overview, may_change: Bool) {
  if overview.needs.is_empty() { <p class="muted">"No new work is waiting for space."</p> }
  <ul class="needs">
    for work in overview.needs key work.need.id {
      need = work.need
      <li tabindex="-1">
        <div class="row-text">
          <strong>{need.form.title}</strong><DueDate due={need.form.due} today={overview.today}/>
        </div>
        <ReadinessBadge readiness={work.readiness}/>
        <span class="number">{metres(need.form.length)}</span>
        if may_change {
          <NeedActions need={need} freed={overview.balance.freed}/>
        }
      </li>
    }
  </ul>
}

view DueDate(due: Date, today: Date) {
  if due < today {
    <small class="is-overdue"><b>"Was needed by {locale.date(due)}"</b></small>
  } else {
    <small>"Needed by {locale.date(due)}"</small>
  }
}

view ReadinessBadge(readiness: Readiness) {
  match readiness {
    :ready => <span class="standing is-ready">"Ready"</span>
    :promised => <span class="standing is-promised">"Promised"</span>
    :short(length) => <span class="standing is-short">"Short by {metres(length)}"</span>
  }
}

view NeedActions(need: ShownNeed, freed: Metres) {
  live decision = calls.deciding_on(need)
  live title = need.form.title
  var is_editing = false

  fn remove() {
    if await dialog.confirm(
      "Remove {@title}?",
      detail: "It no longer needs space.",
      accept: "Remove it",
      is_destructive: true,
    ) {
      await Server.space.remove(@decision.seen)
    }
  }

  fn move_in() {
    // No refresh changes this, so it's what the question showed.
    warning = await Server.space.warning(need.id)
    takes = what_it_takes(need.form.length, freed)
    if await dialog.confirm(
      "Has {@title} moved in?",
      detail: if warning is some(it) { "{who_loses(it)} {takes}" } else { takes },
      accept: "Yes, it has",
      is_destructive: warning is not none,
    ) {
      await Server.space.move_in(@decision.seen, warning)
    }
  }

  <div class="row actions">
    <button class="small ghost" aria-label="Remove {@title}" on.click={await remove()}>
      "Remove"
    </button>
    <button class="small ghost" aria-label="Edit {@title}" on.click={@is_editing = true}>
      "Edit"
    </button>
    <button class="small" aria-label="Move in {@title}" on.click={await move_in()}>
      "Move in"
    </button>
  </div>
  if @is_editing { <NeedEditor need={need} on.close={@is_editing = false}/> }
}

fn what_it_takes(length: Metres, freed: Metres) -> Text {
  if length <= freed {
    return "It takes {metres(length)} of the {metres(freed)} that's been freed."
  }

  "Only {metres(freed)} has been freed. Go on if you've found the other {metres(length - freed)} elsewhere."
}

fn who_loses(warning: Warning) -> Text {
  "{warning.titles.join(" and ")} would be {metres(warning.shortage)} short on {locale.date(warning.day)}."
}

pub view NewNeed(on.close) {
  var draft = Draft<NeedForm>.blank()

  <Dialog aria-label="Space for new work" on.close={on.close()}>
    <form
      edits={edit @draft}
      key={1}
      on.submit={
        await Server.space.add(form)
        on.close()
      }
    >
      <NeedFields draft={edit @draft}/>
      <SaveOrCancel on.cancel={on.close()}/>
    </form>
  </Dialog>
}

view NeedEditor(need: ShownNeed, on.close) {
  var draft = Draft.of(need.form)

  <Dialog aria-label="Space for new work" on.close={on.close()}>
    <form
      edits={edit @draft}
      key={need.id}
      on.submit={
        await Server.space.update(need.id, form)
        on.close()
      }
    >
      <NeedFields draft={edit @draft}/>
      <SaveOrCancel on.cancel={on.close()}/>
    </form>
  </Dialog>
}

view NeedFields(edit draft: Draft<NeedForm>) {
  <hgroup>
    <h2>"Space for new work"</h2><p>"Enter the shelf length that has to be cleared for it."</p>
  </hgroup>
  <Field label="Project" value={edit @draft.title} required autofocus/>
  <div class="field-pair">
    <Field label="Shelf length (m)" type="number" step="0.01" value={edit @draft.length} required/>
    <Field label="Needed by" type="date" value={edit @draft.due} required/>
  </div>
}
