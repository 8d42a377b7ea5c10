// The dialog in which the chief pastes a list of models.
import widgets/dialog { Dialog }
import widgets/toasts
import ../../src/importing
import ./form_parts { SaveOrCancel }

const example = "Number;Ship;Owner;Length;Rack;Last tested\nM-8214;Ferry;Maas Lines;6,5;A;31-3-2019"

pub view ImportForm(on.close) {
  <Dialog aria-label="Import models" class="import" on.close={on.close()}>
    <form
      on.submit={
        count = await Server.importing.paste(form)
        toasts.show("Imported {count.with_noun("model", "models")}.", kind: :success)
        on.close()
      }
    >
      <h2>"Import models"</h2>
      <p class="muted">
        "Paste the rows with their headings: Number, Ship, Owner, Length, Rack and Last tested. Lengths are in metres, and dates are written 31-3-2019 or 2019-03-31. New owners are added as clients."
      </p>
      <div>
        <label>
          "Rows from a spreadsheet"
          <textarea name="text" placeholder={example} required autofocus></textarea>
        </label>
      </div>
      <SaveOrCancel save="Import" on.cancel={on.close()}/>
    </form>
  </Dialog>
}
