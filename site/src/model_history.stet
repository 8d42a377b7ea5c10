// A model's history, in words.
import locale
import ../../share/lengths { Metres }
import ../../src/history { Change, Event }
import ./wording

pub view ModelHistory(events: List<Event>) {
  <ol class="timeline">
    for entry in events {
      <li class="row-text note">
        <p>{describe(entry.change)}</p>
        if entry.change is :answered(answer, _) and not answer.remark.is_blank() {
          <small class="remark">{answer.remark}</small>
        }
        <small>"{entry.author}, {locale.date_time(entry.at)}"</small>
      </li>
    }
  </ol>
}

fn describe(change: Change) -> Text {
  match change {
    :entered => "Entered in the book."
    :came_back(moved) => "Came back, and took {wording.metres(moved)} of the freed space."
    :corrected(differences, moved) => "Changed {locale.list(differences)}.{about_space(moved)}"
    :answered(answer, false) => wording.what_they_said(answer)
    :answered(answer, true) =>
      "{wording.what_they_said(answer)} That canceled the permission to scrap."
    :withdrawn => "The owner's answer was withdrawn."
    :undone(:answered(answer)) =>
      "The last answer was undone, so this stands again: {wording.what_they_said(answer)}"
    :undone(_) => "The last answer was undone, so it's idle again."
    :tested => "Tested, and back on its shelf."
    :left(:scrapped) => "Scrapped."
    :left(:collected) => "Collected by its owner."
    :left(:struck_out) => "Struck out as a mistake."
  }
}

fn about_space(moved: Metres) -> Text {
  if moved > 0 {
    return " That took {wording.metres(moved)} of the freed space."
  }

  if moved < 0 {
    return " That gave back {wording.metres(-moved)} of freed space."
  }

  ""
}
