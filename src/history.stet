// What has happened to a model, and who did it.
import server/backend { User }
import ../share/lengths { Metres }
import ../share/status { Answer, Exit, Status }
import ./access
import ./account
import ./model { Details, Model }
import ./state { State }

// `space_moved` is how much more of the freed space a returned hull holds than it did before. It's
// below zero if some was given back.
pub type Change =
  | entered
  | came_back(space_moved: Metres)
  | corrected(differences: List<Text>, space_moved: Metres)
  | answered(answer: Answer, cancels_permission: Bool)
  | withdrawn
  | undone(back_to: Status)
  | tested
  | left(Exit)

pub data Event { key revision: Int, at: Moment, author: Text, change: Change }

// The newest comes first.
export query of_model(user: User, db: State, id: Text) -> List<Event> {
  versions = access.versions(db, user, id)
  var events = List<Event>()
  for i, version in reverse versions {
    events.push(Event {
      revision: version.model.revision,
      at: version.at,
      author: account.name_of(db, version.author_id),
      change: if i == 0 {
        arrival(version.model)
      } else if version.is_undo {
        :undone(version.model.status)
      } else {
        change_between(versions[i - 1].model, version.model)
      },
    })
  }

  events
}

fn arrival(first: Model) -> Change {
  if first.took is some(length) { :came_back(length) } else { :entered }
}

fn change_between(was: Model, now: Model) -> Change {
  if was.status == now.status and was.details != now.details {
    space_moved = (now.took else 0) - (was.took else 0)
    return :corrected(differences(was.details, now.details), space_moved)
  }

  match now.status {
    :answered(answer) =>
      :answered(answer, was.status.decision() is some(:scrap) and answer.decision is not :scrap)
    :gone(exit, _) => :left(exit)
    :idle => if now.times_tested > was.times_tested { :tested } else { :withdrawn }
  }
}

fn differences(was: Details, now: Details) -> List<Text> {
  var found = List<Text>()
  if was.number != now.number { found.push("the number from {was.number} to {now.number}") }
  if was.ship != now.ship { found.push("the ship from {was.ship} to {now.ship}") }
  if was.owner_id != now.owner_id { found.push("the owner") }
  if was.length != now.length {
    found.push("the length from {was.length} m to {now.length} m")
  }

  if was.rack != now.rack { found.push("the rack") }
  if was.last_tested != now.last_tested { found.push("the date of the last test") }
  found
}
