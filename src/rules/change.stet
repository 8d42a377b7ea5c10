// What the rules judge. Each other file here has all the rules on one subject, with a function for
// each, which State.rules has to call. They share no code with the mutations, so that one slip
// can't change both.
//
// A change that breaks a rule saves nothing. Where a rule ends in `proved require`, it's also
// proved that no mutation makes such a change.
import ../../share/job_titles { Role }
import ../client { Client }
import ../model { Model }
import ../state { State }

// The book before and after a change, and the role of whoever made it.
pub data Change { before: read State, after: read State, role: Role }

// Whether `holds` is true of each model that changed. It's given the id, the model as it was, and
// the model as it is now. The first is none for a new model, and the second for one that's erased.
pub fn Change.all_models(self, holds: fn(Str, Model?, Model?) -> Bool) -> Bool {
  @after.models.all_changes(@before.models, (id, was, now) => holds(id, was, now))
}

// The same for each client that changed.
pub fn Change.all_clients(self, holds: fn(Str, Client?, Client?) -> Bool) -> Bool {
  @after.clients.all_changes(@before.clients, (id, was, now) => holds(id, was, now))
}
