// Each account has one role, which is saved as its rank (`user.role`). A higher rank doesn't
// include the jobs of a lower one: access.stet says what each may do.
import server/members { Member }
import ../share/job_titles { Role }

// The gap is for roles that are added later, since a saved rank can't change its meaning.
pub table rank(role: Role) -> Int {
  :manager => 0
  :chief   => 1
  :admin   => 5
}

pub fn with_rank(saved: Int) -> Role {
  // The rules and the code both call this, so only this claim would notice a mistake in it.
  claim every role: Role {
    if saved == rank(role) { result == role }
  }

  if saved >= rank(:admin) { :admin } else if saved >= rank(:chief) { :chief } else { :manager }
}

// That includes an account manager who is invited, and hasn't joined yet.
pub fn can_be_given_clients(member: Member) -> Bool {
  with_rank(member.role) is :manager and not member.disabled
}
