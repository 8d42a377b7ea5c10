// The book is for the laboratory's own people, so an administrator has to invite each of them.
pub const anyone_may_join = false
