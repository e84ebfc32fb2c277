// Whether people can create their own accounts. A stranger could fill the line with orders, so
// a planner has to invite each of them.
pub const anyone_may_join = false
