// Whether people can create their own accounts. Every account sees the families' details, so each
// one has to be invited.
pub const anyone_may_join = false
