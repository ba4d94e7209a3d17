// Whether people can create their own accounts. Fossils get stolen, so the scientist invites each
// of them instead.
pub const anyone_may_join = false
