// Whether people can create their own accounts. If they could, an adjuster could make a second one,
// finish a storm with it, and read the neighboring estimates. So supervisors invite everyone.
pub const anyone_may_join = false
