// Whether people can create their own accounts. Every editor sees every open volume, so a chief
// has to invite each of them.
pub const anyone_may_join = false
