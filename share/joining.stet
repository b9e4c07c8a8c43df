// Whether people can create their own accounts. They can't here, since everyone who is signed in
// sees every customer's figures. So an engineer invites each of them.
pub const anyone_may_join = false
