// A shop's stock is nobody else's business, so a supervisor has to invite each person.
pub const anyone_may_join = false
