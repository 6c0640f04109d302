// A trial's results are the company's own, so a breeder has to invite each person.
pub const anyone_may_join = false
