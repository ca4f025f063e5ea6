// Lets the tests of Ends look at what it keeps.
pub fn ends_of(durability: Durability) -> Ends { durability.ends }
