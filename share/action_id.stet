// After a lost reply, Stet takes a call with the same arguments for another try, and the server
// only repeats its first answer. So a mutation that someone may mean to make twice takes one of
// these, and needn't read it. The page makes a new one whenever a form or a confirmation is opened.
pub type ActionId = Text
