// After a lost reply, Stet takes a call with the same arguments for another try, and the server
// only repeats its first answer. So a mutation that someone may mean to make twice takes one of
// these, and needn't read it. The page makes them in site/src/action_ids.stet.
//
// `pastes.undo`, `items.remove` and `people.withdraw` take none. Each can only be done once to its
// paste, item or account, whose number or id is never used again. So the same call can only be
// another try.
pub type ActionId = Text
