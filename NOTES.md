# Notes

## Open questions about the brief
None.

## Rules that always hold
Who may do what:

- Nobody sees anything without signing in, and nobody gets an account without an invitation.
- Staff count items, log movements, see every count with its arithmetic, and strike out their own entries. They never see what the books say there should be, so it can't sway their count.
- Only a supervisor opens, changes, closes or reopens a stock count, lists its items, accepts a result, asks for a recount, pastes the till's sales, undoes a paste, restores a movement, or strikes out someone else's entry. Supervisors also invite and disable staff.
- An admin is a supervisor who also gives out roles, and can demote or disable another admin.
- Nobody is given a name that another account has, and no two items in a stock count share a name or a code. Capitals and spaces at the ends make no difference, but a space inside or an invisible character does.

Entries:

- Each standing movement between a count and the official moment is applied exactly once, and no other is applied.
- No entry is erased or rewritten, made under someone else's account, or dated in the future. A mistake is struck out, and stays in the history, which says who struck it out and who restored it, each time.
- What a screen calls saved was saved, once.
- A typed movement that looks like one that stands is saved, or restored, only if its sender says that it's separate.
- However pastes repeat or overlap, and whatever is restored, no till movement is applied twice. That is, no two stand with the same item, kind, receipt and minute.
- A paste is saved whole, just as its preview showed, or not at all.
- Restoring changes whether that one movement stands, and no other.

Results:

- There's no result for a count with a movement of that item in the same minute, or once a recount is asked for. The item has to be counted again.
- A supervisor only ever accepts the result that they were looking at, and never one below zero.
- An accepted result is always the one that the entries give now. A change sends it back exactly when, taken as a whole, it alters it, and it stays there until a supervisor decides again.
- Book figures are never kept or cleared across a change of the moment's day or time without a supervisor's choosing it.
- No download gives a stock figure for a moment that hasn't come.
- At most one stock count is open. It isn't closed over a result that was sent back without the supervisor seeing it, and once closed it doesn't change unless it's reopened.

## Other rules that you'd notice
These are the ones that SPEC.md and README.md don't give. Whatever is allowed here is subject to README.md's limits on size.

Times:

- Times are whole minutes on the shop's clock, whose zone is chosen when the stock count is opened, whichever zone a phone is set to. A movement in the official moment's own minute comes after it.
- A time that the clocks skip is refused. For one that they show twice, a form asks which was meant, and a paste is refused.
- To catch a mistyped date, the official moment has to be within 21 days of now when it's set, and moves by at most 21 days at a time. A time that's typed or pasted has to be within 21 days of the official moment.
- "Just now" is the minute in which the server gets the entry. If a save fails, and is sent again a minute or more after its first try, the form asks for the time. A reload forgets that first try.
- A new zone is refused if it would change how a standing entry's time reads, unless that was entered "just now" or typed in the minute that it names. A till's time is never taken for "just now".
- If any item has a book figure, a new day or time for the official moment waits for the supervisor to clear them all or keep them, and neither is chosen in advance. That goes by the day and time on the form, so a new zone asks nothing, and the other showing of a repeated hour does.

Items and people:

- Each stock count has its own items and its own log. An item that has any entry can't be removed.
- "Copy the last count's items" takes those of the newest earlier stock count that has any, without their book figures. If none has, it says so.
- Pasted items are cells or CSV, under the heading Name and any of Code, Area and Books, each once. A column with a blank heading is ignored, and any other heading is refused.
- A pasted row updates the item that has its code, or else its name, and a blank cell changes nothing. If any row is wrong, none is saved. A line break in a cell becomes a space, and a code or an area loses the apostrophe that the download gave it.
- An invitation is refused, and no mail is sent, if another account has that name, even an invited or a disabled one. Withdrawing an invitation frees its name, and an address can be invited again under its own. Older accounts that share a name keep it.
- An admin that ADMIN_EMAIL adds is called "Admin", or "Admin 2" and so on if that's in use.

Counting and logging:

- A count is of all that the shop has of an item, in whole units. Stock that's counted in two places at different times has to be listed as two items.
- A delivery or a customer's return adds stock, and a sale or waste takes it away.
- A count that's timed before the item's last is refused. Of two in the same minute, the one that's entered later is used.
- Any count that's timed later lifts a forced recount, since staff note honest counts on paper. So does striking out the movement.
- Two typed movements that both have a reference look alike if their item, kind and reference match. One whose reference is a till movement's receipt looks like that if their item and kind match, on any day. Capitals and spaces at the ends of a reference or a receipt make no difference.
- Any change to a movement that's been questioned takes away "It's a separate one", with its tick, until it's questioned again. With another item or kind it's a new entry, on its first try.
- After a lost reply, each confirmation, and each press of a button that has no form, is a new action, as a fresh form is. It may be stopped once, with a notice that says to press again.
- A search of the movement log is refused if it's over 2,000 bytes.

Deciding and downloading:

- A count is a close call if its item moved within a margin that the supervisor sets, which is 5 minutes at first. They can still accept it. An accepted result that a late entry makes close, but doesn't alter, stays accepted and is listed under "Too close".
- A supervisor may accept their own count, since a small shop may have nobody else. The history names who counted and who accepted.
- A result can be accepted before the official moment. The download is then refused until that moment's own minute.
- The second for which Accept is stopped begins when someone else's work brings that button or moves it, wherever the pointer is. For the button that accepts several, it begins when such work brings or changes one of its results. What's done in the same tab stops nothing.
- That button takes only the results on the table's page, and leaves out close calls and those that were sent back.
- A stock count can be closed with items that aren't accepted.
- In the download, an apostrophe goes before a cell that a spreadsheet would run as a formula, and before a name or an area that it would rewrite as a number. A code that has a digit gets one too, unless it's a plain number of up to 11 digits.

Pasting the till's sales:

- The rows are cells or CSV. The headings are Receipt, Day, Time, Code and Quantity, each once, in any order, and other columns are ignored.
- A day is like 2027-03-01. A time is 24-hour, like 8:00 or 09:10:05, and its seconds are dropped. A quantity above zero is a sale, and one below is a return. It has no decimal point, so 2.0 is refused. The receipt is the reference, and can't be blank.
- A row with a blank or unlisted code is skipped, unchecked. Any other has to pass the limits on a typed movement. Rows with the same item, kind, receipt and minute add up to one till movement, which has the same limits. One wrong row refuses the whole paste, with its line and the reason.
- Quotation marks refuse the paste, whichever row they're in, if they can't be read or if they run together rows that have tabs between their cells. Two that make valid CSV refuse nothing.
- A paste of 20,000 rows has to work, except in a very large stock count. The server refuses a request of over 20 MB, or one that needs too much memory, as half a million rows do.
- A paste that disagrees with an earlier one is refused, showing both movements. A receipt's day is that on the shop's clock.
- A till movement that was struck out singly stays already there, even if its paste is undone later, for as long as the zone gives its row the same minute.
- For each typed movement that looks like a new one, neither striking it out nor keeping it is chosen in advance. An answer for all covers just the ones that are being asked about. The till's is saved either way.
- The preview also has how many movements are already there, and the skipped codes. It names the results that are affected once every choice is made. If any of it reads differently when they save, even by an item's name, nothing is saved, and they see it afresh with the choices that they'd made. No other work holds a paste up.
- Till movements are the supervisor's entries, and are marked as from the till in the log too.
- Supervisors see each paste that added anything, even once it's undone. They're on the screen for pasting, which the results link to once the stock count is closed.
- Any supervisor can undo a paste, once. That strikes out even the movements that a later paste found already there, or that have been restored. Typed ones that the paste struck out stay so unless they're restored, and the confirmation says how many there were.

Restoring a movement:

- A supervisor restores a movement from the item's history or from the log, after a confirmation that shows it. It may be typed or the till's, and have been struck out singly, by a paste or by an undo. It can then be struck out and restored again. A refusal says why.
- Its time is the one that the history shows, even if the zone has changed or the moment is now over 21 days away.
- A till movement is refused, showing the other, while one stands with its item, kind, receipt and day on the shop's clock.
- The supervisor is asked whether it's separate, and shown the other, if it looks like a movement that stands. A till movement is also asked about if one with its item, kind, receipt and quantity stands on another day, under 24 hours away.
- But a till movement at another minute neither refuses nor questions a restoring if the paste that added either of them had both, as new or already there, with those minutes and quantities. A paste from before the app kept that record counts as having only what it added.
