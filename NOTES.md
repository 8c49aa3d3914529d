# Notes

## Open questions about the brief
None. REVIEWS.md has the cases that reviews have left to the owner.

## Rules that always hold
Who may do what:

- Nobody sees anything without signing in, and nobody gets an account without an invitation.
- Nobody is given a name that another account has.
- Staff count items, log movements, and see every count with its arithmetic. They can strike out their own entries.
- Only a supervisor opens, changes, closes or reopens a stock count, lists its items, accepts a result, asks for a recount, pastes the till's sales, undoes a paste, restores a movement, or strikes out someone else's entry. Supervisors also invite and disable staff.
- An admin is a supervisor who also gives out roles.
- Staff never see what the books say there should be, so it can't sway their count.

The count:

- Each movement between a count and the official moment is applied exactly once, and no other is applied.
- What a screen calls saved was saved, once.
- A typed movement that looks like one already logged is saved, or restored, only if its sender says that it's separate.
- However pastes repeat or overlap, and whatever is restored, no till movement is applied twice.
- A paste is saved whole, just as its preview showed, or not at all.
- A paste or an undo sends an accepted result back exactly when, taken as a whole, it alters that result.
- Restoring changes whether that one movement stands, and no other. It sends an accepted result back exactly when it alters that result.
- A count with a movement of that item in the same minute has no result. The item has to be counted again.
- An accepted result is always the one that the entries give now. Anything that alters it sends it back to the supervisor, and it stays there until they decide again.
- A supervisor only ever accepts the result that they were looking at.
- A result below zero is never accepted.
- Once a recount is asked for, there's no result until someone has counted again.
- No entry is erased or rewritten, and none is made under someone else's account. A mistake is struck out, and stays in the history, which says who struck it out and who restored it, each time.
- Book figures are never kept or cleared across a change of the moment's day or time without a supervisor's choosing it.
- No download gives a stock figure for a moment that hasn't come.
- Nothing is counted, sold or delivered in the future.
- A stock count isn't closed over a result that was sent back without the supervisor seeing it.
- A closed stock count doesn't change.
- At most one stock count is open.

## Other rules that you'd notice
- Times are whole minutes on the shop's clock, whose time zone is chosen when the stock count is opened. A phone that's set to another zone makes no difference.
- A movement in the official moment's own minute comes after it. "18:00" is the stock as the clock turns 18:00.
- The time zone can be corrected, unless that would change how a time that was typed or pasted reads. Those entries have to be struck out first, or their paste undone. A till's time is never taken for "just now".
- If any item has a book figure, a new day or time for the official moment isn't saved until the supervisor chooses to clear them all or keep them. Neither is chosen in advance. Clearing touches only that stock count's figures, and only if the new moment is saved.
- That goes by the day and time on the form. So a new name, margin or time zone asks nothing, and the other showing of a repeated hour is a new time.
- "Just now" is the minute in which the server gets the entry. If a save fails, and is sent again a minute or more after its first try, the form asks for the time. A reload forgets that first try.
- A form or a confirmation that's opened afresh is a new action, even if it repeats one whose reply was lost. So is each press of a button that has neither. It may be stopped once, with a notice that says to press again. Trying again from the form that failed saves only once.
- A time that the clocks skip is refused. For one that they show twice, the app asks which was meant.
- To catch a mistyped date, the official moment has to be within 21 days of now when it's set, and moves by at most 21 days at a time. A time that's typed has to be within 21 days of the official moment.
- Each stock count has its own items and its own log. A movement that was logged in an earlier one isn't carried over.
- A count is of all that the shop has of an item, in whole units. Stock that's counted in two places at different times has to be listed as two items.
- Besides sales and deliveries, a customer's return adds stock, and waste takes it away.
- The newest count of an item replaces the earlier ones. One that's timed before it is refused, and of two in the same minute, the one that's entered later stands. Striking out the newest brings back the one before.
- A count is marked as a close call if its item moved within a margin that the supervisor sets, which is 5 minutes at first. The supervisor then decides. Only the same minute forces a recount.
- Any count that's timed later lifts a forced recount, since staff note honest counts on paper. So does striking out the movement, and the history shows who did that.
- A recount that a supervisor asks for can't be timed before the minute in which they asked. If it's struck out, the request stands again.
- A typed movement looks like another typed one that isn't struck out if their item, kind and reference match. Where either has no reference, their item, kind and quantity have to match, and so does their minute, except that deliveries may be up to 60 minutes apart. Who logged them, and in which order, makes no difference.
- Any change to a movement that's been questioned as a lookalike takes away "It's a separate one", with its tick, until it's questioned again. With another item or kind it's a new entry, on its first try.
- A search of the movement log is refused if it's over 2,000 bytes.
- A late entry that leaves an accepted figure as it was leaves it accepted. If it's within the margin, the item is still listed under "Too close".
- A new name or code leaves an accepted result accepted.
- A supervisor may accept their own count, since a small shop may have nobody else. The history names who counted and who accepted.
- A result can be accepted before the official moment, and a later sale then sends it back. A stock count that has an accepted result can't be closed or downloaded until that moment's own minute.
- A press on Accept is stopped, with a notice, if someone else's work brought that button or moved it less than a second ago, wherever the pointer was. The button for several is stopped if such work brought or changed one of its results. What's done in the same tab stops nothing.
- The button that accepts several results takes only those on the table's page, and leaves out close calls and results that were sent back.
- A stock count can be closed with items that aren't accepted. The download gives no stock figure for those.
- An entry that comes after its stock count is closed is refused. A supervisor can reopen the stock count to take it.
- In the download, an apostrophe goes before a cell that a spreadsheet would run as a formula, and before a name or an area that it would rewrite as a number. A code that has a digit gets one too, unless it's a plain number of up to 11 digits.
- No two items in a stock count share a name or a code. An item that has any entry can't be removed.
- "Copy the last count's items" takes those of the newest earlier stock count that has any, without their book figures. If none has, it says so.
- A pasted row updates the item that has its code, or else its name, and a blank cell changes nothing. If any row is wrong, none is saved. A line break in a cell becomes a space, and a code or an area loses the apostrophe that the download gave it.
- An invitation is refused, and no mail is sent, if another account has that name, even an invited or a disabled one. As with items' names, capitals and spaces at the ends make no difference. Withdrawing an invitation frees its name.
- An address can be invited again under its own name. Accounts that already share a name keep it, and go on working.
- An admin that ADMIN_EMAIL adds is called "Admin", or "Admin 2" and so on if that's in use.

Pasting the till's sales:

- The rows are cells or CSV, as for items. The headings are Receipt, Day, Time, Code and Quantity, each once, in any order, and other columns are ignored.
- A day is like 2027-03-01. A time is 24-hour on the shop's clock, like 8:00 or 09:10:05, and its seconds are dropped. A quantity above zero is a sale, and one below is a return. It has no decimal point, so 2.0 is refused. The receipt is the reference, and can't be blank.
- A row with a blank or unlisted code is skipped, unchecked. Any other has to pass the limits on a typed movement, and a time that the clocks show twice is refused. One wrong row refuses the whole paste, with its line and the reason.
- Quotation marks that can't be read, or that run rows of cells together, refuse the paste whichever row they're in.
- A paste of 20,000 rows has to work. The server refuses a request of over 20 MB, or one that needs too much memory, as half a million rows do.
- Rows with the same item, kind, receipt and minute add up to one till movement, which has the same limits. As with references, capitals and spaces at the ends of a receipt make no difference.
- A till movement that equals an earlier paste's in item, kind, receipt, minute and quantity is already there, and is left out, unless an undo struck that one out and it hasn't been restored since. One that was struck out singly stays already there, even if its paste is undone later.
- Otherwise the paste is refused, showing both, if an earlier paste's movement stands with that item, kind, receipt and day on the shop's clock. But that one is no obstacle if this paste has it too, with the same minute and quantity.
- It's also refused, showing both, if it would add a movement with the item, kind, receipt and quantity of a restored till movement that stands under 24 hours away, unless it has that one too. Any other till movement is new.
- A typed movement looks like a till movement of the same item and kind if its reference is that receipt, on any day. With no reference, it does if they're at most 10 minutes apart, whatever their quantities. Struck-out ones don't count.
- For each typed movement that looks like a new one, the supervisor chooses to strike it out or to keep it. Neither is chosen in advance. An answer for all covers just the ones that are being asked about. The till's is saved either way.
- The preview has how many movements are new and already there, the skipped codes, and those choices. Once every choice is made, it names the accepted results that will be sent back, and the items that will newly need a recount. If any of that reads differently when they save, even by an item's name, nothing is saved, and they see it afresh with the choices that they'd made. Nothing else holds a paste up.
- Till movements are the supervisor's entries, and are marked as from the till in the log and the history. All other rules treat them as typed.
- Supervisors see each paste that added anything, even once it's undone. They're on the screen for pasting, which the results link to once the stock count is closed.
- While the stock count is open, any supervisor can undo a paste, once. That strikes out just the standing movements that it added, even those that a later paste found already there. Typed ones that it struck out stay so unless they're restored, and the confirmation says how many it struck out.

Restoring a movement:

- A supervisor restores a struck-out movement from the item's history or from the log, after a confirmation that shows it. It may be typed or the till's, and have been struck out singly, by a paste or by an undo.
- It then stands as if it had never been struck out, with its own kind, quantity, reference, author and mark from the till. It can be struck out and restored again, and undoing its paste strikes it out.
- Its time is the one that the history shows, even if the zone has changed or the moment is now over 21 days away.
- A paste that was undone stays undone, even if its movements are restored.
- Restoring is refused for staff, in a closed stock count, for a count, and for a movement that isn't struck out. A refusal says why, and changes nothing.
- A till movement is also refused, showing the other, while one stands with its item, kind, receipt and day on the shop's clock. That one has to be struck out first.
- The supervisor is asked whether it's separate, and shown the other, if it looks like a movement that stands. Typed ones are compared with each other and with the till's as they are when they're logged.
- They're also asked if a till movement of the same item, kind, receipt and quantity stands on another day, under 24 hours away. A row that's pasted again under a corrected time zone can look like that.
- But a till movement at another minute neither refuses nor questions a restoring if the paste that added either of them had both, as new or already there, with those minutes and quantities. A paste from before the app kept that record counts as having only what it added.
