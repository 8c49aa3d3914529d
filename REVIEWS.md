# Reviews

Bugs 1, 2, 3, 6 and 10 have since been fixed, and so have the owner's cases 8 and 10.

## 2027-01-08, at e7c2fee

**Tried,** on the built server, in scenes and in Chromium at a desktop's and a phone's width: restoring against overlapping pastes, undos and a corrected zone; odd CSV and cells; each gap that README.md names; strangers, staff and invitations; repeats, lost replies, eight callers at once, a kill and a restart, a second server on the same data, and a data file cut short; one item with 20,000 sales, and 5,000 items with 620,000. The gate wasn't run.

Unless a case says otherwise, the zone is UTC, the moment is 08:00, and milk (M1) was counted as 40 at 11:00 that day. A till row is (receipt, time, code, quantity).

### Bugs, worst first

**1. A till sale is applied twice, with no question, if it's restored and then pasted again after the zone is corrected.**
- Input: the moment is 08:00 on Jan 6, and nothing has been counted. Paste (R1, 15:00, M1, 2) for Jan 6. Changing the zone to Australia/Sydney is refused, with advice to undo the paste. Undo it, and change the zone. Count milk as 40 at 11:00 on Jan 7. Restore the sale, which now reads 02:00 on Jan 7, and milk is 42. Paste the same row again.
- Right: milk stays 42, or the supervisor is asked first, as they are if they paste first and restore second. NOTES.md: "However pastes repeat or overlap, and whatever is restored, no till movement is applied twice."
- Seen: the preview has one new movement and no question. Both sales stand, and milk is 44, Ready.

**2. A till movement that should stand can't be restored, if its receipt runs over two minutes and was in two pastes.**
- Input: paste (R1, 09:00, M1, 2). Then paste a longer export, with that row and (R1, 09:01, M1, 4). It's refused, with advice to strike out the first sale. Do so, and paste it again: one is new and one already there, and milk is 44. Restore the sale of 2.
- Right: milk is 46, with each sale applied once. The ticket lets any struck-out till movement be restored, and NOTES.md says that one at another minute "is no obstacle if the restored movement's own paste had that minute too". At the least, then, the sale of 4 can be restored beside the sale of 2, since its paste had both.
- Seen: "That would be applied twice, as another paste has a sale of 4 at 09:01", which is untrue. Strike out the sale of 4 and restore the sale of 2, and restoring the sale of 4 is refused likewise. Milk is 44 or 42, Ready.
- It also refuses to take back a strike when nothing has been entered since. Paste both rows, strike out the sale of 2, undo the paste, paste both again, and restore the sale of 2. Milk is 46. Strike out the standing sale of 4, and restoring that same entry is refused.
- It also asks needlessly. Paste (R1, 15:00, M1, 1) for yesterday, and then that row with (R1, 09:00, M1, 1) for today. Strike out today's and restore it. It's questioned, though NOTES.md says that it isn't if its own paste had the other too.

**3. After a lost reply, a later action that looks the same is reported as done, and isn't.**
- Input: the moment is 18:00. At 12:00, on the Count screen, log a sale of 1 of milk, "Just now", and lose the replies for a minute (`:lost_reply(100)`). It's saved, and milk is 39. Press Cancel. Twenty minutes later, with nothing else logged from that tab, open the form afresh and log another customer's sale of 1, "Just now".
- Right: two sales, and milk is 38, or else a question. NOTES.md: "'Just now' is the minute in which the server gets the entry."
- Seen: "Logged. Milk: 39", and the second sale isn't saved. A notice does add "That was the same as your earlier try, so it's been saved only once", but doesn't say to enter it again.
- A recount that finds the same quantity goes the same way: "Count saved. Milk: 30", while milk has no result and still needs its recount.
- So do the ticket's buttons. A sale of 2 at 09:00 is struck out, with the moment at 08:00. Restore it and lose the replies, let someone strike it out again, and restore it again. The page says "Restored. Milk: 42", but it's struck out and milk is 40. The other way round, it says "Struck out. Milk: 40", but it stands and milk is 42.

**4. In CSV, two stray quotation marks hide the sales between them.**
- Input, with today's date:

      Receipt,Day,Time,Code,Quantity,Name
      R1,2027-01-08,09:00,M1,1,"Big milk
      R2,2027-01-08,09:10,M1,2,Milk
      R3,2027-01-08,09:20,X8,1,Pizza 12"

- Right: it's refused, as the same rows are with tabs, or else milk is 43. NOTES.md: quotation marks that "run rows of cells together" refuse the paste. This is valid CSV for one long cell, though, so the owner may mean that rule for tabs alone.
- Seen: one new movement, nothing listed as skipped, and milk is 41, Ready. A ditto mark (`"`) in an ignored column of two neighboring rows loses the second row too.

**5. A paste of 20,000 rows is refused once the stock count is large.**
- Input: 5,000 items, and a paste of 20,000 rows (under 1 MB, spread at random over the items) for each of 20 days, all within 21 days of the moment.
- Right: it's saved. NOTES.md: "A paste of 20,000 rows has to work."
- Seen: the twentieth previews, but saving gets 413, "this needs more than a request's memory limit of 268435456 bytes". Nothing is lost. Pastes of 10,000 rows for half of the items each still save.

### For the owner to decide

Each of these follows NOTES.md or a gap that README.md names, and was seen. The first six give a wrong figure with no warning.

1. **Restoring part of a receipt that the till has since corrected.** Paste (R1, 09:00, M1, 2) and (R1, 09:01, M1, 4), undo that, and paste (R1, 09:01, M1, 6). Milk is 46. Restoring the sale of 2 asks nothing, and makes it 48. Should it ask?
2. **A corrected zone brings back a sale that was struck out singly.** Before anything is counted, paste two rows, strike one out, undo the paste, change the zone to Europe/Berlin and paste them again. Both are new.
3. **Restoring a sale that was typed again a minute out.** Strike out a sale of 2 at 09:00, type it at 09:01, and restore the first. Milk is 44. Should restoring guess more widely than logging does?
4. **The other guesses miss as README.md says.** One delivery of 6 that's noted at 09:00 and at 10:01 gives 28, and not 34. A sale of 2 that's typed with "1041" and pasted as "R1041" gives 44, and not 42.
5. **An export that's cut inside a receipt.** Pasting (R1, 09:00:10, M1, 1) and then (R1, 09:00:20, M1, 1) takes the second for already there. Milk is 41, and not 42.
6. **A code that's moved to another item.** Paste (R1, 09:00, M1, 2), give M1 to tea, and paste it again. The sale is applied to both items.
7. **A late close call stays accepted.** Accept milk, and then log a sale of 30 at 11:01. It's listed under "Too close", but isn't sent back.
8. **The ticket's case 5 is refused if both rows are one receipt's.** Paste (R1, 09:00, M1, 2) and (R1, 09:01, M1, 4), undo that, and restore the first. Pasting them again is refused, with advice to strike out the sale that's right.

## 2027-01-08, a second look, at 4c5a400

The code is the same as above, and that review's bugs weren't tried again. This one looked at the entry forms, the results table, the list of items, accounts and larger shops.

**Tried,** on the built server, in Chromium with real key, mouse and touch events, and in scenes: a scanner; "Earlier" across entries, a reload and a night; saving while offline, frozen or signed out; double presses, and rows that move under the pointer; odd rows of items, and the download; every time zone against the browser's; a shared device, a demotion, and two admins disabling each other; data from 731c75b, reached through a link, and going back to that version; 60,001 items; and 5,000 items with 920,000 movements. Backups and real mail weren't tried, and the gate wasn't run.

### Bugs, worst first

**6. Accept takes another item's result if a count arrives as the mouse nears the button.**
- Input: on Results, under "To decide", Item 23 is the first row. Move the mouse toward its Accept. While the mouse is on its way, staff count Item 22 as 999, against books of 10, and it becomes the first row. Click 0.15 to 0.4 seconds later.
- Right: Item 23 is accepted, or nothing is. NOTES.md: "A supervisor only ever accepts the result that they were looking at." A tap, or a mouse that was already on the button, is stopped with "That changed just as you pressed it".
- Seen, three times out of three: the item that had just arrived is accepted as 999, with no question or notice, and leaves the list. The one that was aimed at isn't accepted.

**7. Correcting the zone changes a typed time, if that time was the minute in which it was entered.**
- Input: a shop in Berlin is on UTC by mistake, with the moment at 13:39. At 14:09 in the shop, which is 13:09 UTC, log a sale of 2 of milk under "Earlier", at 13:09. Change the zone to Europe/Berlin. At 14:10, count milk as 40.
- Right: the change of zone is refused, as it is for any other typed time, or else milk is 40, since the sale came before the moment. NOTES.md: the zone can be corrected "unless that would change how a time that was typed or pasted reads".
- Seen: the zone is saved, the sale reads 14:09, and milk is 42. It's a close call only because this count came so soon.

**8. A very large stock count loses "In and out", and then can't undo a paste.** These sizes are past bug 5's, and were reached with the smaller pastes that still save.
- Input: 5,000 items, and the till's sales spread at random over them, all within 21 days of the moment. Those that an undo struck out are counted below.
- Right: what the app has taken can still be listed and undone, and the moment can be moved. No limit is given.
- Seen: at 640,000 movements, moving the moment is refused for memory. At 720,000, so is a page of the log. At 800,000, undoing a paste of 20,000 is refused, as "a change can write at most 67108864 bytes". At 920,000, the whole "In and out" screen was "Something went wrong", and that screen has the only link for pasting. Results and the download still work.

**9. A stock count with 60,001 accepted items can't be closed.**
- Input: list them in pastes of 20,000, count and accept them all, and press "Close the count".
- Right: it closes, or else the items are refused when they're listed. No other stock count can be opened until it does.
- Seen: "the request is too large", and it stays open.

**10. After a movement is questioned and dropped, the next one is refused, and told an untrue time.**
- Input: a delivery of 6 of milk was logged at 12:56. At 13:06, on "In and out", log it again, "Just now". It's questioned, so leave it. Two minutes later, use the same form for a sale of 1 of tea, "Just now".
- Right: the sale is saved. This is its first try, and NOTES.md asks for the time only if a save that failed "is sent again".
- Seen: "You first tried to save this at 1:06 PM. Enter its time, or choose “Just now”." Whoever believes that gives the sale the delivery's time.

**11. "Ask for a recount" closes by itself while the note is being typed.**
- Input: on Results, with 17 to decide, press Recount on the last row and type a note. Staff count 15 more items, which pushes that row onto the second page.
- Right: the dialog stays, since that result hasn't changed.
- Seen: it's gone, and no recount is asked for. A notice quotes the note.

**12. A scan opens the count with an error already showing.** On Count, type B1 and Enter, as a scanner does. The box should be blank and plain, but it's red, with "This is required."

### For the owner to decide

Each of these was seen, and none gives a warning.

9. **"Earlier" keeps yesterday's day overnight.** On "In and out", log a sale under "Earlier" on Mar 1, and leave the tab open. On Mar 2, press "Earlier" again, and log a sale at 07:30. The Day box still has Mar 1, so it's saved a day early. Should a day that nobody chose follow today?
10. **"It's a separate one" carries over to another item.** Tea and milk each have a delivery of 9. Log tea's again, tick the box when it's questioned, change the item to milk, and save. Milk's delivery is doubled, and was never questioned.
11. **Bug 4 is in pasting items too.** The CSV rows `Name,Area`, `Cheese,"` and `Butter,"`, with ditto marks, list cheese in the area "Butter,", and no butter. With tabs they're refused. In a list that has only names, `"Big milk`, `Oats` and `Pizza 12"` become one item.
12. **A browser with other rules for the zone shows every time an hour out.** Open a stock count at 06:00 on Jan 8 in America/Havana, and Chromium 156 says "Stock as at 5:00 AM". The server reads typed times by its own rules, and the page shows them by the browser's. Only Cuba differed here, but an old phone could differ elsewhere.
13. **Two names can look the same.** "Ann Lee" can be invited twice, with one space and with two, and the page shows them alike. So can a name with a zero-width space after it. A pasted item with a doubled space is likewise added as a second item.
