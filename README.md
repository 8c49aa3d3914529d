# Counting While Open

This is a web app for counting a shop's stock without shutting the shop. A supervisor names one *official moment* and lists the items. Staff count each item whenever they can, and log its *movements*, which are sales, deliveries, returns and waste. The app rolls each count backward or forward to the official moment, and shows the arithmetic. The supervisor accepts each result or asks for a recount, and downloads the figures at the end.

## Your first stock count

You need Stet, and Node 22.15 or later. Start the server from this folder:

    ADMIN_EMAIL=you@example.com ADMIN_PASSWORD=a-long-password stet run --watch

Open http://127.0.0.1:8081, and sign in with that address and password. This example takes place **yesterday**, so that all its times have passed whenever you try it. Each Day box starts at today, so change it.

1. Press "Open a stock count". Give it any name, set its day to yesterday and its time to 8:00 AM, and press "Open the count".
2. Press "Paste from a spreadsheet", paste these two lines, and press "Import". They say that the books expect 42 of milk at 8:00 AM.

       Name,Code,Books
       Milk,M1,42

3. Go to "Count", and press "Count" beside Milk. Enter 47, press "Earlier", give 11:00 AM yesterday, and press "Save the count".
4. Go to "In and out". Choose Milk and "Sale", enter 5, press "Earlier", give 9:00 AM yesterday, and press "Log it". Then log a "Delivery" of 12 of Milk at 10:00 AM yesterday.
5. Go to "Results", and press "Milk" to see its arithmetic. The count came after the official moment, so the delivery is taken off and the sale is put back: 47 − 12 + 5 = 40.

   | Time | Step | Change | Stock |
   |-|-|-:|-:|
   | 11:00 AM | Counted by Admin | | 47 |
   | 10:00 AM | Delivery of 12, reversed | −12 | 35 |
   | 9:00 AM | Sale of 5, reversed | +5 | 40 |
   | 8:00 AM | At the official moment | | 40 |

6. Press "Accept". Go back to "Results", and press "Download". In stock-count-1.csv, milk has 40 under "Accepted stock", 42 under "Books" and -2 under "Difference".

For a real count, invite your staff and other supervisors under "People". `stet run` prints their invitations in place of mailing them. A supervisor can also paste the till's sales from "In and out", so that nobody has to type them, and can undo a paste. A mistaken entry is struck out, and a supervisor can restore a movement that was struck out. [NOTES.md](NOTES.md) has the rest of the rules.

## Limits

An entry *stands* if it isn't struck out. A *till movement* is a sale or a return that was pasted from the till, and any other movement is *typed*.

**The app can only guess that a movement was entered twice,** and it can't tell that one was never logged.
- A delivery that's typed twice is applied twice if its two notes give different references. If either has no reference, that happens if they give different quantities or are over 60 minutes apart. For a sale, a return or waste, one minute apart is enough. It's safest for everyone to give the number on the delivery note or the receipt.
- A sale that's both typed and pasted is applied twice if it was typed with a reference that isn't the till's receipt, or with none and a time that's over 10 minutes out. For an item that sells often, a separate sale is questioned too, so "Strike them all out" loses any such sale that the till never had. It's safest not to type what the till will have.
- Restoring makes the same guesses. If a movement was typed again in a way that they miss, strike out the copy before you restore the first.
- Pastes are compared item by item, and by whole till movements. So undo a paste before you move one of its codes to another item, and let exports overlap rather than cutting one in the middle of a receipt. An export that goes on with a receipt has to have its earlier rows too.

**Stray quotation marks can hide pasted rows, with no warning.** In CSV, one that opens a cell and one that ends a later cell make a single cell of all that's between them, and so do ditto marks in neighboring rows. The till's sales or the items in those rows are lost. The same happens in a list of items that has only names. Rows of several cells that are copied from a spreadsheet are refused instead.

**Correcting the time zone can leave a wrong figure.**
- A time that was typed in the very minute that it names is taken for "just now". It doesn't stop the change of zone, and afterwards reads as another time.
- Rows that are pasted again under the new zone are all new, so a sale that you had struck out singly comes back.
- A restored sale keeps its old minute, so paste the till's rows again and don't restore the old ones. If you do both, you're refused or questioned, unless the zones are 24 hours or more apart. Then the sale is applied twice. If a paste is refused over what really is another sale, strike out the restored one, paste, and then restore it and say that it's separate. Or paste an export that has both.

**A very large stock count runs out of room.** The numbers of movements here were measured over 5,000 items, and include those that are struck out.
- A paste of 20,000 rows can be refused at about 400,000 movements. Nothing is lost, and smaller pastes still save.
- Moving the official moment was refused at 640,000 movements, the log at 720,000, and undoing a paste at 800,000. At 920,000 the whole "In and out" screen failed, with its link for pasting. The results and the download still worked.
- A stock count with 60,001 accepted items couldn't be closed, and no other can be opened until it is.

**The screens have some rough edges.**
- The results move as people work. Accept is stopped if someone else's work put that result there less than a second ago. After a second, you're taken to have seen it.
- If a save goes unanswered, pressing again in the same form saves it only once. If you change it first, as by giving it a time, you're stopped once and told of the earlier try. A form that's opened afresh is a new entry, so look in the history before you enter it again. The form on "In and out" stays the same one until it has saved something, or you leave the screen.
- If "In and out" is left open overnight on "Earlier", its Day box keeps the day that it had, so an entry can be saved a day early.
- A browser whose rules for the shop's time zone differ from the server's, as an old phone's may, can show every time an hour out.
- Two people or two items can have names that look the same, if they differ by a doubled space or an invisible character.
- "Ask for a recount" closes by itself, without asking, if other people's counts push its row off the table's page.
- A scan opens the count with "This is required." already showing. You can still type the count.

## What's proved, and what's only tested

These two commands check the program. The second also runs 5,000 items and 20,000 till rows through the built server, which needs Python 3.

    stet prove --thorough
    stet test --thorough --scripts

### Proved
The first command shows that these rules hold on the server for every input. Each names the files in src/ that have its claims.

**Counts and results**
- An item's last count is the newest that stands, and no other that stands is timed after it (ledger.stet).
- That count has a result, unless something moved in its minute or a recount has been asked for since. The result is the count, with each standing movement between it and the official moment applied once (ledger_lemmas.stet).
- If the count and the log are true, the result is the stock that was really there at the official moment (rolling.stet).
- A count with a movement in its own minute has no result, and isn't accepted (ledger_lemmas.stet).
- A count, a movement or a strike that the server takes is saved as it was entered, and for that item alone (entries.stet).
- The results have one line for each item. Its status, count and figure are those of the item's entries, and it names the nearest movement within the close-call margin, if there is one (results.stet).
- An item's arithmetic has exactly the movements in between, in order and with the right signs, and ends at its figure. Its history has every entry, and says which are from the till (history.stet).

**Accepting, closing and downloading**
- An accepted result is always the one that its entries give now, and is never below zero (ledger.stet).
- A count, a movement, a strike, a moved moment, a paste, an undo or a restoring sends an accepted result back exactly when, as a whole, it alters it. It stays sent back until a supervisor accepts it or asks for a recount (ledger.stet, main.stet).
- A supervisor's decision touches only the results that they chose, and is refused if one has changed since they saw it. The figure that's accepted is the one that they saw (decisions.stet).
- While a stock count is open, accepting one result works if the supervisor's view is up to date, and its figure is zero or more and isn't accepted already (decisions.stet).
- Only a count that's timed in its minute or later answers a request for a recount. If every such count is struck out, the request is open again (ledger.stet, ledger_lemmas.stet).
- A stock count closes only if the accepted items are just those that the supervisor saw as accepted. If there are any, it doesn't close before its official moment (stocktakes.stet).
- The download has one row for each item, with a stock figure and a difference only if its result is accepted, and never before the official moment. That figure is the accepted one, and the difference is from the item's book figure (report.stet).

**Repeats, pastes and restoring**
- A typed movement that looks like one that stands is saved only if whoever logs it says that it's separate (entries.stet, main.stet).
- Where either has no reference, two typed movements look alike exactly when their item, kind and quantity match, and they're within 60 minutes for deliveries, or in the same minute for the rest (../share/stock.stet).
- A typed movement with no reference looks like a till movement exactly when their item and kind match, and they're at most 10 minutes apart (lookalikes.stet).
- No two till movements ever stand with the same item, kind, receipt and minute (ledger.stet, till_spec.stet).
- A paste leaves out exactly the movements that are already there. Those are the ones that equal an earlier paste's in item, kind, receipt, minute and quantity, unless an undo struck that out and it hasn't been restored (paste_comparison.stet, paste_plan.stet).
- Comparing a paste with earlier ones refuses it exactly when it would add a movement with the item, kind, receipt and day of a till movement that stands, or with the item, kind, receipt and quantity of a restored one that stands under 24 hours away. One that the paste has too is no obstacle (paste_comparison.stet).
- A paste is saved whole or not at all. Its preview had the number of movements that it adds, and named exactly the results that it sends back and the items that newly need a recount (pastes.stet, paste_plan_spec.stet).
- A paste is saved only with a choice for each typed movement that looks like a new one. It strikes out exactly those that were chosen (pastes.stet, paste_plan_spec.stet).
- An undo strikes out exactly the standing movements that its paste added, and changes no other entry (pastes.stet).
- Restoring makes one struck-out movement stand again as it was entered, and records who struck it out and who restored it. It changes no other entry, and an undone paste stays undone. A refusal changes nothing (restoring.stet, ledger_lemmas.stet).
- If a movement looks like one that stands, and at least one of the two was typed, it's restored only if the supervisor says that it's separate (restoring.stet).

**Who may see and change what**
- The book figures make no difference to what the server tells staff, when they look at the stock counts, the results, a history or the log, or when they count, log or strike out. Saving an item puts its book figure nowhere else (blind_count.stet). The compiler also checks that only `access.book` can read one.
- Book figures outlast a new day or time for the official moment only if the supervisor chose to keep them. Changing a stock count's details clears none but its own, and those only if the moment changed and they chose that (stocktakes.stet).
- Staff can't accept a result, ask for a recount, strike out another's entry, restore a movement, save or undo a paste, change the list of items, or open, change or close a stock count (state.stet).
- Nobody can erase or rewrite an entry or a strike, restore a count, make an entry under another's account, or date one in the future (state.stet, history_rules.stet).
- Nobody can change a closed stock count, except to reopen it (state.stet).

The proofs take Stet's store and sign-in on trust, and say nothing of a call that panics or runs out of room.

### Checked on every save
The server refuses a change unless every item has its stock count's official moment, every item that has entries stays listed, only one stock count is open, and no two items share a name or a code. It also checks that nobody is given a name that another account has, and that only a supervisor sets someone else's name. These rules aren't proved.

### Only tested
Everything else is only tested. src/routes.tests plays generated days of work on the server and on a plain model of the rules, and src/first_count.tests follows the example above.

- **The screens are only tested.** The proofs are about what the server is sent and what it answers. So they don't show that Accept and Close send what the supervisor saw, that "It's a separate one" is sent only for the movement that was questioned, that a "just now" entry which has been waiting asks for its time, and that what a screen calls saved was saved.
- **It isn't proved that one real sale is entered only once.** Each entry is applied once, but the same sale can stand twice if it has two different times, references or items, as when a row is pasted again under a corrected time zone. src/true_till.tests tries that on generated sales.
- **It isn't proved that good work is never refused.** That's only tested for a count, a movement, a paste, an undo, a restoring, accepting several results at once, closing and the download.
- **Reading a paste is only tested.** Its proofs begin with the till movements that were read, so they wouldn't notice a row that was missed, misread or given to the wrong item.
- **The shop's clock is only tested.** That's reading a typed or pasted time, finding which day it's on, changing the zone, and asking about book figures when the moment moves within a repeated hour.
- **Comparing references and receipts is only tested.** So is refusing or questioning a restoring because another paste has that receipt at another minute, and finding which movements a paste had together.
- **Some of what's shown is only tested.** That's people's names, when an entry was made, a recount's note, the movement log and the list of pastes. In the download, it's writing the file, and every column but the name, the code, the stock and the difference.
- **Keeping book figures from staff is proved only for the requests above.** It's only tested that staff are refused a supervisor's screens, and that what a supervisor does gives no figure away. Nothing checks how long a reply takes, or what a supervisor types in a note.
- **Accounts and the remaining rules are only tested.** That includes signing in, invitations and roles, saving the moment that was typed, the 21-day limits, pasting and copying items, and saving an entry just once through a lost reply or a crash.

## Reading the code

The server is in src/, the screens are in site/src/, and share/ has the types that both use.

- Start with src/rolling.stet, which is the arithmetic, and src/ledger.stet, which is one item's entries and its result. src/state.stet has what's saved and the rules for changing it, and src/access.stet says who may see what.
- A paste of the till's sales is read by src/till_export.stet, added up by src/till.stet, planned by src/paste_plan.stet and saved by src/pastes.stet.
- Three files ask whether a movement has been entered already. src/lookalikes.stet asks it where one of the two was typed, src/paste_comparison.stet asks it of two pastes, and `obstacle_to` in src/restoring.stet asks it of a movement that's being restored.
- src/shop_clock.stet reads and writes times, and src/time_limits.stet says which are allowed.
- On the page, action_ids.stet tells another try from a new action, entry_time.stet times an entry, lookalike_question.stet asks whether a movement is separate, and steadiness.stet stops an Accept that has only just moved.
- Each .tests file in src/ is named for the module or the subject that it tests. The scenes' helpers are in shop.tests, on_screen.tests and till_shop.tests.

The page uses Stet's look, data table, dialogs, tabs, toasts, tooltips, combobox and icons. Two parts were left. The arithmetic is a plain table and not a data table, since sorting or paging a running total would make it wrong. Items and the till's sales are pasted and not sent with `uploads`, since cells copy straight from any spreadsheet and no file is kept.

## Putting it online
Stet's pages are experimental, and `stet doc KNOWN.pages` lists their known bugs.

For a hosting service, run `stet release --verify --target x86_64-linux-gnu` and then `stet deploy docker`, which adds a Dockerfile and out/backup. Ship everything in out/, and give it these settings. `stet doc DEPLOY BACKUPS` has the rest.
- HOST=0.0.0.0 serves other machines, and PORT is 8080 by default. HOSTS lists the names that people call it by, separated by commas, such as notes.example.com or a router's nas.lan or nas.fritz.box. The server refuses any other, apart from an address or a local name such as localhost.
- STET_BEHIND_PROXY=https says that a proxy in front of it handles TLS. With no proxy, as on a local network, set it to `none`. Passwords and cookies then travel unencrypted.
- DATA is the folder that it saves in, which has to be on a disk that lasts. After the first start, set DATA_THERE=1, so that it won't start empty if that disk is missing. Back it up with `out/backup --from FOLDER --to NEW_FOLDER`, and never with cp.
- ADMIN_EMAIL and ADMIN_PASSWORD add an admin. Use an address that's yours, since its mail can reset the password. If no admin can sign in, a new address adds another.
- SMTP is the mail relay's HOST:PORT, and SMTP_LOGIN is user:password@HOST if it needs a login. MAIL_FROM is the sender's address, and SITE_URL is where a mail's links lead.
