# Counting While Open

A stock count for a shop that keeps trading. A supervisor names the official moment and lists the items. Staff count whenever they can, and log sales and deliveries as they go, or a supervisor pastes in the till's sales from "In and out". The app rolls each count backward or forward to that moment and shows the arithmetic. The supervisor accepts each result or asks for a recount, and downloads the figures at the end. A mistake is struck out, and a supervisor can restore a struck-out movement from its item's history or from the log.

[NOTES.md](NOTES.md) has the rules.

Noticing that a movement has been typed twice is a guess. Unless both have a reference, a delivery is questioned if the same quantity of that item came within 60 minutes of it, and a sale, a return or waste only in the same minute. So one delivery is still applied twice if its two notes are over 60 minutes apart, or give different quantities or different references. It's safest for everyone to give the delivery note's number.

Noticing that a sale was both typed and pasted is a guess too. A typed one is questioned if its reference is the till's receipt, or if it has none and they're at most 10 minutes apart. So a sale is still applied twice if it was typed with some other reference, or with none and a time that's over 10 minutes out. And for an item that sells often, a separate sale is questioned too, so "Strike them all out" loses any such sale that the till never had. It's safest not to type what the till will have.

Pastes are compared item by item, and by whole till movements. So undo a paste before you move one of its codes to another item, and let exports overlap rather than cutting one in the middle of a receipt.

Restoring makes the same guesses. If a movement was typed again in a way that they miss, strike out the copy before you restore the first.

## Starting it

    ADMIN_EMAIL=you@example.com ADMIN_PASSWORD=a-long-password stet run --watch

That needs Node 22.15 or later. Sign in at http://127.0.0.1:8081, open a stock count, and paste in some items. Invite staff and supervisors under People. `stet run` prints their invitations in place of mailing them. Admins give roles, and can demote or disable each other.

## What's proved, and what's only tested

`stet prove` shows these for every input:

| Rule | Where, in src/ |
|-|-|
| An item's last count is the newest that isn't struck out, and no other that stands is timed after it | ledger.stet |
| That count has a result, unless something moved in its minute or a recount has been asked for since. The result is the count, with each movement in between that isn't struck out applied once | ledger_lemmas.stet |
| If the count and the log are true, the result is the stock that was really there at the official moment | rolling.stet |
| A count with a movement in its own minute has no result, and isn't accepted | ledger_lemmas.stet |
| An accepted result is always the one that its entries give now, and is never below zero | ledger.stet |
| A count, a movement, a strike, a moved moment, a paste, an undo or a restoring sends an accepted result back exactly when, as a whole, it alters it. It stays sent back until a supervisor accepts it or asks for a recount | ledger.stet, main.stet |
| A request for a recount outlasts movements, strikes, restorings and a moved moment. Only a count that's timed in its minute or later answers it, and if every such count is struck out, it stands again | ledger.stet, ledger_lemmas.stet |
| A count, a movement or a strike that the server takes is saved as it was sent, and for that item alone | entries.stet |
| A typed movement that looks like one that isn't struck out is saved only if its sender says that it's separate. Where either has no reference, two typed ones look alike exactly when their item, kind and quantity match, and they're within 60 minutes for deliveries, or in the same minute for the rest | entries.stet, main.stet, ../share/stock.stet |
| A typed movement with no reference looks like a till movement exactly when their item and kind match, and they're at most 10 minutes apart | till.stet |
| However pastes repeat or overlap, and whatever is restored, no two till movements stand with the same item, kind, receipt and minute | ledger.stet, till_spec.stet |
| A paste leaves out exactly the movements that equal an earlier paste's, unless an undo struck that out and it hasn't been restored. It's refused if any other has the item, kind, receipt and day of one that stands | till.stet, paste_plan.stet |
| A paste is saved whole or not at all. Its preview had the number of movements that it adds, and named exactly the results that it sends back and the items that newly need a recount | pastes.stet, paste_plan_spec.stet |
| A paste is saved only with a choice for each typed movement that looks like a new one. It strikes out exactly those that were chosen | pastes.stet, paste_plan_spec.stet |
| An undo strikes out exactly the standing movements that its paste added, and changes no other entry | pastes.stet |
| Restoring makes one struck-out movement stand again as it was entered, and records who struck it out and who restored it. It changes no other entry, and no paste's record. A refusal changes nothing | restoring.stet, ledger_lemmas.stet |
| A typed movement that looks like one that stands, or a till movement that a standing typed one looks like, is restored only if the supervisor says that it's separate | restoring.stet |
| The results have one line for each item. Its status, count and figure are those of the item's entries, and it names the nearest movement within the margin, if there is one | results.stet, results_spec.stet |
| An item's arithmetic has exactly the movements in between, in the order that they're met and with the right signs, and ends at its figure. Its history has every entry, and says which are from the till | history.stet |
| The download has one row for each item, with a stock figure and a difference only if its result is accepted. That figure is the accepted one, and the difference is from the item's saved book figure | report.stet |
| No download has a stock figure or a difference before the official moment | report.stet |
| Accepting changes only the results that the supervisor sent, each to the figure on the line that they sent, and only if those lines are still true. A request for a recount needs a true line too | decisions.stet |
| While a stock count is open, an up-to-date line with a figure of zero or more can be accepted, unless it already is | decisions.stet |
| When a supervisor changes a stock count's details, its book figures outlast a new day or time only if they chose to keep them. No figure changes unless it's in that stock count, they chose to clear it, and the moment changed | stocktakes.stet |
| The book figures make no difference to any reply or refusal that staff get from the stock counts, the results, an item's history or the movement log, or when they count, log or strike out. Saving an item puts its book figure nowhere else | blind_count.stet |
| No mutation lets staff accept a result, ask for a recount, strike out another's entry, restore a movement, save or undo a paste, change the list of items, or open, change or close a stock count | state.stet |
| No mutation erases or rewrites an entry or a strike, restores a count, makes an entry under another's account, or dates one in the future | state.stet, history_rules.stet |
| No mutation changes a closed stock count, except to reopen it | state.stet |
| A stock count closes with just the accepted results that its supervisor sent, and if there are any, not before its official moment | stocktakes.stet |

The compiler also checks that only `access.book` can read a book figure.

**Where the proofs stop.** They take Stet's store and sign-in on trust, and say nothing of a call that panics. They end at what the server sends:

- The screens are only tested. That includes that Accept and Close send what the supervisor was shown, even if it changes behind a dialog, and that a "just now" entry which has been waiting asks for its time.
- The proofs about a paste begin with the till movements that were read from it. Reading the rows, finding their items and skipping the rest are only tested. So are comparing two receipts, finding a time's day on the shop's clock, the list of pastes, and that a good paste or undo isn't refused.
- It's only tested that a good restoring isn't refused, and that a till movement is refused or questioned when another paste has its receipt at another minute.
- The names beside a count or in a history, the time when an entry was made there, and a recount's note are only tested.
- Turning the download's rows into a file is only tested, and so are its columns other than the name, the code, the stock and the difference. It's also only tested that the download isn't refused once the moment has come, or while nothing is accepted.
- The proof about keeping or clearing book figures goes by the day and time on the shop's clock, and reading those is only tested. So is asking when the moment moves to the other showing of a repeated hour, and not asking when nothing needs a choice.
- The proof that staff can't see book figures covers the exports that src/blind_count.stet lists. It's only tested that staff are refused a supervisor's queries, and that a supervisor's paste, undo, restoring or decision gives no figure away. Nothing checks how long a reply takes, or what a supervisor types in a note.

**Checked on every save, and not proved:** every item has its stock count's official moment, an item that has entries stays listed, only one stock count is open, no two items share a name or a code, nobody is given a name that another account has, and only a supervisor sets someone else's name.

**Only tested:** all the rest. That includes signing in, invitations and roles, reading times on the shop's clock, saving the moment that was typed, changing the time zone, the 21-day limits, matching two references, pasting and copying items, what the movement log lists, that the server takes each valid entry, and saving one just once through a lost reply or a crash. src/routes.tests plays generated days of work on the server and on a plain model of the rules. Nothing can tell that a sale was never logged.

    stet prove --thorough
    stet test --thorough --scripts    # also runs 5,000 items and 20,000 till rows through the built server, with Python 3

## Reading the code

Start with src/rolling.stet, which is the arithmetic, and src/ledger.stet, which is one item's entries and its result. src/state.stet has what's saved and the rules for changing it, and src/access.stet says who may see what. A paste of the till's sales is read by src/till_export.stet, compared by src/till.stet, planned by src/paste_plan.stet and saved by src/pastes.stet. src/restoring.stet brings back a movement that was struck out. The screens are in site/src/, and share/ has the types that both sides use. Each .tests file is beside what it tests.

The page uses Stet's look, data table, dialogs, tabs, toasts, tooltips, combobox and icons. Two parts were left. The arithmetic is a plain table and not a data table, since sorting or paging a running total would make it wrong. Items and the till's sales are pasted and not sent with `uploads`, since cells copy straight from any spreadsheet and no file is kept.

## Putting it online
Stet's pages are experimental, and `stet doc KNOWN.pages` lists their known bugs.

For a hosting service, run `stet release --verify --target x86_64-linux-gnu` and then `stet deploy docker`, which adds a Dockerfile and out/backup. Ship everything in out/, and give it these settings. `stet doc DEPLOY BACKUPS` has the rest.
- HOST=0.0.0.0 serves other machines, and PORT is 8080 by default. HOSTS lists the names that people call it by, separated by commas, such as notes.example.com or a router's nas.lan or nas.fritz.box. The server refuses any other, apart from an address or a local name such as localhost.
- STET_BEHIND_PROXY=https says that a proxy in front of it handles TLS. With no proxy, as on a local network, set it to `none`. Passwords and cookies then travel unencrypted.
- DATA is the folder that it saves in, which has to be on a disk that lasts. After the first start, set DATA_THERE=1, so that it won't start empty if that disk is missing. Back it up with `out/backup --from FOLDER --to NEW_FOLDER`, and never with cp.
- ADMIN_EMAIL and ADMIN_PASSWORD add an admin. Use an address that's yours, since its mail can reset the password. If no admin can sign in, a new address adds another.
- SMTP is the mail relay's HOST:PORT, and SMTP_LOGIN is user:password@HOST if it needs a login. MAIL_FROM is the sender's address, and SITE_URL is where a mail's links lead.
