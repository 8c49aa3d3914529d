# Counting While Open

A stock count for a shop that keeps trading. A supervisor names the official moment and lists the items. Staff count whenever they can, and log sales and deliveries as they go, or a supervisor pastes in the till's sales from "In and out". The app rolls each count backward or forward to that moment and shows the arithmetic. The supervisor accepts each result or asks for a recount, and downloads the figures at the end. A mistake is struck out, and a supervisor can restore a struck-out movement from its item's history or from the log.

[NOTES.md](NOTES.md) has the rules.

The results move as people work. A press on Accept is stopped if someone else's work put that result there less than a second ago. After a second, you're taken to have seen it.

Noticing that a movement has been typed twice is a guess. Unless both have a reference, a delivery is questioned if the same quantity of that item came within 60 minutes of it, and a sale, a return or waste only in the same minute. So one delivery is still applied twice if its two notes are over 60 minutes apart, or give different quantities or different references. It's safest for everyone to give the delivery note's number.

Noticing that a sale was both typed and pasted is a guess too. A typed one is questioned if its reference is the till's receipt, or if it has none and they're at most 10 minutes apart. So a sale is still applied twice if it was typed with some other reference, or with none and a time that's over 10 minutes out. And for an item that sells often, a separate sale is questioned too, so "Strike them all out" loses any such sale that the till never had. It's safest not to type what the till will have.

Pastes are compared item by item, and by whole till movements. So undo a paste before you move one of its codes to another item, and let exports overlap rather than cutting one in the middle of a receipt. An export that goes on with a receipt has to have its earlier rows too.

Restoring makes the same guesses. If a movement was typed again in a way that they miss, strike out the copy before you restore the first. After correcting the time zone, paste the till's rows again, and don't restore the old ones.

A restored sale keeps its old minute, so its row can read differently under the corrected zone. A paste is refused if it would add a movement with the item, kind, receipt and quantity of a restored one that stands under 24 hours away, unless it has that one too. If they really are two sales, strike out the restored one, paste, and then restore it and say that it's separate. Or paste an export that has both. If the two zones are 24 hours or more apart, it isn't noticed, and the sale is applied twice.

If a save goes unanswered, pressing again in the same form saves it only once. If you change it first, as by giving it a time, you're stopped once and told of the earlier try. A form that's opened afresh is a new entry, so look in the history before you enter it again. The form on "In and out" stays the same one until it has saved something, or you leave the screen.

## Starting it

    ADMIN_EMAIL=you@example.com ADMIN_PASSWORD=a-long-password stet run --watch

That needs Node 22.15 or later. Sign in at http://127.0.0.1:8081, open a stock count, and paste in some items. Invite staff and supervisors under People. `stet run` prints their invitations in place of mailing them. Admins give roles, and can demote or disable each other.

## What's proved, and what's only tested

`stet prove` shows the rules in these tables for every input. An entry *stands* if it isn't struck out. A *till movement* is a sale or a return that was pasted from the till, and any other movement is *typed*.

| Counts and results | Where, in src/ |
|-|-|
| An item's last count is the newest that stands, and no other that stands is timed after it | ledger.stet |
| That count has a result, unless something moved in its minute or a recount has been asked for since. The result is the count, with each standing movement between it and the official moment applied once | ledger_lemmas.stet |
| If the count and the log are true, the result is the stock that was really there at the official moment | rolling.stet |
| A count with a movement in its own minute has no result, and isn't accepted | ledger_lemmas.stet |
| A count, a movement or a strike that the server takes is saved as it was entered, and for that item alone | entries.stet |
| The results have one line for each item. Its status, count and figure are those of the item's entries, and it names the nearest movement within the margin, if there is one | results.stet, results_spec.stet |
| An item's arithmetic has exactly the movements in between, in order and with the right signs, and ends at its figure. Its history has every entry, and says which are from the till | history.stet |

| Accepting, closing and downloading | Where, in src/ |
|-|-|
| An accepted result is always the one that its entries give now, and is never below zero | ledger.stet |
| A count, a movement, a strike, a moved moment, a paste, an undo or a restoring sends an accepted result back exactly when, as a whole, it alters it. It stays sent back until a supervisor accepts it or asks for a recount | ledger.stet, main.stet |
| A supervisor's decision touches only the results that they chose, and is refused if one has changed since they saw it. The figure that's accepted is the one that they saw | decisions.stet |
| While a stock count is open, accepting one result works if the supervisor's view is up to date, and its figure is zero or more and isn't accepted already | decisions.stet |
| Only a count that's timed in its minute or later answers a request for a recount. If every such count is struck out, the request is open again | ledger.stet, ledger_lemmas.stet |
| A stock count closes only if the accepted items are just those that the supervisor saw as accepted. If there are any, it doesn't close before its official moment | stocktakes.stet |
| The download has one row for each item, with a stock figure and a difference only if its result is accepted. That figure is the accepted one, and the difference is from the item's book figure | report.stet |
| No download has a stock figure or a difference before the official moment | report.stet |

| Repeats, pastes and restoring | Where, in src/ |
|-|-|
| A typed movement that looks like one that stands is saved only if whoever logs it says that it's separate | entries.stet, main.stet |
| Where either has no reference, two typed movements look alike exactly when their item, kind and quantity match, and they're within 60 minutes for deliveries, or in the same minute for the rest | ../share/stock.stet |
| A typed movement with no reference looks like a till movement exactly when their item and kind match, and they're at most 10 minutes apart | till.stet |
| No two till movements ever stand with the same item, kind, receipt and minute | ledger.stet, till_spec.stet |
| A paste leaves out exactly the movements that are already there. Those are the ones that equal an earlier paste's, unless an undo struck that out and it hasn't been restored | till.stet, paste_plan.stet |
| Comparing a paste with earlier ones refuses it exactly when it would add a movement with the item, kind, receipt and day of a till movement that stands, or with the item, kind, receipt and quantity of a restored one that stands under 24 hours away. One that the paste has too is no obstacle | till.stet |
| A paste is saved whole or not at all. Its preview had the number of movements that it adds, and named exactly the results that it sends back and the items that newly need a recount | pastes.stet, paste_plan_spec.stet |
| A paste is saved only with a choice for each typed movement that looks like a new one. It strikes out exactly those that were chosen | pastes.stet, paste_plan_spec.stet |
| An undo strikes out exactly the standing movements that its paste added, and changes no other entry | pastes.stet |
| Restoring makes one struck-out movement stand again as it was entered, and records who struck it out and who restored it. It changes no other entry, and an undone paste stays undone. A refusal changes nothing | restoring.stet, ledger_lemmas.stet |
| A movement that looks like one that stands is restored only if the supervisor says that it's separate. That's proved where at least one of the two was typed | restoring.stet |

| Who may see and change what | Where, in src/ |
|-|-|
| The book figures make no difference to what the server tells staff, when they look at the stock counts, the results, a history or the log, or when they count, log or strike out. Saving an item puts its book figure nowhere else | blind_count.stet |
| Book figures outlast a new day or time for the official moment only if the supervisor chose to keep them. Changing a stock count's details clears none but its own, and those only if the moment changed and they chose that | stocktakes.stet |
| Staff can't accept a result, ask for a recount, strike out another's entry, restore a movement, save or undo a paste, change the list of items, or open, change or close a stock count | state.stet |
| Nobody can erase or rewrite an entry or a strike, restore a count, make an entry under another's account, or date one in the future | state.stet, history_rules.stet |
| Nobody can change a closed stock count, except to reopen it | state.stet |

The compiler also checks that only `access.book` can read a book figure.

**Where the proofs stop.** They take Stet's store and sign-in on trust, and say nothing of a call that panics. [REVIEWS.md](REVIEWS.md) has the bugs that have been found in these gaps.

- **The screens are only tested.** The proofs are about what the server is sent and what it answers. So they don't show that Accept and Close send what the supervisor saw, that "It's a separate one" is sent only for the movement that was questioned, that a "just now" entry which has been waiting asks for its time, and that what a screen calls saved was saved.
- **It isn't proved that one real sale is entered only once.** Each entry is applied once, but the same sale can stand twice if it has two different times, references or items, as when a row is pasted again under a corrected time zone. src/true_till.tests tries that on generated sales.
- **It isn't proved that good work is never refused.** That's only tested for a count, a movement, a paste, an undo, a restoring, accepting several results at once, closing and the download.
- **Reading a paste is only tested.** Its proofs begin with the till movements that were read, so they wouldn't notice a row that was missed, misread or given to the wrong item.
- **The shop's clock is only tested.** That's reading a typed or pasted time, finding which day it's on, changing the zone, and asking about book figures when the moment moves within a repeated hour.
- **Comparing references and receipts is only tested.** So is refusing or questioning a restoring because another paste has that receipt at another minute, and finding which movements a paste had together.
- **Some of what's shown is only tested.** That's people's names, when an entry was made, a recount's note, the movement log and the list of pastes. In the download, it's writing the file, and every column but the name, the code, the stock and the difference.
- **Keeping book figures from staff is proved only for the requests above.** It's only tested that staff are refused a supervisor's screens, and that what a supervisor does gives no figure away. Nothing checks how long a reply takes, or what a supervisor types in a note.

**Checked on every save, and not proved:** every item has its stock count's official moment, an item that has entries stays listed, only one stock count is open, no two items share a name or a code, nobody is given a name that another account has, and only a supervisor sets someone else's name.

**Only tested:** all the rest. That includes signing in, invitations and roles, saving the moment that was typed, the 21-day limits, pasting and copying items, and saving an entry just once through a lost reply or a crash. src/routes.tests plays generated days of work on the server and on a plain model of the rules. Nothing can tell that a sale was never logged.

    stet prove --thorough
    stet test --thorough --scripts    # also runs 5,000 items and 20,000 till rows through the built server, with Python 3

## Reading the code

Start with src/rolling.stet, which is the arithmetic, and src/ledger.stet, which is one item's entries and its result. src/state.stet has what's saved and the rules for changing it, and src/access.stet says who may see what. A paste of the till's sales is read by src/till_export.stet, compared by src/till.stet, planned by src/paste_plan.stet and saved by src/pastes.stet. src/restoring.stet brings back a movement that was struck out. The screens are in site/src/, where steadiness.stet stops an Accept that has only just moved, and share/ has the types that both sides use. Each .tests file is beside what it tests.

The page uses Stet's look, data table, dialogs, tabs, toasts, tooltips, combobox and icons. Two parts were left. The arithmetic is a plain table and not a data table, since sorting or paging a running total would make it wrong. Items and the till's sales are pasted and not sent with `uploads`, since cells copy straight from any spreadsheet and no file is kept.

## Putting it online
Stet's pages are experimental, and `stet doc KNOWN.pages` lists their known bugs.

For a hosting service, run `stet release --verify --target x86_64-linux-gnu` and then `stet deploy docker`, which adds a Dockerfile and out/backup. Ship everything in out/, and give it these settings. `stet doc DEPLOY BACKUPS` has the rest.
- HOST=0.0.0.0 serves other machines, and PORT is 8080 by default. HOSTS lists the names that people call it by, separated by commas, such as notes.example.com or a router's nas.lan or nas.fritz.box. The server refuses any other, apart from an address or a local name such as localhost.
- STET_BEHIND_PROXY=https says that a proxy in front of it handles TLS. With no proxy, as on a local network, set it to `none`. Passwords and cookies then travel unencrypted.
- DATA is the folder that it saves in, which has to be on a disk that lasts. After the first start, set DATA_THERE=1, so that it won't start empty if that disk is missing. Back it up with `out/backup --from FOLDER --to NEW_FOLDER`, and never with cp.
- ADMIN_EMAIL and ADMIN_PASSWORD add an admin. Use an address that's yours, since its mail can reset the password. If no admin can sign in, a new address adds another.
- SMTP is the mail relay's HOST:PORT, and SMTP_LOGIN is user:password@HOST if it needs a login. MAIL_FROM is the sender's address, and SITE_URL is where a mail's links lead.
