# Counting While Open

A stock count for a shop that keeps trading. A supervisor names the official moment and lists the items. Staff count whenever they can, and log sales and deliveries as they go. The app rolls each count backward or forward to that moment and shows the arithmetic. The supervisor accepts each result or asks for a recount, and downloads the figures at the end.

[NOTES.md](NOTES.md) has the rules, and the questions that the brief left open.

## Starting it

    ADMIN_EMAIL=you@example.com ADMIN_PASSWORD=a-long-password stet run --watch

That needs Node 22.15 or later. Sign in at http://127.0.0.1:8081, open a stock count, and paste in some items. Invite staff and supervisors under People. `stet run` prints their invitations in place of mailing them. Admins give roles, and can demote or disable each other.

## What's proved, and what's only tested

`stet prove` shows these for every input:

| Rule | Where |
|-|-|
| A result is the item's last count, with each movement in between that isn't struck out applied once | src/ledger.stet |
| If the count and the log are true, the result is the stock that was really there at the official moment | src/rolling.stet |
| The steps of the arithmetic are exactly those movements, and add up to the result | src/rolling.stet |
| A count with a movement in its own minute has no result, and isn't accepted | src/ledger.stet |
| An accepted result is always the one that its entries give now, and is never below zero | src/ledger.stet |
| Any result of zero or more that isn't yet accepted can be, as far as its ledger is concerned | src/ledger.stet |
| No mutation lets staff accept a result, change the list of items, or open, change or close a stock count | src/state.stet |
| No mutation changes a closed stock count, except to reopen it | src/state.stet |

It's also proved that `Ledger.revise` marks an accepted result as sent back exactly when it's altered. That every kind of late entry goes through it is only tested. The compiler checks that only `access.book` can read a book figure, and that function is proved to give staff none. That no reply gives one away is only tested.

These are checked on every save, and aren't proved: no entry is erased, rewritten, forged or dated in the future, only a supervisor asks for a recount or strikes out another's entry, every item has the same official moment, and only one stock count is open.

The rest is only tested. That includes everything on the screens and in the download, finding which count is the last, reading times on the shop's clock, marking close calls, noticing a repeated movement, refusing a decision from an old screen, and saving an entry just once through a lost reply or a crash. Nothing can tell that a sale was never logged.

    stet prove --thorough
    stet test --thorough --scripts    # also runs 5,000 items through the built server, with Python 3

## Reading the code

Start with src/rolling.stet, which is the arithmetic, and src/ledger.stet, which is one item's entries and its result. src/state.stet has what's saved and the rules for changing it, and src/access.stet says who may see what. The screens are in site/src/, and share/ has the types that both sides use. Each .tests file is beside what it tests.

The page uses Stet's look, data table, dialogs, tabs, toasts, tooltips, combobox and icons. Two parts were left. The arithmetic is a plain table and not a data table, since sorting or paging a running total would make it wrong. Items are pasted and not sent with `uploads`, since cells copy straight from any spreadsheet and no file is kept.

## Putting it online
Stet's pages are experimental, and `stet doc KNOWN.pages` lists their known bugs.

For a hosting service, run `stet release --verify --target x86_64-linux-gnu` and then `stet deploy docker`, which adds a Dockerfile and out/backup. Ship everything in out/, and give it these settings. `stet doc DEPLOY BACKUPS` has the rest.
- HOST=0.0.0.0 serves other machines, and PORT is 8080 by default. HOSTS lists the names that people call it by, separated by commas, such as notes.example.com or a router's nas.lan or nas.fritz.box. The server refuses any other, apart from an address or a local name such as localhost.
- STET_BEHIND_PROXY=https says that a proxy in front of it handles TLS. With no proxy, as on a local network, set it to `none`. Passwords and cookies then travel unencrypted.
- DATA is the folder that it saves in, which has to be on a disk that lasts. After the first start, set DATA_THERE=1, so that it won't start empty if that disk is missing. Back it up with `out/backup --from FOLDER --to NEW_FOLDER`, and never with cp.
- ADMIN_EMAIL and ADMIN_PASSWORD add an admin. Use an address that's yours, since its mail can reset the password. If no admin can sign in, a new address adds another.
- SMTP is the mail relay's HOST:PORT, and SMTP_LOGIN is user:password@HOST if it needs a login. MAIL_FROM is the sender's address, and SITE_URL is where a mail's links lead.
