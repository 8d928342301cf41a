# The Grafting Bench

A web app for a nursery that grafts fruit trees to order.

- **Gardeners** pick a soil, a height and a variety. They see a drawing of the tree that can be made, with its root and any bridge, and order it. Then they follow it until it's ready, and can write to the nursery about it.
- **Growers** list their wood, tick the pairs that join, and work from a bench list that they can print and mark off. If wood is lost or a graft fails, the order gets other wood, or waits on hold for some.

[NOTES.md](NOTES.md) has the rules, and the questions that the brief left open.

## Starting it
It needs Stet, and Node 22.15 or later.

    ADMIN_EMAIL=you@example.com ADMIN_PASSWORD=a-long-password stet run --watch

Open http://127.0.0.1:8081 and sign in with those. Under Stock, add your wood or load the sample nursery. Anyone can join as a gardener, with a code that's mailed to them, and `stet run` prints that mail. Admins make growers on the People screen, and can demote or disable each other.

To check a change, run `stet prove --thorough` and then `stet test --thorough --scripts`. After changing a saved type, run `stet accept`.

## What's proved, and what's only tested
**Proved of the planner** (src/planner.stet), for any stock:
- Its tree has only approved joints and free pieces, on a root that gives the height and tolerates the soil. A bridge is a different variety from the one on top.
- It uses a bridge only if no direct graft can be made from the free wood.
- It finds a tree whenever one can be made.
- The copy of the stock that it works from agrees with what's saved.

**Proved for every mutation** (src/rules.stet), and also checked on every save:
- The waiting orders never reserve more of a wood than there is, and each has all of its pieces.
- Every joint of a waiting order is approved, and its root suits its garden.
- Only a grower changes the stock or the pairs.
- An order is placed in its own gardener's name. It's never removed, and who it's for and what they asked for never change.

**Proved of access** (src/access.stet): an order's diary can only be opened by one function, which opens it for its owner and for growers, and nobody else. That each query passes it the real caller is only tested.

The proofs take the store's word for its tables and indexes, and say nothing of a call that panics.

**Checked on every save, but not proved:** a saved order isn't given a bridge while a direct root is free, a gardener cancels only their own order and only before it's grafted, grafting lowers the count of each piece, and a diary only grows.

**Only tested:** everything on the page, turning a plan into the names that are shown, the emails, that no query shows a gardener another's order, who bears a shortage and who gets new wood first, the switch from a bridge to a direct graft, and that fair requests are accepted. The tests include gardeners racing for the last root, stale screens, lost replies, crashes, and random seasons that are compared with the test's own books.

## The code
- src/ is the server. Start with planner.stet, rules.stet and reserving.stet. graftable.stet has definitions for the proofs.
- site/src/ is the page, with a file for each screen, and share/ has what both sides use.
- The page uses Stet's look, data tables, dialogs, tabs, menus, toasts and icons. It doesn't use the combobox or MultiSelect, since a root has only five soils to tick, and gardeners choose a variety from cards that show which can be made.

## Putting it online
Stet's pages are experimental, and `stet doc KNOWN.pages` lists their known bugs.

For a hosting service, run `stet release --verify --target x86_64-linux-gnu` and then `stet deploy docker`, which adds a Dockerfile and out/backup. Ship everything in out/, and give it these settings. `stet doc DEPLOY BACKUPS` has the rest.
- HOST=0.0.0.0 serves other machines, and PORT is 8080 by default. HOSTS lists the names that people call it by, separated by commas, such as notes.example.com or a router's nas.lan or nas.fritz.box. The server refuses any other, apart from an address or a local name such as localhost.
- STET_BEHIND_PROXY=https says that a proxy in front of it handles TLS. With no proxy, as on a local network, set it to `none`. Passwords and cookies then travel unencrypted.
- DATA is the folder that it saves in, which has to be on a disk that lasts. After the first start, set DATA_THERE=1, so that it won't start empty if that disk is missing. Back it up with `out/backup --from FOLDER --to NEW_FOLDER`, and never with cp.
- ADMIN_EMAIL and ADMIN_PASSWORD add an admin. Use an address that's yours, since its mail can reset the password. If no admin can sign in, a new address adds another.
- SMTP is the mail relay's HOST:PORT, and SMTP_LOGIN is user:password@HOST if it needs a login. MAIL_FROM is the sender's address, and SITE_URL is where a mail's links lead.
