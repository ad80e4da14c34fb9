# Pledges by the Lap

A pledge book for a school walkathon, written in Stet.

- **Families** enter their sponsors' promises, each a flat sum or so much a lap with an optional cap. A chart shows what every further lap would raise. After the walk, each walker gets a collection list, on which a sponsor who backed several children has one cap divided among them.
- **Marshals** tally laps at the lap desk, and confirm the counts.
- **Organizers** set the date and the goal, see every walker and sponsor, download a spreadsheet and give out roles. They can demote or disable each other.

[NOTES.md](NOTES.md) has the rules, and the choices made where the brief is silent.

## Starting it
It needs Node 22.15 or later to build and test.

    ADMIN_EMAIL=you@example.com ADMIN_PASSWORD=a-long-password stet run --watch

Open http://127.0.0.1:8081, and sign in with those as the organizer. Families create their own accounts, and `stet run` prints the codes that it would mail them. Invite a marshal from People, since nobody can count their own walker's laps. The server also starts with no settings, and then has no organizer.

To check a change, run `stet prove --thorough` and `stet test --thorough --scripts`.

## What's proved
For any list of one sponsor's promises and laps (src/caps.stet):
- The sponsor owes what was earned or their cap, whichever is less, and never more than a cap that they named to any walker.
- Each walker's share is less than a cent from its exact proportion, and is never negative or more than they earned.
- In the chart's formula, earning more never lowers a walker's share.

For every mutation (src/rules.stet), and checked again on every change:
- Only a marshal or an organizer changes a count, and never for a walker in their own account. A confirmed count has to be reopened first.
- Nothing is marked collected until all of that sponsor's walkers have confirmed counts. While any of their money is marked collected, their promises and those counts can't change.
- A promise has at most one collection, which is for the share that the ledger gives it.
- Only a walker's family or an organizer changes the walker, their promises or their collections. Once the count is confirmed, only an organizer changes the first two.

The proofs are about calls that finish, and trust Stet's store. They don't show that a fair request is accepted.

## What's only tested
- That two spellings of an email address or a phone number are taken for one sponsor.
- That the ledger hands the right promises and laps to the proved division, and that the chart agrees with that division.
- The lookups that the rules share with the mutations: a rank's role, a walker's family, and whether a sponsor has paid.
- Who sees what. The compiler checks that only three functions can look inside a walker or a sponsor. What each query then sends is tested.
- That every promise and count has a walker, and that a sponsor has one promise for each. Both are also checked on every change.
- All that the page shows, and what happens with stale screens, races, lost replies and restarts.

## Finding your way
- src/ is the server. Start at state.stet for the data, access.stet for who may do what, and ledger.stet for the sums.
- site/src/ is the page, and share/ has the types that both use.
- src/scenes/ tests the page as each kind of person.

The page uses Stet's look, data tables, dialogs, tabs, menus, toasts, tooltips and combobox. The chart and the track are drawn by hand, since Stet has no part for charts.

## Putting it online
Stet's pages are experimental.

For a hosting service, run `stet release --verify --target x86_64-linux-gnu` and then `stet deploy docker`, which adds a Dockerfile and out/backup. Ship everything in out/, and give it these settings. `stet doc DEPLOY BACKUPS` has the rest.
- HOST=0.0.0.0 serves other machines, and PORT is 8080 by default. HOSTS lists the names that people call it by, separated by commas, such as notes.example.com or a router's nas.lan or nas.fritz.box. The server refuses any other, apart from an address or a local name such as localhost.
- STET_BEHIND_PROXY=https says that a proxy in front of it handles TLS. With no proxy, as on a local network, set it to `none`. Passwords and cookies then travel unencrypted.
- DATA is the folder that it saves in, which has to be on a disk that lasts. After the first start, set DATA_THERE=1, so that it won't start empty if that disk is missing. Back it up with `out/backup --from FOLDER --to NEW_FOLDER`, and never with cp.
- ADMIN_EMAIL and ADMIN_PASSWORD add an organizer. Use an address that's yours, since its mail can reset the password. If no organizer can sign in, a new address adds another.
- SMTP is the mail relay's HOST:PORT, and SMTP_LOGIN is user:password@HOST if it needs a login. MAIL_FROM is the sender's address, and SITE_URL is where a mail's links lead.
