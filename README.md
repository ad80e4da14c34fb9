# Pledges by the Lap

A pledge book for a school walkathon, written in Stet.

- **Families** enter their sponsors' promises, each a flat sum or so much a lap with an optional cap. A chart shows what every further lap would raise. After the walk, each walker gets a collection list, on which a sponsor who backed several children has one cap divided among them. They record each payment there, and their home screen says how much they have to hand in.
- **Marshals** tally laps at the lap desk, and confirm the counts, singly or a class at a time.
- **Organizers** set the date, the goal and the school code, see every walker and sponsor, download a spreadsheet and give out roles. They can record one payment for all of a sponsor's bills on the statement, and receive or void payments on the Payments screen. They can demote or disable each other.

[NOTES.md](NOTES.md) has the rules, and the choices made where the brief is silent.

## Starting it
It needs Node 22.15 or later to build and test.

    ADMIN_EMAIL=you@example.com ADMIN_PASSWORD=a-long-password stet run --watch

Open http://127.0.0.1:8081, and sign in with those as the organizer. Families create their own accounts, and `stet run` prints the codes that it would mail them. Invite a marshal from People, since nobody can count their own walker's laps. The server also starts with no settings, and then has no organizer.

**Make a school code first,** on the organizer's home screen, and send it home on the flyer. A family needs it to add its first walker. Until there's one, anyone on the internet can add a walker, and they keep it when a code is made.

Four limits remain:
- **Two contacts mean two caps.** A sponsor who is entered once by email and once by phone can be billed their cap twice, until an organizer corrects a contact.
- **One phone number can be two contacts.** Numbers are matched by their last ten digits, which misses some ways of dialing, such as +36 30 123 4567 and 06 30 123 4567, and some extensions. The sponsors' list says "Listed twice?" if the last eight digits of one appear in the other. That misses a number that's given with two different extensions, and the warning itself changes no bill.
- **Any family with a walker can still join a sponsor's cap,** until that sponsor's counts are all confirmed. So it can lower the cap, take most of it, hold up collecting or learn what the sponsor gives. Check the sponsors' list for "Caps differ", "Listed twice?" and "Uneven split?" before the counts are confirmed.
- **A child who is entered twice is two walkers,** with no warning. A promise that's entered for both is billed for both.

The lap desk keeps taps on +1 through a bad network, and saves them when it can. That has two limits:
- **Waiting laps may not survive leaving the desk.** They're lost if its tab is closed or reloaded, or the marshal signs out. So keep it open until nothing is waiting.
- **They're added to a total that someone else has entered meanwhile,** even if that total already includes them.

**Back up before upgrading from a release that had marks.** The first start turns them into payments, and that release can't open the data afterward. Nor can one from before waiting laps, once a +1 has been saved.

To check a change, run `stet prove --thorough` and `stet test --thorough --scripts`.

## What's proved
A *promise* is what one sponsor offers one walker, and its *bill* is that walker's share of what the sponsor owes. A bill is an estimate until all of the sponsor's walkers have confirmed counts.

The money, for any saved promises and counts:
- A sponsor owes what was earned or their cap, whichever is less, and never more than a cap that they named to any walker. Each walker's share is less than a cent from its exact proportion, and is never negative or more than they earned (src/caps.stet).
- Each of a sponsor's promises is counted once, at its own walker's laps (src/ledger.stet).
- A walker's collection list and a sponsor's statement have one bill for each of their promises. It has the right share, what's paid and what's left, and says truly whether it's waiting, due, part paid or collected.
- The school's pledged total is the sum of all the bills, and its collected total is the sum of what's paid on them.
- A walker's next lap never lowers the sum of their own bills. For every count, the chart's total is what they'd be billed if that count were confirmed and nothing else changed (src/more_laps.stet). What a lap "raises" is what their sponsors would owe on top (src/forecast.stet).
- What the school has received plus what families hold equals what's paid on bills plus gifts, to the cent (src/balanced.stet). This one relies on the rules below.
- A row of the organizer's list of sponsors says "Caps differ" if a promise is cut by a cap that it doesn't name. It says "Uneven split?" just when the sponsor's walkers earn more than the cap, are in two or more accounts, and aren't all promised one rate by the lap (src/sponsors.stet). That every sponsor has a row is only tested.

Rules that no request can break (src/rules.stet). The server also checks them on every change:
- Only a marshal or an organizer changes a count, and never for a walker in their own account. A confirmed count has to be reopened first.
- The saved answer to a tap on +1 is never changed or forgotten.
- Once a walker has a count, their own family can't change their name or class.
- Only a walker's family or an organizer changes the walker or their promises. Once the count is confirmed, only an organizer does.
- Once all of a sponsor's counts are confirmed, only an organizer adds a promise from them. So nobody but a marshal or an organizer can change a due bill's amount, or put it back to waiting (src/settled.stet).
- Only a walker's family or an organizer records a payment on the walker's bills.
- Nothing is paid until all of that sponsor's walkers have confirmed counts. Their promises and those counts then can't change, unless all of their payments are voided.
- No payment takes a bill over its share, or has a gift of over $10,000. No later change leaves a bill overpaid, or paid while it waits for a count (src/settled.stet).
- A payment keeps who recorded, received and voided it, and when. Nothing else about it changes, and it's never deleted.
- An organizer's payment is received at once, and any other is with the family that recorded it. Nobody but an organizer receives a payment, and a family voids only one that it still holds.
- Only an organizer makes, replaces or turns off the school code.
- Every promise and count has a walker, a sponsor has at most one promise for each walker, and the sponsor's details belong to that walker's family.

The lookups behind those rules are proved too: what each role may do, whose a walker is, whether counts are confirmed and whether a sponsor has paid.

For particular requests:
- While there's a school code, a family with no walker can add one only by giving it, and a refusal saves nothing. Nobody else is asked for it. Whoever gives it or isn't asked is accepted, if they have fewer than 40 walkers. Editing a walker never moves them to another account (src/walkers.stet).
- A tap on +1 that reaches the server adds one lap, and is answered as counted, just when the rules allow it and the count is under 300. Once it has been counted, or refused because the count is confirmed or at 300, sending it again gets the same answer and changes nothing (src/laps.stet). That the desk keeps sending each tap is only tested.
- A count, and a new promise's terms, are saved as they were sent.
- Confirming a class confirms each of its unconfirmed walkers in the user's name, apart from the user's own, and changes no other count. Each keeps the laps that they had, or gets 0 if they had no count. It's refused unless the request lists just that class's walkers, with their current counts, and a refusal changes nothing (src/laps.stet). That it's accepted otherwise is only tested.
- A payment is refused unless the request says what's now left on each of its bills. If it does, the payment is accepted from anyone who may record it, as long as the counts are confirmed, something is left, it's at most $10,000 more than that and it has any tick that it needs (src/collecting.stet).
- A payment needs a tick, saying that the extra is meant as a gift, just when it has a gift and leaves out one of the sponsor's bills. So without one, no money becomes a gift while the sponsor has anything left to pay. That the form asks for it is only tested.
- A payment's amount and method are saved as they were sent. It's divided in proportion to what's left on each bill, with the same rounding as a cap, and just what's beyond that is a gift.
- Voiding a payment changes no other.

Who sees what (src/privacy.stet):
- A walker's family and the organizers get the walker's promises, bills and chart. Anyone else who asks is refused, and can't tell whether there is such a walker. A family's list has just its own walkers.
- Only organizers get the sponsors' list and statements, the totals by walker, the spreadsheet and the Payments screen's data.
- Just organizers can look up the school code.
- Just marshals and organizers get the lap desk, which is the same whatever has been promised or paid.

Where the proofs stop:
- **They cover the server, and not the page.** What the page sends, shows and adds up is only tested. They say nothing of a request that ends in a panic, and they trust Stet's store.
- **A "sponsor" is one email address or phone number.** Telling that two spellings are the same one is only tested, and misses some phone numbers, as above. A person who is saved as two sponsors can be billed their cap twice.
- **A "family" is one account,** so a marshal can count a child who is in their second account. Who is signed in, and giving out roles, aren't proved.
- **A "promise" is whatever a family entered,** whether or not the sponsor made it. The limits above say what that allows.
- **The last two lists cover just the requests that they name.** That no other reply gives private data away is only tested.
- **The rules about payments aren't proved of data from an earlier release.** Its payments are taken as they are. Its marks are turned into payments at the first start, which checks that no bill is overpaid or paid before its counts are confirmed. Each start also checks rules 11 and 12 of NOTES.md, which the proofs about laps and accepted requests rely on.

## What's only tested
- That two spellings of an email address or a phone number are one sponsor. The phone numbers tested are from eight countries.
- What a school code is made of, and that just case, spaces, dashes and invisible characters are ignored when it's typed.
- That the other changes to walkers, promises, counts and payments are accepted when they're allowed, and what an edit saves. src/rules.tests tries each one, as each kind of person, at each stage of a walkathon.
- That each tap on +1 is counted once, or shown as waiting or not counted, through random taps, outages and restarts, and that a desk can't confirm a walker whose laps it's still holding (src/scenes/waiting_laps.tests).
- That confirming a class is accepted when it's allowed, that the question shows the same walkers and counts as the request, and the number that the desk gives afterward (src/scenes/confirm_class.tests).
- That a walker is removed only with the details, count and promises that were on the screen, and which sponsors are suggested for a walker.
- The sponsors' list, the totals by walker, the spreadsheet and the school's other totals, which are compared with the books after random steps.
- That a sponsor who may be listed twice is flagged, and that nobody gets "Listed twice?" or "Caps differ" without cause.
- The Payments screen's list, its totals for each method and each family, what a family has to hand in, and which payments "Receive all" takes. Those are compared with a plain model after random steps (src/treasury.tests).
- The names in a reply, a payment's note, which payments a bill lists, whether it offers Void, the number of counts that a bill waits for, and a statement's other figures, such as "To collect".
- That no reply or refusal tells an outsider the school code, a family's email address, who another family's child is, a sponsor's name or contact, another family's payments, the total or the note of an organizer's payment, or an amount beyond the school's totals (src/privacy.tests). Timing isn't compared, and NOTES.md says what the totals and a shared sponsor do give away. The compiler checks that only five functions can look inside a walker, a sponsor, a payment's note or the saved code.
- That a printed statement has every bill, which is read back in Chromium, and that every row of each table can be reached (src/scenes/long_tables.tests).
- All that the page shows, and what happens with stale screens, races, lost replies and restarts.
- That data from earlier releases still opens, and which payment each of its marks becomes (test/old_data.sh).

## Finding your way
- src/ is the server. Start at state.stet for the data, access.stet for who may do what, ledger.stet for the sums, collecting.stet for recording a payment and treasury.stet for handing it in. model.stet says what the sums should come to, for the claims.
- site/src/ is the page, where taps.stet holds the desk's waiting laps, and share/ has the types that both use.
- src/scenes/ tests the page as each kind of person.

The page uses Stet's look, data tables, dialogs, tabs, menus, toasts, tooltips and combobox. The chart and the track are drawn by hand, since Stet has no part for charts.

## Putting it online
Stet's pages are experimental.

For a hosting service, run `stet release --verify --target x86_64-linux-gnu` and then `stet deploy docker`, which adds a Dockerfile and out/backup. Ship everything in out/, and give it these settings. `stet doc DEPLOY BACKUPS` has the rest.
- HOST=0.0.0.0 serves other machines, and PORT is 8080 by default. HOSTS lists the names that people call it by, separated by commas, such as notes.example.com or a router's nas.lan or nas.fritz.box. The server refuses any other, apart from an address or a local name such as localhost.
- STET_BEHIND_PROXY=https says that a proxy in front of it handles TLS. With no proxy, as on a local network, set it to `none`. Passwords and cookies then travel unencrypted.
- DATA is the folder that it saves in, which has to be on a disk that lasts. After the first start, set DATA_THERE=1, so that it won't start empty if that disk is missing. Back it up with `out/backup --from FOLDER --to NEW_FOLDER`, and never with cp.
- ADMIN_EMAIL and ADMIN_PASSWORD add an organizer. Use an address that's yours, since its mail can reset the password. If no organizer can sign in, a new address adds another.
- SMTP is the mail relay's HOST:PORT, and SMTP_LOGIN is user:password@HOST if it needs a login. MAIL_FROM is the sender's address, and SITE_URL is where a mail's links lead.
