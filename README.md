# Pledges by the Lap

This is a pledge book for a school walkathon. It turns sponsors' promises into amounts owed, and follows the money until the school has it. It's a web app with its own server, written in Stet.

- **Families** enter their sponsors' promises. Each is a flat sum, or so much a lap with an optional cap, and a chart shows what every further lap would raise. After the walk, each walker gets a collection list, where the family records payments.
- **Marshals** tally laps at the lap desk, and confirm the counts, singly or a class at a time.
- **Organizers** set the date, the goal and the school code, and give out roles. They see every walker, sponsor and payment, receive the money and can download a spreadsheet.

A sponsor who backs several children has one cap, which is divided in proportion to what each child earned. Each child's share is a *bill*. It's an estimate until all of that sponsor's walkers have confirmed counts, and can then be paid. [NOTES.md](NOTES.md) has the rest of the rules.

## An example
You need Stet, and Node 22.15 or later. Start the server from this folder, where it keeps its data in data/.

    ADMIN_EMAIL=you@example.com ADMIN_PASSWORD=a-long-password stet run --watch

1. **Sign in as the organizer.** Open http://127.0.0.1:8081, and use that address and password.
2. **Join as a parent.** Open the same page in a private window, choose "Create an account", and join as Ann, with ann@example.com and a password. The server prints the code that it would have mailed, so copy that from your terminal.
3. **Enter two promises under one cap.** As Ann, add a walker called Mia in class 3B, and leave her goal at 20 laps. Add a sponsor for her: Gran, at gran@example.org, who gives $2 for each lap with a cap of $45. Go Home, and do the same for Leo, at $1 a lap. At their goals they'd earn $40 and $20, so Home divides Gran's $45 into **$30.00** for Mia and **$15.00** for Leo.
4. **Confirm the counts.** As the organizer, open the Lap desk. Use "Enter laps" and "Save and confirm" to give Mia 24 laps and Leo 12. They've earned $48 and $12, so Ann's Home now says **$36.00 to collect** for Mia and **$9.00 to collect** for Leo.
5. **Record a payment.** As Ann, open Mia, press "Record payment" and then "Save payment". The bill says "Collected", and Home says **"You have $36.00 to hand in to the school."**
6. **Receive it.** As the organizer, open Payments and press "Receive all". Received is now **$36.00**, and Sponsors shows that Gran owes **$45.00**, of which **$36.00** is collected.

For a real walkathon, **make a school code first,** on the organizer's home screen, and send it home on the flyer. A family needs it to add its first walker. Until there's one, anyone on the internet can add a walker, and they keep it when a code is made. Invite a marshal from People too, since nobody can count their own walker's laps.

## Its limits
Four things can make a bill wrong:
- **Two contacts mean two caps.** A sponsor who is entered once by email and once by phone can be billed their cap twice, until an organizer corrects a contact.
- **One phone number can be two contacts.** Numbers are matched by their last ten digits, which misses some ways of dialing, such as +36 30 123 4567 and 06 30 123 4567, and some extensions. The sponsors' list says "Listed twice?" if the last eight digits of one appear in the other. That misses a number that's given with two different extensions, and the warning itself changes no bill.
- **Any family with a walker can still join a sponsor's cap,** until that sponsor's counts are all confirmed. So it can lower the cap, take most of it, hold up collecting or learn what the sponsor gives. Check the sponsors' list for "Caps differ", "Listed twice?" and "Uneven split?" before the counts are confirmed.
- **A child who is entered twice is two walkers,** with no warning. A promise that's entered for both is billed for both.

The lap desk keeps taps on +1 through a bad network, and saves them when it can. That has two limits:
- **Waiting laps may not survive leaving the desk.** They're lost if its tab is closed or reloaded, or the marshal signs out. So keep it open until nothing is waiting.
- **They're added to a total that someone else has entered meanwhile,** even if that total already includes them.

## What's proved
These hold on the server, for every input:
- **What's owed.** A sponsor owes what was earned or their lowest cap, whichever is less, and each walker's share is less than a cent from its exact proportion. Collection lists and statements have one bill for each promise, with the right share, amount paid and standing. The school's pledged and collected totals are the sums of those bills.
- **The chart.** Another lap never lowers a walker's total, and the chart shows what they'd be billed at each count if nothing else changed.
- **Counts.** Only a marshal or an organizer changes a count, and never for a walker in their own account. A confirmed count has to be reopened first. A tap on +1 that the rules allow adds one lap, and sending it again changes nothing. Confirming a class confirms just the counts that the request lists, or 0 where there's none, and a refusal changes nothing.
- **Promises.** Only a walker's family or an organizer changes the walker or their promises, and no family can change the amount of a bill that's due. While there's a school code, a family needs it for its first walker.
- **Payments.** No bill is overpaid, or paid before its sponsor's counts are all confirmed. A payment is divided in proportion to what's left on its bills, and no money becomes a gift without a tick while the sponsor has anything left to pay. Apart from being received or voided, a payment is never changed or deleted. What's received plus what families hold equals what's paid on bills plus gifts.
- **Two warnings.** A sponsor's row says "Caps differ" if a promise is cut by a cap that it doesn't name, and "Uneven split?" just when NOTES.md says so.
- **Who sees what.** Only a walker's family and the organizers get the walker's book and chart. Only organizers get the sponsors' list, statements, the totals by walker, the spreadsheet, the Payments screen and the school code. Only marshals and organizers get the lap desk, which says nothing about money.

The proofs take a sponsor to be one contact, a family to be one account and a promise to be whatever a family entered. So a marshal can count a child who is in their second account. What's said of the school code, taps, classes, gifts, dividing a payment and who sees what is proved of just the requests that do those jobs. The proofs trust Stet's store, and say nothing of a request that ends in a panic. The rules about payments aren't proved of data from an earlier release, though its marks are checked as they're turned into payments.

## What's only tested
- Everything that the page sends, shows, adds up or prints is only tested. That includes the desk's waiting laps, stale screens, lost replies and restarts.
- So are signing in, giving out roles, how a typed school code is read, and opening data from earlier releases.
- Telling that two spellings are one sponsor is only tested, as is "Listed twice?", and that "Caps differ" never shows without cause.
- For most requests, it's only tested that they're accepted when the rules allow it. src/rules.tests tries the main ones as each kind of person, at each stage of a walkathon.
- The other figures and rows on the sponsors' list, the totals by walker, the spreadsheet and the Payments screen are compared with the books or a plain model after random steps.
- That no other reply or refusal gives private data away is only tested, by playing a walkathon twice with different secrets (src/privacy.tests). Timing isn't compared.

To check a change, run `stet prove --thorough` and then `stet test --thorough --scripts`.

## Finding your way
- src/ is the server. Start at state.stet for the data, access.stet for who may do what, ledger.stet for the sums, billing.stet for a bill, collecting.stet for recording a payment and treasury.stet for handing it in.
- The claims compare that code with model.stet, which says what the sums should come to, and with the numbers in stated.stet. rules.stet has the rules that every change has to pass.
- site/src/ is the page, where taps.stet holds the desk's waiting laps. share/ has the types that both sides use.
- src/scenes/ tests the page as each kind of person, and src/helpers/ has the schools and helpers that tests share.

The page uses Stet's look, data tables, dialogs, tabs, menus, toasts, tooltips and combobox. The chart and the track are drawn by hand, since Stet has no part for charts.

## Putting it online
Stet's pages are experimental.

For a hosting service, run `stet release --verify --target x86_64-linux-gnu` and then `stet deploy docker`, which adds a Dockerfile and out/backup. Ship everything in out/, and give it these settings. `stet doc DEPLOY BACKUPS` has the rest.
- HOST=0.0.0.0 serves other machines, and PORT is 8080 by default. HOSTS lists the names that people call it by, separated by commas, such as notes.example.com or a router's nas.lan or nas.fritz.box. The server refuses any other, apart from an address or a local name such as localhost.
- STET_BEHIND_PROXY=https says that a proxy in front of it handles TLS. With no proxy, as on a local network, set it to `none`. Passwords and cookies then travel unencrypted.
- DATA is the folder that it saves in, which has to be on a disk that lasts. After the first start, set DATA_THERE=1, so that it won't start empty if that disk is missing. Back it up with `out/backup --from FOLDER --to NEW_FOLDER`, and never with cp.
- ADMIN_EMAIL and ADMIN_PASSWORD add an organizer, and without them a new server has none. Use an address that's yours, since its mail can reset the password. If no organizer can sign in, a new address adds another.
- SMTP is the mail relay's HOST:PORT, and SMTP_LOGIN is user:password@HOST if it needs a login. MAIL_FROM is the sender's address, and SITE_URL is where a mail's links lead.

**Back up before upgrading from a release that had marks.** The first start turns them into payments, and that release can't open the data afterward. Nor can one from before waiting laps, once a +1 has been saved.
