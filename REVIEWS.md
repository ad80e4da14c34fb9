# Reviews
All five bugs below have been dealt with, and the owner has settled the questions. README.md and NOTES.md say what holds today.

## 2027-01-08, at 1c2e127
Three bugs, each in an uncommon case. None was found in "Confirm class", in a statement's "To collect" or in dividing money.

### Bugs, worst first
**1. One phone number can become two sponsors, who are each billed the cap.**
- Input: Gran promises $5 a lap, up to $60, to Ann's Mia and to Bo's Sam. Ann enters her number as `+36 30 123 4567`, and Bo as `06 30 123 4567`, which is how it's dialed in Hungary. Both walkers are confirmed at 20 laps.
- Right answer: one sponsor, who owes $30.00 for each. NOTES.md says that numbers match "as they're dialed in their own country", and rule 1 says that a sponsor never owes more than their cap.
- What it did: the sponsors' list has Gran twice, each with $60.00 to collect and no warning. `0412 345 678` and `0412 345 678 (12)`, which has an extension, also make two sponsors, though the tests have an American number with an extension refused to prevent that.

**2. After a +1 whose reply was lost, that walker's next real lap isn't counted.**
- Input: Mia has 24 laps. A marshal taps +1, and the replies to saves are lost for 45 seconds while the server still answers the rest (`tab.set_network(:lost_reply(100))` in a scene). The desk says "This may or may not have been saved. Please check." It shows 25, and he dismisses the notice. Three minutes later, on a good network, Mia passes again and he taps +1.
- Right answer: 26. She walked two laps, and he checked as he was told to.
- What it did: she stays at 25, and the desk says "That was the same as your earlier try, so it's been saved only once." That reads as a success, so nothing tells him to tap again. If he has counted someone else in between, it says "Your earlier try was saved, so this one wasn't sent. Please check." A phone that simply went offline for 45 seconds counted both laps.

**3. A printed statement leaves out every walker after the 25th.**
- Input: a shop promises $1 a lap to 30 walkers, who are each confirmed at 10. An organizer opens its statement and prints it (seen in Chromium, with the print styles on).
- Right answer: all 30 bills, adding up to the $300.00 that the sheet asks for. A collection list isn't cut into pages, even with 200 rows.
- What it did: the sheet says "Owes $300.00" over 25 bills that add up to $250.00, and ends with "1–25 of 30" and the paging buttons. The rest are printed only if the organizer first changes "Rows per page".

### For the owner to decide
README.md or NOTES.md allows each of these. Each was tried, and could hurt someone.
- **Should "Confirm class" guard against a class that hasn't walked?** One accepted question gave a whole class 0 laps. Another family then couldn't add a promise from a sponsor of theirs. Once a family had recorded $0.01 of a flat promise, the marshal couldn't reopen that sponsor's other walker until the payment was voided.
- **Should any family be able to join a sponsor's cap?** With only Joe's address, a stranger entered $10,000 a lap, which cut Mia's expected $40.00 to $0.01, and was shown what she earns. A cap of $0.01 cut it to nothing. An absent walker's flat $10,000 took $59.77 of a $60 cap. The sponsors' list flagged all three, but nothing stops collecting.
- **Should an email address and a phone number be two caps?** A sponsor with a $60 cap was billed $120. With a one-word name, nothing was flagged.
- **Should numbers in different countries share a cap?** `+33 6 12 34 56 70` and `+31 6 12345670` became one sponsor, with one $60 cap.
- **Is it enough to refuse a marshal just their own account's walkers?** One who put a child in a second account confirmed that child at 300 laps.
- **Should "Confirm class" take in the marshal's own walker?** It leaves them unconfirmed, and says so. Their sponsors' bills wait for another marshal. This is NOTES.md's open question.
- **Should families pick a class from a list?** `3B` and `3 B` are two classes, so confirming one misses a child who was entered in the other.
- **May an outsider learn these?** A family with a walker learned that an address belongs to a sponsor who has paid, by trying it in a promise. A marshal read what a walker's lap raises from the school's total.

### What else was tried
- On the built server: a visitor and a stranger, forged class lists, two marshals and a +1 at once, four payments at once, and 20 pairs of contacts. A class of 400 with 8,000 promises was confirmed, the server was killed, and the same request got the same answer. After 4,001 payments the totals balanced, and no report took over 0.04 s.
- On the page: 17 ways to type an amount, 18 odd class names, 120 classes, double presses, a phone's width, a reload in a form, a lap on its way as the question opens, and an outage or a restart during "Confirm class". A payment was also tried in an outage.
- Not tried: upgrading old data, and many pages open at once.

## 2027-01-08, a second look, at 905612c
This looked where the review above didn't. The code is the same, so its three bugs still stand. There are two more, both on the page. None was found in the server's sums or in who may see what.

### Bugs, worst first
**4. If the network drops during a +1, that walker's later laps are lost, and the desk ends by saying "saved".**
- Input: Mia has 24 laps. A marshal taps +1, and his phone goes offline after the request has arrived but before its reply. She passes twice more, a minute apart, and he taps +1 each time. Then the network comes back. In a scene, that's `tab.set_network(:lost_reply(1))`, the first tap, and then `:offline`. It was also seen in Chromium, on the built server.
- Right answer: 27, or else a notice that two laps weren't counted. The desk says "Tap +1 as walkers pass", and her sponsors are billed by that count.
- What it did: she has 25. During the outage her button is dimmed, with a spinner, and the desk says "Please keep this page open" and "This page will keep checking". The later taps get no notice of their own. Afterward, all that it says is "The change that this page was checking on was saved after all." Unlike in bug 2, the first tap after the outage is counted.

**5. "To be handed in" can hide families who hold money, with no way to page to them.**
- Input: 26 families each hold $10. On the Payments screen, an organizer sets that table's "Rows per page" to 10, and presses "Receive all" for one family.
- Right answer: "1–10 of 25", with buttons for the other pages.
- What it did: the count, the page buttons and "Rows per page" all go. The table looks complete, with 10 families who hold $100, under "With families $250.00". The other 15 aren't shown, and that table has no search. The buttons came back when a 26th family held money again.

### For the owner to decide
Each was tried, and could hurt someone. The documents allow it, or don't say.
- **Should a family's extra money pay the sponsor's other bills before it's a gift?** Gran owed $30 for Ann's Mia and $30 for Bo's Sam, and gave Ann one check for her $60 cap. Ann could only record it with a $30 gift. Bo's list and Gran's statement then asked for $30 more, which makes $90.
- **Should a gift fill a bill that a void has reopened?** On a $30 bill, $10 was recorded and then $30. Once the $10 was voided as a mistake, the bill had $10 left, though a $30 payment stood.
- **Should the spreadsheet show gifts?** It has none, so it gave $50 paid when the payments came to $90.
- **Should the desk keep taps that are made offline?** Three laps were tapped in four minutes offline, and left one notice, which gave no name or number: "The server can't be reached. Please try again." The walker's next real lap cleared it, so four laps were counted as one.
- **Should "Receive all" ask first?** On a phone, a second tap 0.6 seconds after the first received the next family's $40, since their row had moved up. That can't be undone. Quicker double taps were ignored.
- **Should different names under one contact be flagged?** Two families entered `none@none.com`, for Joe Smith and for Rita Khan, each up to $50. They became one sponsor, listed as Joe Smith with no warning, and each was billed $25 in place of $50.
- **Should a child who is entered twice be flagged?** Two accounts each added Mia to 3B, with Al's flat $25. "Confirm class" took one for absent, and Al was billed $50, with no warning on the sponsors' list.
- **Should a statement say "Listed twice?"** Kim Lee had that warning on the list, but not on the statement that's printed and sent. A statement does show the other two warnings.
- **Should an upgrade match old phone numbers again?** In data from the build at ef2bf40, Gran was `+61 412 345 678`. After upgrading, the very same text made a second sponsor, and was accepted a second time for the same walker. Her $60 cap was billed as $120. The list did say "Listed twice?". Data from c11a797 isn't affected.
- **Should an old mark with no name count as held by the family?** An organizer marked $20 collected in that same old build. After upgrading, it was counted as money that the family has to hand in.

### What else was tried
- Upgrading, from data that the builds at ef2bf40 and c11a797 had just saved. With 6,400 marks, the server was killed at eight moments in its first second. Each restart had 6,400 payments, and the same total to the cent.
- Many pages: a script made the live requests of 200 families' pages, in a school of 400 walkers and 4,800 promises, during four taps a second at the desk. No lap was lost, a tap and the desk's refresh took at most 0.04 s, and the server used about one core and 70 MB.
- Accounts: two organizers demoting each other at once, inviting a member, joining with an invited address, restarting with a demoted or a new ADMIN_EMAIL, and being disabled with a form open.
- Text: 16 pairs of email spellings, 10 more pairs of phone numbers, formulas and line breaks in the spreadsheet, and dates from year 1 to 20270.
- In Chromium: quick taps on a slow network, rows that move under a finger, suggested sponsors, two people editing one promise, the organizer's searches, sorts and totals, and long names with the print styles on.
- Not tried: backups, a real mail relay, a full disk, and any browser but Chromium.
