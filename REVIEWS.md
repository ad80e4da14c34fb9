# Reviews

## 2027-01-08, at 1c2e127
Three bugs, each in an uncommon case. None was found in "Confirm class", in a statement's "To collect" or in dividing money.

### Bugs, worst first
**1. One phone number can become two sponsors, who are each billed the cap.**
- Input: Gran promises $5 a lap, up to $60, to Ann's Mia and to Bo's Sam. Ann enters her number as `+36 30 123 4567`, and Bo as `06 30 123 4567`, which is how it's dialed in Hungary. Both walkers are confirmed at 20 laps.
- Right answer: one sponsor, who owes $30.00 for each. NOTES.md says that numbers match "as they're dialed in their own country", and rule 1 says that a sponsor never owes more than their cap.
- What it did: the sponsors' list has Gran twice, each with $60.00 to collect and no warning. `0412 345 678` and `0412 345 678 (12)`, which has an extension, also make two sponsors, though the tests have an American number with an extension refused to prevent that.

**2. After a +1 whose reply was lost, that walker's next real lap isn't counted.**
- Input: Mia has 24 laps. A marshal taps +1, and the replies to saves are lost for 45 seconds while the server still answers the rest (`tab.set_network(:lost_reply(100))` in a scene). The desk says "This may or may not have been saved. Please check." It shows 25, and he dismisses the notice. Three minutes later, on a good network, Mia passes again and he taps +1.
- Right answer: 26. She walked two laps, and he checked as he was told to.
- What it did: she stays at 25, and the desk says "That was the same as your earlier try, so it's been saved only once." That reads as a success, so nothing tells him to tap again. If he has counted someone else in between, it says "Your earlier try was saved, so this one wasn't sent. Please check." A phone that simply went offline for 45 seconds counted both laps.

**3. A printed statement leaves out every walker after the 25th.**
- Input: a shop promises $1 a lap to 30 walkers, who are each confirmed at 10. An organizer opens its statement and prints it (seen in Chromium, with the print styles on).
- Right answer: all 30 bills, adding up to the $300.00 that the sheet asks for. A collection list isn't cut into pages, even with 200 rows.
- What it did: the sheet says "Owes $300.00" over 25 bills that add up to $250.00, and ends with "1–25 of 30" and the paging buttons. The rest are printed only if the organizer first changes "Rows per page".

### For the owner to decide
README.md or NOTES.md allows each of these. Each was tried, and could hurt someone.
- **Should "Confirm class" guard against a class that hasn't walked?** One accepted question gave a whole class 0 laps. Another family then couldn't add a promise from a sponsor of theirs. Once a family had recorded $0.01 of a flat promise, the marshal couldn't reopen that sponsor's other walker until the payment was voided.
- **Should any family be able to join a sponsor's cap?** With only Joe's address, a stranger entered $10,000 a lap, which cut Mia's expected $40.00 to $0.01, and was shown what she earns. A cap of $0.01 cut it to nothing. An absent walker's flat $10,000 took $59.77 of a $60 cap. The sponsors' list flagged all three, but nothing stops collecting.
- **Should an email address and a phone number be two caps?** A sponsor with a $60 cap was billed $120. With a one-word name, nothing was flagged.
- **Should numbers in different countries share a cap?** `+33 6 12 34 56 70` and `+31 6 12345670` became one sponsor, with one $60 cap.
- **Is it enough to refuse a marshal just their own account's walkers?** One who put a child in a second account confirmed that child at 300 laps.
- **Should "Confirm class" take in the marshal's own walker?** It leaves them unconfirmed, and says so. Their sponsors' bills wait for another marshal. This is NOTES.md's open question.
- **Should families pick a class from a list?** `3B` and `3 B` are two classes, so confirming one misses a child who was entered in the other.
- **May an outsider learn these?** A family with a walker learned that an address belongs to a sponsor who has paid, by trying it in a promise. A marshal read what a walker's lap raises from the school's total.

### What else was tried
- On the built server: a visitor and a stranger, forged class lists, two marshals and a +1 at once, four payments at once, and 20 pairs of contacts. A class of 400 with 8,000 promises was confirmed, the server was killed, and the same request got the same answer. After 4,001 payments the totals balanced, and no report took over 0.04 s.
- On the page: 17 ways to type an amount, 18 odd class names, 120 classes, double presses, a phone's width, a reload in a form, a lap on its way as the question opens, and an outage or a restart during "Confirm class". A payment was also tried in an outage.
- Not tried: upgrading old data, and many pages open at once.
