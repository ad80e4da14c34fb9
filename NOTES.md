# Notes

## Rules that always hold
Money
1. A sponsor never owes more than their cap, however many children they back.
2. Under the cap, each walker is owed just what they earned. Over it, the whole cap is divided in proportion to what each earned, to within a cent, and no cent is lost or made up.
3. Walking another lap never lowers a walker's total.
4. No bill is paid more than its share, or at all before its sponsor's counts are all confirmed.
5. What's received plus what families hold equals what's paid on bills plus gifts, to the cent.
6. While any of a sponsor's payments stands, however small, their promises and their walkers' counts can't change.

Laps

7. Walkers can't change lap counts. Only a marshal or an organizer can, and never for a walker in their own account. Once a walker has a count, their own account can't change their name or class either.
8. A confirmed count has to be reopened before it can change.

Walkers and promises

9. Only a walker's own family, or an organizer, can change the walker or their promises, or record a payment for them.
10. Once a walker's laps are confirmed, only an organizer can change the walker or their promises. Once all of a sponsor's walkers are confirmed, only an organizer can add a promise from that sponsor. So no family can change a bill that's due.
11. A sponsor has one promise for each walker, and every promise and count belongs to a walker.
12. A sponsor's name and contact belong to the walker's family, even if an organizer entered them.

Payments

13. A payment keeps who recorded, received and voided it, and when, and is never edited or deleted. Nobody but an organizer receives one, or voids one that's been received. A family can void only one that it still holds.

The school code

14. While there's a code, no family without a walker gets one without giving it.
15. Nobody but an organizer is ever sent the code, or can make, replace or turn off one.

Confirming a class

16. It confirms each of the class's unconfirmed walkers in that person's name, apart from their own, at the count that they had when the question was shown, or at 0 if it named them as absent. It changes no other count, and a refusal changes none at all. It's refused if, since the question was shown, any count in the class has changed, even if it was changed back, or its walkers or their names are different.

Tapping +1

17. While the desk stays open, each tap on +1 is either counted exactly once, or shown as waiting or not counted.

Statements and tables

18. The bills on a printed statement add up to what it says is owed.
19. No table has rows that can't be reached.

Who sees what

| Who | Sees | Does |
|-|-|-|
| A visitor | The walkathon's name, date and goal | Joins, or signs in |
| A family, which is any account | Their own walkers and sponsors, the payments that they recorded, what they have to hand in, the school's totals, and whether they need the school code. Of a payment that an organizer recorded, only their own walkers' parts, the method, the date and who recorded it. Of a shared sponsor, the cap, whether they've paid, how many other walkers there are, how many of those are unconfirmed and what they earn in all, but never who they are. Of any address that they try, whether it's a sponsor's who has been billed or has paid | Adds walkers, enters promises, records payments and voids those that they hold |
| A marshal | Also every walker's name, class and laps, but no other family's sponsors or money. If a count can't be reopened, that some sponsor of the walker's has paid | Enters, confirms and reopens counts, and confirms a class |
| An organizer | Everything | All of that, for any walker. Records one payment for all of a sponsor's bills, receives and voids any payment, sets up the walkathon and the school code, invites people and gives roles |

## Other rules
The school
- A server holds one walkathon, whose date only drives the countdown.
- A school code is ten random letters and digits, without 0, O, 1, I or L. Case, spaces and dashes don't matter when it's typed. Only a family that has no walker is asked for it, which includes one that has removed its last. Marshals and organizers aren't.
- An organizer's home screen warns while there's no code. They're asked before one is replaced or turned off, and are refused if another organizer has just changed it.
- The school's totals are exact and live for every account, so someone who watches them can see what one change was worth. A marshal can tell what a walker's lap raises and, by joining a sponsor's cap, whom that sponsor backs.

Walkers and promises
- An account can have up to 40 walkers, so that a parent or a teacher can sign in for children who have no email. A walker can have up to 200 promises. A promise's amounts are from $0.01 to $10,000, and a count is from 0 to 300 laps.
- A class's name is typed, and is saved in capitals. So "3b" and "3B" are one class, and "3 B" is another.
- Removing a walker removes their promises. Once they have a count, only an organizer from another family can remove them, and not while it's confirmed.

Sponsors
- A sponsor is one email address, in any case, or one phone number with its area code, and goes by the name on their first promise. So two people who share a contact share a cap. The promise form says to use the contact that they gave their other walkers. A promise is matched when it's saved, and never again by an upgrade. Numbers match by their last ten digits as they're dialed at home, so +61 412 345 678 is 0412 345 678. A country's code needs a + or an exit code such as 00, and isn't itself compared. The sponsors' list says "Listed twice?" of two sponsors if, in any spelling that's been entered for them:
  - they share a name of two or more words;
  - they share a contact, which an earlier release matched in another way; or
  - the last eight digits of one's phone number appear in a row in the other's.
- The list says "Caps differ" if a promise by the lap doesn't name the cap that holds, or a cap cuts a flat sum.
- It says "Uneven split?" just when a sponsor's walkers earn more than the cap in all, they're in two or more accounts, and the promises aren't all by the lap at one rate. That goes by estimates until counts are confirmed.
- A sponsor can have all three warnings, and none changes an amount or stops collecting. A statement leaves out "Listed twice?", and shows the other two.

What's owed
- A cap covers flat sums too. If a sponsor's promises name different caps, the lowest holds. When it doesn't divide evenly, the fractions of a cent are carried on to the promises that were entered later.
- Until a count is confirmed, figures are estimates, which take the walker to reach their lap goal, or their count so far if that's higher.
- A lap "raises" only what sponsors would owe on top. Once a shared cap is full, a lap just moves some of it from the other walkers, and the chart shows that apart.
- A child who doesn't walk is confirmed at 0 laps, and their flat sums are still owed. A bill of $0.00 is "Nothing owed".
- A bill with some paid and some left is "Part paid". On the sponsors' list, a sponsor is "To collect" until nothing is left on any of their bills.
- The sum that's called "To collect" is what's left on bills, leaving out those that are waiting for a count. In the spreadsheet, Left is always Owed less Paid, so on an "Estimate" row it's an estimate too.
- A statement prints its bills in the order that they're sorted on the screen, with no paging controls. Any other table that has pages prints just the one that's showing.

The lap desk
- The desk shows who confirmed each count.
- +1 can be tapped whatever the network does. A lap waits until the server has answered for it, and meanwhile the desk shows how many are waiting for each walker, and says to keep it open. That desk can't enter that walker's total or confirm them, singly or with their class. Other desks know nothing of it, and can.
- A waiting lap is refused if, when it arrives, the count is confirmed or at 300, the walker has been removed or the marshal has lost that role. A notice then names the walker, how many laps weren't counted and why, and stays until it's dismissed. Reopening the count doesn't bring them back. If the session has ended, laps wait for the marshal to sign in again.
- "Confirm class" is offered when the Class filter has just one class, with a walker whom this person can confirm. It takes in the whole class, whatever the page, the search or the Status filter. If only the person's own walkers are left, the desk says so in place of the button. The question gives the number of walkers and their laps in all, and names those who are "Not counted" and those who are left for another marshal. After a refusal it's asked again with the new figures, unless nobody is left to confirm. Afterward, the desk says how many were confirmed.

Payments
- A payment is for one bill, for all of a sponsor's bills in the recorder's own account or, by an organizer, for all of a sponsor's bills. It's by cash, check or other, and may have a note of up to 60 characters.
- It's from $0.01 to $10,000 over what's left on its bills. It's refused if nothing is left, or if what's left on any of them has changed since the person saw it.
- It's divided in proportion to what's left on each bill, with fractions of a cent carried on as for a cap. The rest is a gift to the school, which belongs to no bill or walker, and isn't in "Collected" or the spreadsheet.
- If a payment has a gift and leaves out any of the sponsor's bills, the form says that the gift won't pay those, and that an organizer can record one payment for them all. It's then saved only if the person ticks that the extra is meant as a gift. A bill that's paid or comes to $0.00 counts too, so that the question tells a family nothing about another. The tick goes if the gift's amount changes.
- A payment that an organizer records is received at once, even for their own walker. Any other is with the family, gift included, until an organizer receives it. A later change of role doesn't alter that.
- Receiving doesn't ask first, and is undone only by voiding the payment. Receiving or voiding is refused if the payment has been received or voided since it was shown.
- A payment is voided whole, and the others keep their parts and gifts. Voiding all of a sponsor's payments is the way to correct a count or a promise afterward.
- A bill lists the payments that stand and paid at least a cent of it. Their dates are in the reader's own time zone, so the page is sent their exact times. A void payment is listed only on the Payments screen, where it keeps the sponsor's name and contact from its first bill.
- Each mark from before there were payments becomes a payment by "other" when the server starts, with the same amount, time and name, if it had one. It's with the walker's family, unless it names another account. Then that account received it, at the same time.
