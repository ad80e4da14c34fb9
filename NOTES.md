# Notes

## Open questions
None.

## Rules that always hold
Money
1. A sponsor never owes more than their cap, however many children they back.
2. Under the cap, each walker is owed just what they earned. Over it, the whole cap is divided in proportion to what each earned, to within a cent, and no cent is lost or made up.
3. Walking another lap never lowers a walker's total.
4. No bill is paid more than its share, or at all before its sponsor's counts are all confirmed.
5. What's received plus what families hold equals what's paid on bills plus gifts, to the cent.
6. While any of a sponsor's payments stands, however small, their promises and their walkers' counts can't change.

Laps

7. Walkers can't change lap counts. Only a marshal or an organizer can, and never for a walker in their own account. Once a walker has a count, their own account can't change their name or class either.
8. A confirmed count has to be reopened before it can change.

Walkers and promises

9. Only a walker's own family, or an organizer, can change the walker or their promises, or record a payment for them.
10. Once a walker's laps are confirmed, only an organizer can change the walker or their promises. Once all of a sponsor's walkers are confirmed, only an organizer can add a promise from that sponsor. So no family can change a bill that's due.
11. A sponsor has one promise for each walker, and every promise and count belongs to a walker.
12. A sponsor's name and contact belong to the walker's family, even if an organizer entered them.

Payments

13. A payment keeps who recorded, received and voided it, and when, and is never edited or deleted. Nobody but an organizer receives one, or voids one that's been received. A family can void only one that it still holds.

The school code

14. While there's a code, no family without a walker gets one without giving it.
15. Nobody but an organizer is ever sent the code, or can make, replace or turn off one.

Confirming a class

16. It gives nobody a count other than the one that they had when the question was shown, or 0 if it named them as absent.
17. It changes no count in another class, and a refusal changes none at all.

Tapping +1

18. While the desk stays open, each tap on +1 is either counted exactly once, or shown as waiting or not counted.

Statements and tables

19. The bills on a printed statement add up to what it says is owed.
20. No table has rows that can't be reached.

Who sees what

| Who | Sees | Does |
|-|-|-|
| A visitor | The walkathon's name, date and goal | Joins, or signs in |
| A family, which is any account | Their own walkers and sponsors, the payments that they recorded, what they have to hand in, the school's totals, and whether they need the school code. Of a payment that an organizer recorded, only their own walkers' parts, the method, the date and who recorded it. Of a shared sponsor, the cap, whether they've paid, how many other walkers there are, how many of those are unconfirmed and what they earn in all, but never who they are. Of any address that they try, whether it's a sponsor's who has been billed or has paid | Adds walkers, enters promises, records payments and voids those that they hold |
| A marshal | Also every walker's name, class and laps, but no other family's sponsors or money. If a count can't be reopened, that some sponsor of the walker's has paid | Enters, confirms and reopens counts, and confirms a class |
| An organizer | Everything | All of that, for any walker. Records one payment for all of a sponsor's bills, receives and voids any payment, sets up the walkathon and the school code, invites people and gives roles |

## Other rules
- Anyone can make an account. A server has no school code until an organizer makes one, and while there's none, anyone can add a walker. The organizer's home screen says so.
- A school code is ten random letters and digits, without 0, O, 1, I or L. Case, spaces and hyphens don't matter when it's typed, and any dash counts as a hyphen.
- Only a family that has no walker is asked for the code, which includes one that has removed its last. Marshals and organizers aren't. Replacing the code leaves existing walkers alone.
- An organizer is asked before a code is replaced or turned off, and is refused if another organizer has just changed it.
- An account can have up to 40 walkers, so that a parent or a teacher can sign in for children who have no email. A walker can have up to 200 promises.
- Amounts are in dollars, from $0.01 to $10,000. A count is from 0 to 300 laps.
- A promise needs the sponsor's email address, or their phone number with its area code.
- A sponsor is one email address or one phone number. Someone who is entered under both has two caps until an organizer corrects a contact, and two people who share a phone or an address share a cap. Those are listed under the name on the first promise, with no warning. The promise form says to use the contact that the sponsor gave their other walkers.
- A cap covers flat sums too. If a sponsor's promises name different caps, the lowest holds.
- Until a sponsor's counts are all confirmed, any family with a walker can join their cap. That family can then lower it, take most of it, hold up collecting, or learn what the sponsor gives.
- A walker's promises close when their laps are confirmed, so a rate can still be changed during the walk. The walkathon's date only drives the countdown.
- A marshal is refused only the walkers in their own account. The desk shows who confirmed each count.
- +1 can be tapped whatever the network does. A lap waits until the server has answered for it, and meanwhile the desk shows how many are waiting for each walker, and says to keep it open. That desk can't enter that walker's total or confirm them, singly or with their class. Other desks know nothing of it, and can.
- A waiting lap is refused if, when it arrives, the count is confirmed or at 300, the walker has been removed or the marshal has lost that role. A notice then names the walker, how many laps weren't counted and why, and stays until it's dismissed. Reopening the count doesn't bring them back. If the session has ended, laps wait for the marshal to sign in again.
- The desk offers "Confirm class" when its Class filter has just one class, with a walker whom this person can confirm. That takes in the whole class, whatever the page, the search or the Status filter. It leaves that person's own walkers for another marshal, and the question names them. If only those are left, the desk says so in place of the button.
- It asks first, with the number of walkers, their laps in all, and the name of everyone who's "Not counted". Those are confirmed at 0 as absent, and the others at the laps that they have, each in that person's name. A count that's already confirmed stays as it is. Afterward, the desk says how many were confirmed.
- Nothing but that question stops a class that hasn't walked from being confirmed, all at 0. Their sponsors' bills can then fall due, and each count has to be reopened singly, after voiding any payments.
- Confirming a class is refused if, since the question was shown, any count in it has changed, even if it was changed back, or a walker has joined, left or been renamed. The desk then asks again with the new figures, unless nobody is left to confirm. A walker who is moved out and back doesn't stop it, since the question is still true.
- The school's totals are exact and live for every account, so someone who watches them can see what one change was worth. A marshal can tell what a walker's lap raises and, by joining a sponsor's cap, whom that sponsor backs.
- A class's name is saved in capitals, so "3b" and "3B" are one class. It's typed and not picked from a list, so "3 B" is another, which confirming 3B leaves out.
- A child who is entered twice is two walkers, with no warning. A promise that's entered for both is billed for both.
- Email addresses match whatever their case. Phone numbers match by their last ten digits, as they're dialed in their own country, so +61 412 345 678 is 0412 345 678. The country itself isn't compared, so +33 6 12 34 56 70 and +31 6 12345670 share a cap. A country's code needs a + or an exit code such as 00, since it can't otherwise be told from an extension. Matching can't always be right: +36 30 123 4567 and 06 30 123 4567 are two sponsors, as are 0412 345 678 and 0412 345 678 (12). Each has a cap until an organizer gives their promises one spelling.
- The sponsors' list says "Caps differ" if a promise by the lap doesn't name the cap that holds, or a cap cuts a flat sum.
- A promise is only matched to a sponsor when it's saved, and an upgrade doesn't match it again. So a number that an earlier release matched in another way can become a second sponsor, even for the same walker. Both are then "Listed twice?".
- The list says "Listed twice?" of two sponsors who share a phone number or any full name that they go by, or if the last eight digits of one's phone number appear in a row among the digits of the other's. That goes by every spelling that's been entered for them. The digits in an email address don't count, and nor does a name of one word. A statement shows the other two warnings, but not this one.
- The list says "Uneven split?" just when a sponsor's walkers earn more than the cap in all, they're in two or more accounts, and the promises aren't all by the lap at one rate. It goes by estimates until counts are confirmed, and shows beside any other warning. No warning changes an amount or stops collecting.
- Until a count is confirmed, figures are estimates, which take the walker to reach their lap goal, or their count so far if that's higher.
- A lap "raises" only what sponsors would owe on top. Once a shared cap is full, a lap just moves some of it from the other walkers, and the chart shows that apart.
- When a cap doesn't divide evenly, the fractions of a cent are carried on to the promises that were entered later.
- A child who doesn't walk is confirmed at 0 laps. Their flat sums are still owed.
- A promise that comes to $0.00 has nothing to collect.
- A payment is for one bill, for all of a sponsor's bills in the recorder's own account or, by an organizer, for all of a sponsor's bills. It's by cash, check or other, and may have a note of up to 60 characters.
- A payment is from $0.01 to $10,000 over what's left on its bills. It's refused if nothing is left, or if what's left on any of them has changed since the person saw it.
- A payment is divided in proportion to what's left on each bill, with fractions of a cent carried on as for a cap. The rest is a gift to the school, which belongs to no bill or walker, and isn't in "Collected".
- If a payment has a gift and leaves out any of the sponsor's bills, the form says that the gift won't pay those, and that an organizer can record one payment for them all. It's then saved only if the person ticks that the extra is meant as a gift. A bill that's paid or comes to $0.00 counts too, so that the question tells a family nothing about another. The tick goes if the gift's amount changes.
- A bill with some paid and some left is "Part paid". On the sponsors' list, a sponsor is "To collect" until nothing is left on any of their bills.
- "To collect" is what's left on bills, and leaves out those that are waiting for a count. So on a sponsor's statement it's $0.00 until all of their walkers are confirmed. In the spreadsheet, Left is always Owed less Paid, so on an "Estimate" row it's an estimate too. The spreadsheet has no gifts, so its Paid can add up to less than the payments do.
- A statement prints every bill, in the order that they're sorted on the screen, and with no paging controls. Any other table that has pages prints just the one that's showing.
- A payment that an organizer records is received at once, even for their own walker. Any other is with the family, gift included, until an organizer receives it. A later change of role doesn't alter that.
- Voiding a sponsor's payments is the way to correct a count or a promise afterward. A payment is voided whole, and the others keep their parts and gifts, so a gift doesn't fill a bill that a void has reopened. Receiving or voiding is refused if the payment has been received or voided since it was shown.
- A bill lists the payments that stand and paid at least a cent of it. A void payment is listed only on the Payments screen, where it keeps the sponsor's name and contact from its first bill.
- A bill shows each payment's date in the reader's own time zone, so their page is sent its exact time.
- Receiving doesn't ask first, even for "Receive all", and can't be undone. A payment that's received by mistake has to be voided and recorded again.
- Each mark from before there were payments becomes a payment by "other" when the server starts, with the same amount, time and name, or no name if it had none. It's with the walker's family, unless it names another account. Then that account received it, at the same time. So one with no name is the family's to hand in, even if an organizer made it.
- Removing a walker removes their promises. Once they have a count, only an organizer from another family can remove them, and not while it's confirmed.
- A server holds one walkathon.
