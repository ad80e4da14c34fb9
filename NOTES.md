# Notes

## Open questions
The brief leaves these open. Each says what the app does today.

- **Should any account be able to join a sponsor's cap?** Anyone can make an account, and can then add a promise from any address that they know, until that sponsor's counts are all confirmed. With a made-up walker, they can:
  - lower the cap to a cent, which the organizer is shown;
  - take nearly all of it with a large promise, or hold up collecting, which aren't flagged;
  - learn the cap, and what the sponsor's other walkers earn in all.

  Joining by invitation only, in share/joining.stet, would limit that to known families. Ruling it out would take an organizer's approval of each promise that joins another family's sponsor.
- **When are two sponsors the same person?** When they have the same email address or phone number. So someone who gives one family their address and another their number can be billed their cap twice. That's flagged only if both wrote the same full name, and the flag doesn't stop collecting. Two people who share a phone share a cap. Asking every sponsor for an email address would mend most of this, but leave out those who have none.
- **When do promises close?** For each walker, when their laps are confirmed. The walkathon's date only drives the countdown, which allows for a rain delay or a make-up walk. So a family can see its count, and then raise a rate to take most of a shared cap. Closing them at the first lap would stop that, but also any promise that's made beside the track.
- **Should a family be able to undo a collection that an organizer marked?** It can, and no record is left, so the sponsor may be asked again. Undoing could be kept to organizers.
- **May a marshal count a child whom they have a stake in?** They're refused only the walkers in their own account. They can count their child who is in a second account or a partner's, and a child who shares a cap with theirs. The desk shows who confirmed each count. Having a second marshal confirm it would be safer.
- **Should the school's totals be exact and live?** They are, for every account, so someone who watches them can see what one change was worth. A marshal can raise a walker's count by a lap, and read off what that walker's sponsors give for it in all. By joining a sponsor's cap as well, they can tell which children that sponsor backs. If that's too much, the totals would have to be rounded, delayed or kept to organizers, and joining a cap approved.
- **Does a cap cover flat sums too?** Yes, since "a sponsor never owes more than their cap". If Gran promises one child $25 flat, and another $1 a lap up to $30, she owes at most $30 in all.
- **What if two walkers write down different caps for one sponsor?** The lowest holds, so nobody is asked for more than they said. The organizer is shown the disagreement, and can correct it.

## Rules that always hold
Money
1. A sponsor never owes more than their cap, however many children they back.
2. Under the cap, each walker is owed just what they earned. Over it, the whole cap is divided in proportion to what each earned, to within a cent, and no cent is lost or made up.
3. Walking another lap never lowers a walker's total.
4. Nothing is marked collected until all of that sponsor's walkers have confirmed counts.
5. What's marked collected is exactly what's owed, and a promise has at most one collection.
6. Once any of a sponsor's money is collected, their promises and their walkers' counts can't change.

Laps

7. Walkers can't change lap counts. Only a marshal or an organizer can, and never for a walker in their own account. Once a walker has a count, their own account can't change their name or class either.
8. A confirmed count has to be reopened before it can change.

Walkers and promises

9. Only a walker's own family, or an organizer, can change the walker, their promises or what's collected for them.
10. Once a walker's laps are confirmed, only an organizer can change the walker or their promises. Once all of a sponsor's walkers are confirmed, only an organizer can add a promise from that sponsor. So no family can change a bill that's due.
11. A sponsor has one promise for each walker, and every promise and count belongs to a walker.
12. A sponsor's name and contact belong to the walker's family, even if an organizer entered them.

Who sees what

| Who | Sees | Does |
|-|-|-|
| A visitor | The walkathon's name, date and goal | Joins, or signs in |
| A family, which is any account | Their own walkers and sponsors, and the school's totals. Of a shared sponsor, the cap, whether they've paid, how many other walkers there are, how many of those are unconfirmed and what they earn in all, but never who they are. Of any address that they try, whether it's a sponsor's who has been billed or has paid | Adds walkers, enters promises, marks them collected |
| A marshal | Also every walker's name, class and laps, but no other family's sponsors or money. If a count can't be reopened, that some sponsor of the walker's has paid | Enters, confirms and reopens counts |
| An organizer | Everything | All of that, for any walker. Sets up the walkathon, invites people and gives roles |

## Other rules
- An account can have up to 40 walkers, so that a parent or a teacher can sign in for children who have no email. A walker can have up to 200 promises.
- Amounts are in dollars, from $0.01 to $10,000. A count is from 0 to 300 laps.
- A promise needs the sponsor's email address, or their phone number with its area code.
- A class's name is saved in capitals, so "3b" and "3B" are one class.
- Email addresses match whatever their case. Phone numbers match by their last ten digits, as they're dialed in their own country, so +61 412 345 678 is 0412 345 678. The country itself isn't compared. A country's code needs a + or an exit code such as 00, since it can't otherwise be told from an extension.
- The sponsors' list says "Caps differ" if a promise by the lap doesn't name the cap that holds, or a cap cuts a flat sum. It says "Listed twice?" if a sponsor's phone number, or any full name that they go by, is another's too. A promise is only matched to a sponsor when it's saved.
- Until a count is confirmed, figures are estimates, which take the walker to reach their lap goal, or their count so far if that's higher.
- A lap "raises" only what sponsors would owe on top. Once a shared cap is full, a lap just moves some of it from the other walkers, and the chart shows that apart.
- When a cap doesn't divide evenly, the fractions of a cent are carried on to the promises that were entered later.
- A child who doesn't walk is confirmed at 0 laps. Their flat sums are still owed.
- A promise that comes to $0.00 has nothing to collect.
- A collection can be undone, which is the way to correct a count or a promise afterward.
- Removing a walker removes their promises. Once they have a count, only an organizer from another family can remove them, and not while it's confirmed.
- A server holds one walkathon.
