# Notes

## Open questions
There are none.

## Rules that always hold
1. A horse that needs company is never scheduled alone in a paddock, even for a minute.
2. Enemies never share a paddock, whichever of the two the manager noted it on.
3. No paddock has more horses than it holds, and no horse is booked in two paddocks, or on two rides, at once.
4. Those hold whatever changes: a booking, a cancellation, a horse's temperament or a paddock's size. They hold for a manager too, and when several people act at once.
5. Only its owner or a manager can change a horse's bookings. An owner who asks for a favor has signed their own half of it, which is saved just as they asked when the other owner agrees.
6. Only a manager can change the horses, the paddocks or the time zone. An owner never sets or lifts a closure, or a rest for a horse that isn't theirs.
7. Nobody can change what has already happened, even by changing the time zone. That includes the note of a booking that's over, and the part of a closure or rest that has passed.
8. Nobody learns of a request but its two owners and the managers, even when it ends. Someone's news is seen only by them.
9. A horse that has left has no bookings to come, and nor has a paddock that's closed.
10. Once a save, a yes, a manager's edit, or a closure or rest has made the asker's half of a request impossible, nobody's yes to that request ever changes their horse's bookings.
11. No invitation or renaming gives someone another person's name, even when two people act at once.
12. Nothing is ever booked in a paddock during its closure, or for a horse during its rest, even when people act at once.
13. Setting or lifting a period never changes where any horse is at a minute outside it.
14. Only a manager can lift a rest that a manager set.
15. No line at the gates sends a horse into a paddock that its enemy is just leaving, without naming that enemy.
16. All the paddock time that a favor would take from its horse is listed before the save or the yes.

## Who may do what
| | Visitor | Owner | Manager |
|-|-|-|-|
| See the calendar, the periods, the horses and their owners' names | no | yes | yes |
| Book, change and cancel | no | their own horses | any horse |
| Ask another owner for a favor | no | if that owner can answer | has no need to |
| Answer a request | no | if it's for their horse | any |
| List horses and paddocks, and set the time zone | no | no | yes |
| Close a paddock for a period, and lift that | no | no | yes |
| Rest a horse for a period | no | their own, if no other owner's horse is affected | any horse |
| Lift a rest | no | their own horse's, if an owner set it | any |
| Invite people, see their addresses, and disable them | no | no | yes |

Nobody joins without an invitation, since the calendar shows when horses are out and their owners are away.

## Other rules that people will notice
- Times are those on the stable's clock, which shows UTC until a manager sets its zone. Changing the zone keeps each booking's time on the clock. In the hour that's repeated when clocks go back, the stable's clock stands still.
- A change of zone is refused while a booking, a closure or a rest covers any time between the old time on the clock and the new, and the refusal names it. So a stable that has set the wrong zone puts it right in the evening, and one with horses out all night first has to leave a gap as long as the difference.
- The app follows the server's clock, even if that's set back. README.md says what that allows.
- Only paddock time counts as being alone. A horse in its stall isn't alone, and nor is one on a ride.
- Enemies may follow each other with no gap. One may leave at 10:00 and the other arrive at 10:00.
- A booking is within one day, and up to 365 days ahead. An end at 12am is that day's last midnight. Nothing more can be booked for a horse that has 24 bookings in a day.
- A ride takes a horse out of its paddock, and it goes back afterward if it has time left there. So canceling a ride can be refused too.
- Paddock time that rides cover completely has a dashed bar below them on the calendar, for whoever can change it, until it's over.
- A booking that should already have begun starts now. Changing or canceling one that's under way keeps the part that has happened. That goes for a request that's agreed to late, too. If it's changed to carry on as the same ride or in the same paddock, it stays one booking, and the whole takes the new note.
- A repeat is refused if its first day won't do. A later day that won't do is skipped, and the form lists those beforehand. Its favor is only used on the later days that need it.
- Suggestions are up to three substitutes, the nearest earlier and later quarter hours between 6am and 9pm, up to two other paddocks, and keeping a horse in the barn. Substitutes that need no asking come first, and then those that are in the barn. An enemy of the horse that's leaving is never suggested, and nor is paddock time that the horse would spend wholly in the barn or on a ride.
- While someone is disabled or hasn't accepted their invitation, an owner is offered nothing that needs their yes, and the next substitute takes that place. A new request to them is refused. Managers are still offered those horses, and can answer the requests that were already waiting.
- A yes saves the asker's own half along with the favor, since a horse would be alone or a paddock too full in between.
- The booking form and a request's card list, by day, the paddock time that the favor's horse would give up, with its paddock, times and note. They leave out time that has passed or stays in the same paddock, and days on which the favor isn't used. If the favor is for the booking's own horse, they also leave out time that it never had, or that the change itself lets go. The button waits for the list, and the save or the yes is refused if it would take more than was listed.
- A request holds nothing, and is checked again when it's agreed to. It goes after its first day or if the asker is disabled, and can't be agreed to once their horse has a new owner. An owner can have ten waiting, and can make 50 in a day, counting any that they withdraw.
- A request ends for good as soon as anyone's save, yes or rest, or a manager's edit or closure, makes the asker's own half impossible on its first day: the booking that it would change has been changed or canceled, or another of the horse's rides overlaps what's still to come of the ride that it would add, or likewise for paddock time. Its two owners get news of that, even if it's their own doing, but no mail. The news doesn't say who else was asked. If the horse that was asked for has a new owner, it goes to them, as the request did.
- Any other request waits, even if a period stands in its way, and a yes works again once that's lifted. Requests aren't swept at an upgrade, so one that an earlier release left impossible waits until a change would bring it back, and then ends.
- A horse can't be added or saved while "Fights with" holds text that hasn't been picked, other than spaces. The form stays open, and says to pick the horse or clear the field.
- If two horses that are booked together turn out to fight, the manager is shown which paddock time has to go. Saving the feud cancels that, and tells the owners.
- When an edit makes booked time unsafe, only that time is canceled, and a horse keeps any paddock time that it would spend on a ride. Of two new enemies the one that was edited stays in, and in a paddock that has shrunk, the last to arrive. Any horse that's then alone stays in too. The edit is refused if it would cancel more than the manager was shown.
- A horse arrives when its unbroken stay in that paddock begins that day, as booked before the edit. So back-to-back bookings are one stay, and coming from a ride begins a new one. On a tie, the horse that was added to the stable later stays in.
- Horses and paddocks are never deleted. A horse that has left, or a paddock that's closed, loses its bookings from then on, and they don't come back if that's undone.
- No two paddocks share a name, and nor do two horses that are still at the stable. Capitals, and spaces at either end, don't count.
- People's names are compared in the same way, and one stays taken while its holder is invited or disabled. People who already share a name keep it, and can change its capitals or be invited again under it. A new ADMIN_EMAIL adds a manager called "Manager", even if someone has that name.
- Everyone at the stable sees the notes on horses, paddocks and bookings.
- An owner gets news when someone else changes their horse's bookings, and keeps their latest 100 items. Requests, their answers, and time that an edit cancels are also mailed.
- An invitation can't be withdrawn while that person owns a horse. A disabled owner's horses keep their bookings.

## Closures and stall rest
- A period closes a paddock or rests a horse, from a date and time to a later one, with an optional reason of up to 300 characters. It ends no later than the midnight that ends the 365th day ahead. One that should already have begun starts now. In the form, an end at 12am is the last day's last midnight, as for a booking.
- Periods may overlap. They keep their times on the clock.
- Within its period, a closure cancels that paddock's time, even if it's spent on a ride, and a rest cancels that horse's paddock time and rides. Bookings are trimmed or split, and keep their notes. Any horse that's then alone stays in for just those minutes.
- With a closure, the manager may choose another paddock. Each day's canceled time moves there, with its notes, if all of it can be booked safely. Otherwise none of that day's moves.
- With a rest, the form names each horse that would be left alone, and offers every substitute that could cover a day, with most days first and then by name. An enemy of the resting horse is never offered or used. Each day, the chosen one joins the lonely horses for just the minutes needed, in place of its own paddock time, if that makes the whole day safe. Otherwise it isn't used that day.
- An owner's rest may keep in, or lend, only their own horses, and they're offered no other substitute. If someone else's horse would be left alone on any day, the rest is refused. The form names that horse, with the first such day and its times, and says to ask a manager.
- Whoever sets a period is first shown, by day, what's canceled, moved and lent. The paddock time that a substitute gives up is listed as canceled. The save is refused if it would do anything that wasn't shown, such as cancel what was to move. It may do less, as when time passes.
- When a rest cancels only part of a ride, its list and the news give the times of that part. Everywhere else a ride has its whole times.
- For each horse that's rested or whose bookings change, its owner gets one item of news and one mail. Nobody is told of a period that they set or lift themselves, though they still hear of a request that it ends.
- When an owner sets or lifts a rest, each manager who can sign in gets one item of news, without mail. It names the owner, the horse and the period.
- A rest is a manager's or an owner's by the role of whoever set it, at that time. So a manager's rest of their own horse is the stable's order, and stays so if they're demoted. Rests from before owners could set them are a manager's. After a sale, it's the new owner who can lift an owner's rest.
- The limit of 24 bookings in a day holds for a move or a substitute, so a day on which a horse would be given more isn't moved or covered. It never stops a period from splitting a booking.
- A save, a request or a yes that asks for time within a period is refused, giving the overlap. Other times and paddocks are suggested, no suggestion books time within a period, and a repeat skips such later days.
- A period that isn't over can be lifted from now on. The part that has passed stays, and no booking changes. A rested horse's owner gets news of that, and for a closure so does everyone who owns a horse that's still at the stable, once each and without mail. The page offers "Lift" only to someone who may, and asks them to confirm it.
- Each day's calendar shades the closures and lists the resting horses, with times and reasons. The list of paddocks, and each horse's page, show the periods that aren't over.

## Reading the calendar
- Every bar's times can be read without hovering, on a phone too. Where a bar is too short for them, they're written below it. So is each warning that a horse is another's only company.
- In a paddock's lane, a ride is drawn only where it takes the horse out of that paddock, but the times written for it are those of the whole ride.
- At the gates, a horse that enters a paddock at the minute that enemies leave it, even at midnight, has them all named: "Duke to Meadow, once Juniper is out", or "once Biscuit and Juniper are out". Such lines come after the others for that time, and each group is in order of name.
