# Notes

## Rules that always hold
These hold whatever changes, whether it's a booking, a horse's temperament or a paddock's size. They hold for a manager too, and when several people act at once.

### The horses are safe
1. A horse that needs company is never scheduled alone in a paddock, even for a minute.
2. Enemies never share a paddock, whichever of the two the manager noted it on.
3. No paddock has more horses than it holds, and no horse is booked in two paddocks, or on two rides, at once.
4. A horse that has left has no bookings to come, and nor has a paddock that's closed until further notice.
5. Nothing is ever booked in a paddock during its closure, or for a horse during its rest.
6. No line at the gates sends a horse into a paddock that its enemy is just leaving, without naming that enemy.

### Who may change what
7. Only its owner or a manager can change a horse's bookings. An owner who asks for a favor has signed their own half of it, which is saved just as they asked when the other owner agrees.
8. Only a manager can change the horses, the paddocks or the time zone.
9. A manager can set or lift any closure or rest. An owner can rest only a horse that's theirs, and can lift only a rest that an owner set, of a horse that's theirs now. A rest is a manager's or an owner's for good, by the role that whoever set it had then.
10. Only a manager can set someone else's name, and no invitation or renaming gives someone another person's name, even that of someone who is invited or disabled. Nor do two paddocks share a name, or two horses that are still at the stable. Capitals, and spaces at either end, don't count.

### What a change may do
11. Nobody can change what has already happened, even by changing the time zone. That includes the note of a booking that's over, and the part of a closure or rest that has passed.
12. Setting or lifting a period never changes where any horse is at a minute outside it.
13. All the time that a favor, a manager's edit or a period would take is listed first, and so is what a period would move or lend. The save or the yes is refused if it would do anything that wasn't listed. It may do less, as when time passes.

### Requests and news
14. A request ends for good as soon as any change makes the asker's own half impossible on its first day, and nobody's yes then changes their horse's bookings. That half is impossible once the booking that it would change has been changed or canceled, or once what's still to come of the ride or paddock time that it would add overlaps another of the same kind for that horse.
15. Nobody learns of a request but its two owners and the managers, even when it ends. Someone's news is seen only by them.

## Other rules that people will notice

### People
- Only a manager can invite people, see their addresses, and disable them. A visitor sees nothing, since the calendar shows when horses are out and their owners are away.
- Everyone who has joined sees the calendar, the periods, the horses and their owners' names, with all their notes.
- People who share a name can change its capitals, or be invited again under it.
- An invitation can't be withdrawn while that person owns a horse. Disabling an owner cancels none of their horses' bookings.
- An owner gets news when someone else changes their horse's bookings, and keeps their latest 100 items. Requests, their answers, and time that an edit cancels are also mailed.

### The clock
- Times are those on the stable's clock, which shows UTC until a manager sets its zone. Bookings and periods keep their times on the clock when the zone changes.
- In the hour that's repeated when clocks go back, the stable's clock stands still.
- A refused change of zone names the closure or rest that's in its way, or if there's none, the booking.

### Bookings
- Only paddock time counts as being alone. A horse in its stall isn't alone, and nor is one on a ride.
- Enemies may follow each other with no gap. One may leave at 10:00 and the other arrive at 10:00.
- A booking is within one day, and up to 365 days ahead. Nothing more can be booked for a horse that has 24 bookings in a day.
- An end at 12am is the midnight that ends the day, for a period as for a booking.
- A ride takes a horse out of its paddock, and it goes back afterward if it has time left there. So canceling a ride can be refused too.
- A booking or a period that should already have begun starts now. That goes for a request that's agreed to late, too.
- If a booking that's under way is changed to carry on as the same ride or in the same paddock, it stays one booking, and the whole takes the new note.
- A repeat is refused if its first day won't do. A later day that won't do is skipped, and the form lists those beforehand. Its favor is only used on the later days that need it.

### Suggestions, favors and requests
- Suggestions are up to three substitutes, the nearest earlier and later quarter hours between 6am and 9pm, up to two other paddocks, and keeping a horse in the barn. Substitutes that need no asking come first, and then those that are in the barn. An enemy of the horse that's leaving is never suggested, and nor is paddock time that the horse would spend wholly in the barn or on a ride.
- While someone is disabled or hasn't accepted their invitation, another owner can't ask them and is offered nothing that needs their yes. The next substitute takes that place.
- A manager never has to ask for a favor, and can answer any request.
- The booking form and a request's card list, by day, the paddock time that the favor's horse would give up, with its paddock, times and note. The button waits for that list. It leaves out time that has passed or stays in the same paddock, and days on which the favor isn't used. If the favor is for the booking's own horse, it also leaves out time that the horse never had, or that the change itself lets go.
- A request holds nothing, and is checked again when it's agreed to. If a period stands in its way, a yes works again once that's lifted. It goes after its first day or if the asker is disabled, and can't be agreed to once their horse has a new owner.
- If the horse that was asked for has a new owner, the request goes to them, and so does any news of it.
- When a request ends under rule 14, its two owners get news, even if it's their own doing, but no mail. The news doesn't say who else was asked.
- An owner can have ten requests waiting, and can make 50 in a day, counting any that they withdraw.

### Editing horses and paddocks
- A horse can't be added or saved while "Fights with" holds text that hasn't been picked, other than spaces. The form stays open, and says to pick the horse or clear the field.
- When an edit makes booked time unsafe, only that time is canceled, and a horse keeps any paddock time that it would spend on a ride. Of two new enemies the one that was edited stays in, and in a paddock that has shrunk, the last to arrive. Any horse that's then alone stays in too.
- A horse arrives when its unbroken stay in that paddock begins that day, as booked before the edit. So back-to-back bookings are one stay, and coming from a ride begins a new one. On a tie, the horse that was added to the stable later stays in.
- Horses and paddocks are never deleted. The bookings that a horse loses by leaving, or a paddock by being closed, don't come back if that's undone.

### Closures and stall rest
- A period closes a paddock or rests a horse, from a date and time to a later one, with an optional reason of up to 300 characters. It ends no later than the midnight that ends the 365th day ahead. Periods may overlap.
- Within its period, a closure cancels that paddock's time, even if it's spent on a ride, and a rest cancels that horse's paddock time and rides. Bookings are trimmed or split, and keep their notes. Any horse that's then alone stays in for just those minutes.
- With a closure, the manager may choose another paddock. Each day's canceled time moves there, with its notes, if all of it can be booked safely. Otherwise none of that day's moves.
- With a rest, the form names each horse that would be left alone, and offers every substitute that could cover a day, with most days first and then by name. An enemy of the resting horse is never offered or used. Each day, the chosen one joins the lonely horses for just the minutes needed, in place of its own paddock time, if that makes the whole day safe. Otherwise it isn't used that day.
- An owner's rest may keep in, or lend, only their own horses, and they're offered no other substitute. If it would leave someone else's horse alone, the form names that horse, with the first such day and its times, and says to ask a manager.
- A period's list goes by day, and gives the paddock time that a substitute gives up as canceled. When a rest cancels only part of a ride, the list and the news give the times of that part.
- The limit of 24 bookings in a day holds for a move or a substitute, so a day on which a horse would be given more isn't moved or covered. It never stops a period from splitting a booking.
- A save, a request or a yes that asks for time within a period is refused, giving the overlap. Other times and paddocks are suggested.
- A period that isn't over can be lifted from now on, which brings back no booking. The page offers "Lift" only to someone who may, and asks them to confirm it.
- When a period is set, an owner gets one item of news and one mail for each horse of theirs that's rested or whose bookings change. When it's lifted, the rested horse's owner gets one item without mail, or for a closure, everyone who owns a horse that's still at the stable. Nobody is told of a period that they set or lift themselves.
- When an owner sets or lifts a rest, each manager who can sign in gets one item of news, without mail. It names the owner, the horse and the period.

### Reading the calendar
- Every bar's times can be read without hovering, on a phone too. Where a bar is too short for them, they're written below it. So is each warning that a horse is another's only company.
- In a paddock's lane, a ride is drawn only where it takes the horse out of that paddock, but the times written for it are those of the whole ride.
- Paddock time that rides cover completely has a dashed bar below them, for whoever can change it, until it's over.
- Each day's calendar shades the closures and lists the resting horses, with times and reasons. The list of paddocks, and each horse's page, show the periods that aren't over.
- At the gates, a horse that enters a paddock at the minute that enemies leave it, even at midnight, has them all named: "Duke to Meadow, once Juniper is out", or "once Biscuit and Juniper are out". Such lines come after the others for that time, and each group is in order of name.
