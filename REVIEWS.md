# Reviews

## 2027-01-09, at 3cb253b
I found two small bugs. Nothing that I tried left a nervous horse alone, put enemies together, or changed a horse's bookings without its owner or a manager.

**What I tried.** On the built server, a manager and three owners took 6,400 random steps at once: bookings, favors, rests, closures, feuds and sales, with odd text. I checked every minute by a count of my own, and again after a kill. I also tried calls from a visitor, two managers demoting each other, and 100 horses booked for a year. In scenes I tried an owner's rest with a lost reply and a reload, two managers editing one feud, forms left open, late answers, odd addresses and names, the end of summer time, changes of zone, and a phone's screen. I didn't try a real mail relay.

### Bugs
1. **Shrinking a paddock can cancel the wrong horse's time.**
   - Input: the Orchard holds three. Tomorrow Juniper and Willow each have it for 8am–12pm and again for 12pm–4pm, so neither leaves all day. Biscuit has it for 10am–4pm. The manager changes it to hold two.
   - Right answer: Biscuit loses 10am–4pm, and nobody else loses anything. NOTES.md says that "the last to arrive" stays in, and that's what happens if the other two each have one booking for 8am–4pm.
   - What it did: it listed, and then canceled, Biscuit's 10am–12pm and **Willow's 12pm–4pm**. So at noon Willow, who has been out since 8am, is brought in to make room for Biscuit.
   - With a ride: Juniper has the Orchard for 8am–4pm but is ridden for 8am–12pm, so she first gets there at noon. Biscuit has it for 10am–4pm. Changing it to hold one lists Biscuit's 12pm–4pm to be canceled, and not Juniper's.
2. **A change of time zone can erase the part of a rest that has passed, or bring back one that was lifted.**
   - Input: the stable's clock is on UTC, and nothing is booked today. The manager rests Duke for 5pm–8pm. At 7pm they set the zone to America/Sao_Paulo, where it's 4pm, and lift the rest.
   - Right answer: the two hours that he has rested stay on the calendar. Rule 7 of NOTES.md says that nobody can change what has happened, "even by changing the time zone", and that lifting keeps the part that has passed.
   - What it did: the day shows no rest at all.
   - In the other order, lifting at 7pm and then setting the zone, the lifted rest is in force again. Cy's ride for 5pm–6pm is refused with "Duke is on stall rest, 5pm–6pm."
   - NOTES.md also says that periods "never block a change of zone", so one of the two rules may have to give.

### For the owner to decide
Each of these looks deliberate or is a known limit. I saw each one happen, and each could hurt someone.
- **An owner can't rest a nervous horse's only companion,** unless another horse of their own can stand in. Juniper is Willow's only company, and Bo rests her for two days. The form says to ask a manager, and saves nothing. Juniper stays on the list to be turned out, and no manager is told that he tried. That's the evening call from the vet that the ticket describes. It's the first open question in NOTES.md.
- **A yes can remove the helper's own booking without showing it.** Biscuit has the Meadow for 10am–11am, noted "Farrier". Bo asks for him in the Orchard at that hour, and Cy's card doesn't mention the Meadow. If the request repeats for a week and the Meadow booking is on its third day, Cy's yes removes that booking, and he gets no news of it.
- **A very large stable can't note a new feud.** With 100 horses in two fields of 50, booked three times a day for a year, saving a feud or "needs company" is refused after ten seconds with "ask for less at once". There's no smaller step, so the enemies stay booked together. With five fields of 20, a feud is saved in 7 seconds.
- **Two people can have names that look the same.** With Bo named "Bo Smith", Cy can become "Bo  Smith", with two spaces, and the list of horses gives "Bo Smith" for both. "Bo" with a zero-width space after it, or with a Cyrillic o, is accepted beside "Bo" too.
- **One owner can push out a manager's unread news.** After Bo set and lifted a rest 50 times, the news that Cy had rested Biscuit was gone. That news is never mailed.
- **A rest's list can give times that aren't a whole ride's,** though the ticket asks for those everywhere. A rest from 6pm lists a ride for 5pm–7pm as 6pm–7pm, which is the second open question in NOTES.md. Two rides, for 5pm–6pm and 6pm–7pm, are listed as one for 5pm–7pm.
- **A year's closure for 80 horses is shown, and then can't be saved.** The refusal is "the request is too large", and doesn't say to set it as two, as README.md does.
- **If the server's clock is set back, adding a paddock can cancel time that has happened.** Biscuit was out alone for 10am–11am, and at noon was noted as needing company. With the clock back at 9:30am, Bo's unrelated ride for that day was refused. Adding a paddock then canceled Biscuit's hour, with no list shown.
