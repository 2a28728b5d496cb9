# Reviews

## 2027-01-09, at 3cb253b
I found two small bugs. Nothing that I tried left a nervous horse alone, put enemies together, or changed a horse's bookings without its owner or a manager.

**What I tried.** On the built server, a manager and three owners took 6,400 random steps at once: bookings, favors, rests, closures, feuds and sales, with odd text. I checked every minute by a count of my own, and again after a kill. I also tried calls from a visitor, two managers demoting each other, and 100 horses booked for a year. In scenes I tried an owner's rest with a lost reply and a reload, two managers editing one feud, forms left open, late answers, odd addresses and names, the end of summer time, changes of zone, and a phone's screen. I didn't try a real mail relay.

### Bugs
1. **Shrinking a paddock can cancel the wrong horse's time.**
   - Input: the Orchard holds three. Tomorrow Juniper and Willow each have it for 8am–12pm and again for 12pm–4pm, so neither leaves all day. Biscuit has it for 10am–4pm. The manager changes it to hold two.
   - Right answer: Biscuit loses 10am–4pm, and nobody else loses anything. NOTES.md says that "the last to arrive" stays in, and that's what happens if the other two each have one booking for 8am–4pm.
   - What it did: it listed, and then canceled, Biscuit's 10am–12pm and **Willow's 12pm–4pm**. So at noon Willow, who has been out since 8am, is brought in to make room for Biscuit.
   - With a ride: Juniper has the Orchard for 8am–4pm but is ridden for 8am–12pm, so she first gets there at noon. Biscuit has it for 10am–4pm. Changing it to hold one lists Biscuit's 12pm–4pm to be canceled, and not Juniper's.
2. **A change of time zone can erase the part of a rest that has passed, or bring back one that was lifted.**
   - Input: the stable's clock is on UTC, and nothing is booked today. The manager rests Duke for 5pm–8pm. At 7pm they set the zone to America/Sao_Paulo, where it's 4pm, and lift the rest.
   - Right answer: the two hours that he has rested stay on the calendar. Rule 7 of NOTES.md says that nobody can change what has happened, "even by changing the time zone", and that lifting keeps the part that has passed.
   - What it did: the day shows no rest at all.
   - In the other order, lifting at 7pm and then setting the zone, the lifted rest is in force again. Cy's ride for 5pm–6pm is refused with "Duke is on stall rest, 5pm–6pm."
   - NOTES.md also says that periods "never block a change of zone", so one of the two rules may have to give.

### For the owner to decide
Each of these looks deliberate or is a known limit. I saw each one happen, and each could hurt someone.
- **An owner can't rest a nervous horse's only companion,** unless another horse of their own can stand in. Juniper is Willow's only company, and Bo rests her for two days. The form says to ask a manager, and saves nothing. Juniper stays on the list to be turned out, and no manager is told that he tried. That's the evening call from the vet that the ticket describes. It's the first open question in NOTES.md.
- **A yes can remove the helper's own booking without showing it.** Biscuit has the Meadow for 10am–11am, noted "Farrier". Bo asks for him in the Orchard at that hour, and Cy's card doesn't mention the Meadow. If the request repeats for a week and the Meadow booking is on its third day, Cy's yes removes that booking, and he gets no news of it.
- **A very large stable can't note a new feud.** With 100 horses in two fields of 50, booked three times a day for a year, saving a feud or "needs company" is refused after ten seconds with "ask for less at once". There's no smaller step, so the enemies stay booked together. With five fields of 20, a feud is saved in 7 seconds.
- **Two people can have names that look the same.** With Bo named "Bo Smith", Cy can become "Bo  Smith", with two spaces, and the list of horses gives "Bo Smith" for both. "Bo" with a zero-width space after it, or with a Cyrillic o, is accepted beside "Bo" too.
- **One owner can push out a manager's unread news.** After Bo set and lifted a rest 50 times, the news that Cy had rested Biscuit was gone. That news is never mailed.
- **A rest's list can give times that aren't a whole ride's,** though the ticket asks for those everywhere. A rest from 6pm lists a ride for 5pm–7pm as 6pm–7pm, which is the second open question in NOTES.md. Two rides, for 5pm–6pm and 6pm–7pm, are listed as one for 5pm–7pm.
- **A year's closure for 80 horses is shown, and then can't be saved.** The refusal is "the request is too large", and doesn't say to set it as two, as README.md does.
- **If the server's clock is set back, adding a paddock can cancel time that has happened.** Biscuit was out alone for 10am–11am, and at noon was noted as needing company. With the clock back at 9:30am, Bo's unrelated ride for that day was refused. Adding a paddock then canceled Biscuit's hour, with no list shown.

## 2027-01-09, a second review, at 2e5cce4
I looked where the review above didn't, and found two bugs, both in the page. The first can leave enemies booked together. I found none in the server. The code hasn't changed since that review, so its two bugs are still open.

**What I tried,** all on the built server:
- **Chromium, with real keys and clicks:** half-filled forms, double clicks on Yes, No, Dismiss and Disable, a slow line, a phone, a device in another zone, Back after signing out, being disabled with a tab open, and a restart with a form open.
- **Mail over SMTP, to a relay of my own:** a full mailbox among good ones, a kill with mail waiting, odd text and addresses, 80 invitations in a row, and a reset link used twice.
- **Saved data:** a stable made by the build of daae480, and upgraded through 5faa111 and 06ed377 to this one, lost nothing. A rollback and a second server on the same folder are refused. With its file cut in half, the server starts with what's left, and says so only in its log.
- **Settings and size:** ADMIN_EMAIL set to a member's address, several forms of SITE_URL, 598 time zones, 1,100 people, 5,000 rests by one owner, and a manager's forms with 100 horses booked for 12 weeks.

I didn't try a relay that needs TLS or a login, a proxy, out/backup, or any other browser.

### Bugs
1. **A feud that's typed into "Fights with" is dropped without a word, unless it's also picked from the list.**
   - Input: Duke and Biscuit both have the Orchard for 9am–3pm. The manager presses Edit for Biscuit, and types "Duke" in "Fights with", whose hint is "Type a horse's name". They click in Note, and press Save. The form still reads "Fights with: Duke" as they do.
   - Right answer: the feud is noted, after showing the time that it cancels, or else the save is refused until the name is picked or cleared. SPEC.md says that the manager notes which horses fight, and that enemies never share a paddock.
   - What it did: the dialog closed as for any good save, and no feud was saved. **The two stayed booked together, and could be booked together again the next day.** The only sign is an empty cell in the list of horses.
   - The same happens after Tab, on going straight to Save, in "Add a horse", and to a second name that's typed after the first was picked. Pressing Enter or clicking the option does note the feud.
2. **On a slow line, the calendar's date field ends up with the wrong year.** This one is small.
   - Input: with 300 ms of delay, type 12252027 in "Go to a date", at four keys a second or faster.
   - Right answer: the field reads 12/25/2027, as it does on a fast line.
   - What it did: the calendar went to the right day, but the field was left at 12/25/0027. With the year like that, stepping the day by the arrow keys changes the field and not the calendar.

### For the owner to decide
I saw each of these happen. Each is allowed by NOTES.md, or isn't covered by it.
- **"At the gates" can list a horse going in before its enemy comes out.** Juniper has the Meadow until 10am, and Duke from 10am. The list for 10am is "Duke to Meadow" and then "Juniper to the barn", with no warning. Someone who works down it puts the two together.
- **A late yes can swap a whole ride for a few minutes of one.** Bo's request was to move Juniper's 4pm–5pm ride to 9:47am–10:48am, and Cy agreed at 10:46am. The 4pm ride was canceled, and she got 10:46am–10:48am. Bo's news said that she has a ride for 9:47am–10:48am.
- **One's own substitute loses its booking unseen too,** as a helper's does in the review above. Cy picks "Biscuit comes for company" for Duke's ride. Biscuit's hour in the Meadow, noted "Farrier", is removed, and the form never mentions the Meadow.
- **Inviting a second person at an address that's still invited replaces the first.** Eve is invited as a manager, and given Star. Inviting Fay as an owner at the same address, as a family might, renames Eve to Fay and demotes her, with no warning. Star is then listed as Fay's.
- **A repeat with a substitute skips every later day, if its first has begun.** At 10:46am, Pepper is to go out from 10:41am, daily for four weeks. The substitute is offered from 10:46am on every day, so the form lists the other 27 as skipped, with Pepper alone for five minutes.
- **The news of an edit can read as if a ride were canceled.** Biscuit has the Meadow for 9am–3pm and a ride at 10am, and the Meadow is closed until further notice. Cy is told that "Biscuit is no longer booked 9am–3pm", but the ride stands.
- **A horse that leaves during a rest stays under "On stall rest"** on everyone's calendar, until the rest ends or is lifted.
- **A long link in a request's message, or in a horse's note, makes that screen wider than a phone.** A 114-character message made the inbox 506 pixels wide on a screen of 375.
