# Turnout

Turnout is a paddock calendar for a boarding stable. Some horses panic when they're left alone, and some fight, so one owner's ride or booking can hurt another owner's horse. Turnout notices that before it's booked, and suggests a way round it.

The manager lists the paddocks and the horses, noting which horses fight and which need company. Owners book paddock time and rides, and the calendar draws each paddock's day. A manager can also close a paddock for a while, and a manager or a horse's owner can put it on stall rest. NOTES.md has the rules.

## Your first ride
Start the server from this folder. You need Stet, and Node 22.15 or later.

    ADMIN_EMAIL=you@example.com ADMIN_PASSWORD=a-long-password stet run --watch

Open http://127.0.0.1:8081, and sign in with that address and password. You're now the manager of an empty stable.

1. Under "Set up your stable", type a nearby city, pick its time zone from the list, and press **Set the clock**.
2. Go to **Paddocks**, and press **Add a paddock**. Name it Orchard, and press **Add**.
3. Go to **Horses**, and use **Add a horse** to add Biscuit, Juniper and Willow, each with Manager as its owner. For Willow, tick **Panics when alone, and needs company**.
4. Go to **Calendar**, and press the arrow to the right of the week, so that none of the day has passed.
5. Press **Book** on the Orchard's card, choose Juniper, and press **Book it**. Then do the same for Willow. Both are now out from 9am to 3pm.
6. Press **Book a ride**, and choose Juniper. The ride can't be booked, and the form says why:

   > Willow would be alone in Orchard, 10am–11am.

7. Under "Ways to make it work", press **Biscuit comes for company**. The form now says:

   > Nobody is left alone, and no enemies meet.

8. Press **Book it**. The calendar shows Juniper's ride, with Biscuit in the Orchard for that hour.

In a real stable, you'd first invite the owners from **People**, and give them their horses. `stet run` prints each invitation's mail, with its link. If the substitute is someone else's horse, the button asks its owner for that favor, and their yes books the substitute and the ride together. Managers can demote or disable each other.

## What's proved, and what's only tested
A proof covers every input, and a test covers the inputs that it tries. Below, a *favor* is a substitute's visit or a stay in the barn, a *yes* is an owner's agreeing to one, and a *period* is a closure or a rest.

All the proofs are about the server, and say what a change may do. They take the stable's time as given. So they say nothing of the page, of what an earlier release saved, or of a server whose own clock is set back.

### Proved
**The horses are safe.** The first two hold for every minute still to come, on each day that a save or an edit affects. The check behind them is also proved to pass every safe day.
- A horse that needs company is never alone, enemies never share a paddock, and no paddock is too full.
- No horse is booked in two paddocks or on two rides at once, or after it has left, or in a closed paddock.
- Nothing is booked in a paddock during its closure, or for a horse during its rest.

**People change only what they may.**
- A horse's bookings are changed only by its owner, by a manager, or by a yes to just what its owner asked for.
- Only a manager can change the horses, the paddocks or the time zone.
- An owner never sets or lifts a closure, or a rest for a horse that isn't theirs.
- Only a manager can lift a rest that a manager set.
- No invitation or renaming gives someone another person's name.
- Nobody can change booked time that has passed, the note of a booking that's over, or the part of a period that has passed, with its reason. That holds even if they change the time zone.

**A change does what was asked for and shown.**
- A save or a yes books just the times that were asked for, and changes no other day. A favor takes the place of any paddock time that its horse had then.
- A favor takes only paddock time that's in the list sent with it, by day, paddock and minute.
- An edit to a horse or a paddock cancels only time that's in the list sent with it.
- A period cancels, moves and lends only time that's in the list sent with it, and changes no booked minute outside it.
- A period is saved as it was asked for, less any part that has passed.
- Lifting a period keeps just the part that has passed, and changes no booking and no other period.

**Requests end, and stay private.**
- A request ends for good once a change makes the asker's own half impossible on its first day, and a yes then changes nothing. Other changes to the bookings leave it waiting.
- No new request goes to someone who's disabled, or hasn't accepted their invitation.
- The code that reads a request for someone gives it only to its two owners and the managers. The code that reads news gives it only to the person it's for.
- The news that a request has ended goes only to its two owners.
- Nothing else that an owner can look up depends on requests or news. Anyone else who tries to answer or withdraw a request is refused as if there were none.

### Checked on every call
- A suggestion is safe on its first day, and books no time within a period. One for paddock time gets the horse into the paddock.
- A request is made in the asker's own name, and is never edited.

### Only tested
- **The page** is only tested. That includes that a form sends what was typed, that it shows the list that it sends back, and that the lines at the gates name each enemy that's leaving.
- **The answers** are only tested: that a good change is accepted, what a refusal says, and who gets which news and mail.
- **People acting at once** keep the rules because the store makes one change at a time. Races test that, in simulation and on the built server.
- **For a save,** tests cover which days a repeat skips, which days use the favor, and that the note is kept. They also check that a favor's list has the right notes, and nothing that it wouldn't take.
- **For suggestions,** tests cover which are found, and that an owner isn't offered the horse of someone who can't answer.
- **For an edit,** tests check that it always finds time to cancel, that it takes only unsafe time, and whose it takes. They also check that no two horses or paddocks share a name.
- **For a period,** tests cover which time within it changes, that notes are kept, which substitutes are offered, and the limits on its dates. They also check that a rest from an earlier release counts as a manager's.
- **For requests,** tests cover working out which are impossible. They also check that no secret slips out through the inbox's lists, the reply to any other change, a manager's own screens, or the list of who can answer.
- **The stable's time** is worked out from its zone by code that's only tested.

## Known problems
Reviews found these, and a user could still meet each one.
- An owner can't rest the only companion of someone else's nervous horse, unless another horse of their own can stand in. The form says to ask a manager, but no manager is told, and the horse stays booked to go out.
- A late yes to moving a ride can swap the whole ride for the few minutes that are left of the new one. The news still gives the times that were asked for.
- If a repeat's first day has already begun, its substitute is offered only from now on. That's too late on the other days, so they're skipped.
- Inviting someone at an address that's still invited replaces the first person, with no warning. The second gets the first one's horses.
- Two people can have names that only look alike, as when one has two spaces in the middle. A manager whom ADMIN_EMAIL adds is called "Manager" even if someone has that name, and people who already share a name keep it.
- An owner who sets and lifts a rest 50 times pushes out all of a manager's unread news.
- The news of an edit can read as if a ride were canceled, when only the paddock time round it was. A rest's list gives two back-to-back rides as one.
- A horse that leaves during a rest stays under "On stall rest" until the rest ends or is lifted.
- On a slow line, a date that's typed quickly into the calendar's date field can be left with a year such as 0027, though the calendar goes to the right day.
- A long link in a request's message or a horse's note makes that screen wider than a phone.
- A very large stable may be unable to note a feud or a need for company. With 100 horses in two fields, booked three times a day for a year, the edit runs out of time and has no smaller steps. A year's closure for 80 horses is shown, and then refused as "too large".
- If the data file has been cut short, the server starts with what's left, and says so only in its log.

Setting the server's clock back has problems of its own, which are described below.

## How large it can get
A manager's edit checks every day that's booked, and nobody can save meanwhile. With 100 horses in five fields, booked three times a day for 12 weeks, that takes two or three seconds. It grows with the days and the size of the herds, and the server refuses it after ten seconds. It also refuses an edit that would cancel more than about 90,000 separate stretches of time, which then has to be made in steps, as by shrinking a paddock before closing it.

Setting a period checks only the days that it changes. With 100 horses booked every day for a year, showing or saving a year's closure or rest takes about 3.5 seconds, and test/long_periods.py tries that if you set `MONTHS=13`. The list that's shown has to fit in a request, which is about 27,000 lines of one horse on one day, so a longer closure of a very large herd has to be set as two.

Each save also looks at every waiting request and every period, including those that are over. That adds a millisecond or two for a thousand requests, and about one for 2,000 periods. Nothing limits how many rests an owner sets.

## Changing the time zone
Set the zone before anything else. A change is refused while a booking, a closure or a rest covers any time between the old time on the clock and the new. So a wrong zone can only be put right in a gap that's as long as the difference. A stable in Sydney that was left on UTC needs ten or eleven clear hours, which it's likeliest to find just before the morning's first booking.

During a long closure or rest, the zone can't be changed to one that shows another time. Wait until it's over, or lift it and set it again afterward. To put the clock back, it also has to have been over for as long as the difference.

## If the server's clock is set back
The app follows it, since never going back would lock the calendar after a clock that ran fast. The time in between can then be changed again. If it's unsafe by what the manager has noted since, today's bookings, and any period that would change them, are refused until any edit to the yard cancels it. That includes adding a horse or a paddock, which shows no list of what it cancels.

## Working on it
    stet test              # runs the tests. With --scripts, it also tries the built server, which needs Python 3
    stet prove             # runs the proofs
    stet accept            # records the saved types, after they change
    stet release           # writes the server, with the page in it, to out/

share/ has what both sides use: the yard, bookings, plans, the safety check and the wording. site/ is the page, which starts in site/src/app.stet. src/ is the server, where access.stet says who may do what, and each kind of change has a few files.

| Change | Its calls | What it does to the days | What it lists first |
|-|-|-|-|
| A booking or a yes | bookings, requests, previews | planning, day_edits | favor_effects |
| A manager's edit | horses, paddocks, time_zone, recalls | yard_edits, settling | edit_effects |
| A closure or a rest | periods | period_days, clearing, owner_rests | period_effects |

shown_lists.stet checks all three lists, and endings.stet ends the requests that a change overtakes. remedies.stet looks for suggestions, and substitutes.stet for horses that could cover a rest.

To find what keeps a rule of NOTES.md, look for its number at `State.rules` in src/state.stet. share/promises.stet says what "safe" means, and share/meanings.stet what it means to carry out a plan, be within a period, or keep the past. src/privacy.stet has the proofs about secrets.

The tests' horses, dates and plans are in share/examples.tests, and their stables and steps are in src/testing. Saves, repeats, periods, the ending of requests, and who makes room in a paddock that has shrunk are tested against slow, plain models. src/first_ride.tests follows the example above, and src/looks.tests measures in Chromium that times and warnings can be read at each width.

src/access.tests tries every route as the wrong person, and searches for a series of requests that breaks a rule. That search takes about a quarter of an hour with `--thorough`. A plain `stet test` runs a short one, and lists the routes that it missed.

To see a realistic day, run this and open tmp/screenshots/day.png:

    echo 'busy_stable().bo.open_tab("/").screenshot("day")' | stet eval src/main.stet

The page uses Stet's look, data table, dialogs, toasts, tooltips, comboboxes, icons and avatars. The timelines are drawn by hand, since no part draws one. The lists of paddocks and people are short and have no columns to sort, so they're the look's lists and not data tables. So are the periods, and the days that one would change. Substitutes are radio buttons and not a combobox, so that their order and their days show at once.

## Putting it online
Stet's pages and `stet deploy` are experimental, so try a release in your people's browsers before you rely on it.

For a hosting service, run `stet release --verify --target x86_64-linux-gnu` and then `stet deploy docker`, which adds a Dockerfile and out/backup. Ship everything in out/, and give it these settings. `stet help deploy` lists the other kinds of host, and `stet doc SERVER-DEFAULTS` has the server's limits.
- HOST=0.0.0.0 serves other machines, and PORT is 8080 by default. HOSTS lists the names that people call it by, separated by commas, such as notes.example.com or a router's nas.lan or nas.fritz.box. The server refuses any other, apart from an address or a local name such as localhost.
- STET_BEHIND_PROXY=https says that a proxy in front of it handles TLS. With no proxy, as on a local network, set it to `none`. Passwords and cookies then travel unencrypted.
- DATA is the folder that it saves in, which has to be on a disk that lasts. After the first start, set DATA_THERE=1, so that it won't start empty if that disk is missing. Back it up with `out/backup --from FOLDER --to NEW_FOLDER`, and never with cp.
- ADMIN_EMAIL and ADMIN_PASSWORD add the first manager. Use an address that's yours, since its mail can reset the password. If no manager can sign in, a new address adds another.
- SMTP is the mail relay's HOST:PORT, and SMTP_LOGIN is user:password@HOST if it needs a login. MAIL_FROM is the sender's address, and SITE_URL is where a mail's links lead. Without mail, nobody can be invited.
