# Turnout

A boarding stable's paddock calendar. The manager lists the paddocks and the horses, noting which horses fight and which panic when alone. Owners book paddock time and rides, and the calendar draws each paddock's day.

If a ride would take away a nervous horse's only companion, the app names that horse, draws the gap, and suggests a substitute or another time. If the substitute is someone else's, one press asks its owner, and their yes books the substitute and the ride together. Any paddock time that the substitute would give up is listed first.

A manager can also close a paddock for a while, from the list of paddocks, or put a horse on stall rest, from its page. The herd can move to another paddock, or a substitute stand in, and the form first shows what that does to each day. An owner can rest their own horse in the same way, unless that would leave someone else's horse alone, and the managers are told. NOTES.md has the rules.

## Starting it
    ADMIN_EMAIL=you@example.com ADMIN_PASSWORD=a-long-password stet run --watch

Open http://127.0.0.1:8081 and sign in as that manager. The first screen lists what to set up. Everyone else joins by invitation, and `stet run` prints each mail with its link. It needs Node 22.15 or later. Managers can demote or disable each other.

    stet test              # the tests. With --scripts, also the built server, which needs Python 3
    stet prove             # the proofs
    stet accept            # records the saved types, after they change
    stet release           # writes the server, with the page in it, to out/

## What's proved, and what's only tested
Each rule in bold is **proved** of the server, for every input, unless its entry says otherwise. These gaps apply to them all:
- Nothing about the page is proved. So it's only tested that a form sends what was typed, and shows the list that it sends back.
- The proofs say what a change may do. That a good change is accepted, what a refusal says, and who gets which news and mail, is only tested.
- They take the stable's time as given. Working that out from its zone is only tested, and setting the server's own clock back isn't covered.
- They're about changes, so they say nothing of what an earlier release saved.

### Keeping the horses safe
- **A horse that needs company is never alone, enemies never share a paddock, and no paddock is too full.** Nor is a horse booked in two paddocks or on two rides at once, or after it has left, or in a closed paddock. That holds for every minute still to come, because each save and edit checks the days that it affects. The check is also proved to pass every safe day.
- **Nothing is booked in a paddock during its closure, or for a horse during its rest.**
- **A save or a yes books just the times that were asked for, and changes no other day.** A favor takes the place of any paddock time that its horse had then. Which days a repeat skips, which use the favor, and that the note is kept, is only tested.
- **A favor takes from its horse only paddock time that's in the list sent with the save or the yes,** by day, paddock and minute. That the list has the right notes, and nothing that the favor wouldn't take, is only tested.
- At the gates, a line names each enemy that's just leaving the paddock that it sends a horse into. That's only tested, on drawn days.
- A suggestion is safe, and books no time within a closure or a rest. One for paddock time gets the horse into the paddock. That's checked on every call, for a repeat's first day only. Which suggestions are found is only tested.
- The rules hold when people act at once, because the store makes one change at a time. That's only tested, by races in simulation and on the built server.

### Who may change what
- **Only its owner or a manager can change a horse's bookings,** even by setting a rest. The one exception is another owner's yes, which saves the change that the horse's owner asked for. That a request is made in one's own name, and never edited, is checked on every change.
- **Only a manager can change the horses, the paddocks or the time zone.**
- **An owner never sets or lifts a closure, or a rest for a horse that isn't theirs.**
- **Only a manager can lift a rest that a manager set.** That a rest from an earlier release counts as a manager's is only tested.
- **Nobody can change booked time that has passed,** even by changing the time zone. A booking that's over keeps its note too.
- **Nobody can change the part of a closure or a rest that has passed,** or its reason, even by changing the time zone.
- **Nobody is given another person's name.** Capitals, and spaces at either end, don't count. Names that only look alike aren't caught, as when one has two spaces in the middle. People who already share a name keep it, and a manager whom ADMIN_EMAIL adds may share "Manager".

### Edits, closures and rests
- **An edit to a horse or a paddock cancels only time that the manager was shown.** That it always finds time to cancel, that it takes only unsafe time, and which horse's it takes, is only tested.
- **A closure or a rest cancels, moves and lends only time that was shown, and changes no booked minute outside it.** Which time within it changes, that notes are kept, and which substitutes are offered, is only tested.
- **It's saved as it was asked for, less any part that has passed.** The limits on its dates are only tested.
- **Lifting it keeps just the part that has passed,** and changes no booking, and no other closure or rest.

### Requests and news
- **A request ends for good once a change makes the asker's own half impossible, and a yes then changes nothing.** Other changes to the bookings leave it waiting, so a late yes can still book it. Only a repeat's first day counts, and working out what's impossible is only tested.
- **No new request goes to someone who's disabled, or hasn't accepted their invitation.** That their horses are left out of an owner's suggestions is only tested.
- **A request is seen only by its two owners and the managers, and news only by the person it's for.** That's proved of the code that reads them for someone, and of the news that a request has ended. It's also proved that nothing else an owner can look up depends on them, and that anyone else who tries to answer or withdraw a request is refused as if there were none. It's only tested that nothing slips out through the inbox's lists, the reply to any other change, a manager's own screens, or the list of who can answer.

### Where the proofs and tests are
share/promises.stet says what "safe" means, and share/meanings.stet what it means to carry out a plan, be within a closure or a rest, or keep the past. `State.rules` in src/state.stet applies them to each change, and src/privacy.stet has the proofs about secrets.

Saves, repeats, closures, rests, the ending of requests, and who makes room in a paddock that has shrunk are tested against slow, plain models. The page's tests read back the lanes, the moves, the warnings, the suggestions, what a favor takes, and the closures and rests. src/looks.tests measures in Chromium that times and warnings can be read at each width.

src/access.tests tries every route as the wrong person, and searches for a series of requests that breaks a rule. That search takes about a quarter of an hour with `--thorough`. A plain `stet test` runs a short one, and lists the routes that it missed.

## How large it can get
A manager's edit checks every day that's booked, and nobody can save meanwhile. With 100 horses in five fields, booked three times a day for 12 weeks, that takes two or three seconds. It grows with the days and the size of the herds, and the server refuses it after ten seconds. It also refuses an edit that would cancel more than about 90,000 separate stretches of time, which then has to be made in steps, as by shrinking a paddock before closing it.

Setting a period checks only the days that it changes. With 100 horses booked every day for a year, showing or saving a year's closure or rest takes about 3.5 seconds, which `MONTHS=13` has test/long_periods.py try. The list that's shown has to fit in a request, which is about 27,000 lines of one horse on one day, so a longer closure of a very large herd has to be set as two.

Each save also looks at every waiting request and every period, including those that are over. That adds a millisecond or two for a thousand requests, and about one for 2,000 periods. Nothing limits how many rests an owner sets.

## Changing the time zone
Set the zone before anything else. A change is refused while a booking, a closure or a rest covers any time between the old time on the clock and the new. So a wrong zone can only be put right in a gap that's as long as the difference. A stable in Sydney that was left on UTC needs ten or eleven clear hours, which it's likeliest to find just before the morning's first booking.

During a long closure or rest, the zone can't be changed to one that shows another time. Wait until it's over, or lift it and set it again afterward. To put the clock back, it also has to have been over for as long as the difference.

## If the server's clock is set back
The app follows it, since never going back would lock the calendar after a clock that ran fast. The time in between can then be changed again. If it's unsafe by what the manager has noted since, today's bookings, and any period that would change them, are refused until any edit to the yard cancels it. That includes adding a horse or a paddock, which shows no list of what it cancels.

## Finding your way
- share/ has what both sides use: the yard, bookings, plans, the safety check and the wording.
- src/ is the server. day_edits.stet applies a plan to a day, planning.stet saves it if it's safe, endings.stet ends the requests that it overtakes, remedies.stet looks for suggestions, favors.stet lists what a favor takes, settling.stet mends days after a manager's edit, periods.stet sets and lifts closures and rests, clearing.stet works out what one makes of a day, and access.stet says who may do what.
- site/ is the page, which starts in site/src/app.stet.
- To see a realistic day, run this and open tmp/screenshots/day.png:

      echo 'busy_stable().bo.open_tab("/").screenshot("day")' | stet eval src/main.stet

The page uses Stet's look, data table, dialogs, toasts, tooltips, comboboxes, icons and avatars. The timelines are drawn by hand, since no part draws one. The lists of paddocks and people are short and have no columns to sort, so they're the look's lists and not data tables. Nor do the periods, or the days that one would change. Substitutes are radio buttons and not a combobox, so that their order and their days show at once.

## Putting it online
Stet's pages are experimental, and `stet doc KNOWN.pages` lists their known bugs.

For a hosting service, run `stet release --verify --target x86_64-linux-gnu` and then `stet deploy docker`, which adds a Dockerfile and out/backup. Ship everything in out/, and give it these settings. `stet doc DEPLOY BACKUPS` has the rest.
- HOST=0.0.0.0 serves other machines, and PORT is 8080 by default. HOSTS lists the names that people call it by, separated by commas, such as notes.example.com or a router's nas.lan or nas.fritz.box. The server refuses any other, apart from an address or a local name such as localhost.
- STET_BEHIND_PROXY=https says that a proxy in front of it handles TLS. With no proxy, as on a local network, set it to `none`. Passwords and cookies then travel unencrypted.
- DATA is the folder that it saves in, which has to be on a disk that lasts. After the first start, set DATA_THERE=1, so that it won't start empty if that disk is missing. Back it up with `out/backup --from FOLDER --to NEW_FOLDER`, and never with cp.
- ADMIN_EMAIL and ADMIN_PASSWORD add the first manager. Use an address that's yours, since its mail can reset the password. If no manager can sign in, a new address adds another.
- SMTP is the mail relay's HOST:PORT, and SMTP_LOGIN is user:password@HOST if it needs a login. MAIL_FROM is the sender's address, and SITE_URL is where a mail's links lead. Without mail, nobody can be invited.
