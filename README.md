# Turnout

A boarding stable's paddock calendar. The manager lists the paddocks and the horses, noting which horses fight and which panic when alone. Owners book paddock time and rides, and the calendar draws each paddock's day.

If a ride would take away a nervous horse's only companion, the app names that horse, draws the gap, and suggests a substitute or another time. If the substitute is someone else's, one press asks its owner, and their yes books the substitute and the ride together.

A manager can also close a paddock for a while, from the list of paddocks, or put a horse on stall rest, from its page. The herd can move to another paddock, or a substitute stand in, and the form first shows what that does to each day. An owner can rest their own horse in the same way, unless that would leave someone else's horse alone, and the managers are told. NOTES.md has the rules, and the questions that the brief left open.

## Starting it
    ADMIN_EMAIL=you@example.com ADMIN_PASSWORD=a-long-password stet run --watch

Open http://127.0.0.1:8081 and sign in as that manager. The first screen lists what to set up. Everyone else joins by invitation, and `stet run` prints each mail with its link. It needs Node 22.15 or later. Managers can demote or disable each other.

    stet test              # the tests. With --scripts, also the built server, which needs Python 3
    stet prove             # the proofs
    stet accept            # records the saved types, after they change
    stet release           # writes the server, with the page in it, to out/

## What's proved, and what's only tested
| Rule | How we know | Where that stops |
|-|-|-|
| A horse that needs company is never alone, enemies never share a paddock, no paddock is too full, no horse is booked twice, and nothing is booked for a horse that has left or in a closed paddock | **Proved** for every minute still to come, of each day that any mutation changes, and of every day after a horse, a paddock or the time zone is changed | It holds because each save and edit checks the days that it makes. That an edit always finds time to cancel, that it takes only unsafe time, and which horse's, is only tested |
| That check passes every day that's safe | **Proved** | That a safe booking is then accepted is tested against a model |
| A save or a yes books just what was asked for | **Proved** for each minute of its first day and of each repeat that isn't skipped, and no other day changes. A waiting request is proved to be the plan that was sent | Which later days are skipped, and which use the favor, is tested against a model. That it has the note that was typed is only tested |
| Nothing is booked in a paddock during its closure, or for a horse during its rest | **Proved** that no mutation books such a minute, or puts a period over one, and older data has no periods. It's also checked on every change | What a refusal says, and that time outside a period can still be booked, is tested, the second against a model |
| Setting or lifting a period changes no booked minute outside it | **Proved.** So is that the period saved is the part still to come of the one asked for, and that lifting keeps just the part that has passed, and changes no booking or other period | Which time within it is canceled, moved or lent, that notes are kept, and which substitutes are offered, is tested against a model. The limits on its dates are tested by examples |
| Setting a period cancels, moves and lends only time that was shown | **Proved,** of the list that the page sends back: each minute that goes is listed as canceled, or as moved to where it now is, and each that comes as moved or lent | That the page shows that list, and who gets news and mail, is only tested |
| Only its owner or a manager can change a horse's bookings, unless the owner has asked for that change and the other horse's owner agrees | **Proved** for every mutation, including an owner's rest | That a request is made in one's own name, and never edited, is checked on every change. That a rest which changes only the owner's horses gets past this check, and that only those are offered as substitutes, is tested against a model |
| A request ends when a save, a yes, a manager's edit, or a closure or rest makes the asker's half impossible, and a late yes changes nothing | **Proved:** a save, a yes, setting a period, and the step that ends each edit, end just the other requests that it makes impossible or would bring back, no mutation brings an impossible one back, and a yes to one is refused | The proofs share the code's test of what's impossible, which is tested against a model. That both owners get news and no mail, and what it says, is only tested |
| Nobody who's disabled, or hasn't accepted their invitation, is asked for a favor | **Proved** of a new request | That their horses are left out of an owner's suggestions, and that anyone else can be asked, is tested for each standing of an account |
| Nobody is given another person's name | **Proved** for every mutation | People who already share a name keep it, and a manager whom ADMIN_EMAIL adds may share "Manager". That a free name is accepted is only tested |
| Only a manager can change the horses, the paddocks or the time zone | **Proved** for every mutation | |
| An owner never sets or lifts a closure, or a rest for a horse that isn't theirs, and only a manager can lift a rest that a manager set | **Proved** for every mutation. So is that each period keeps the role of whoever set it | That an owner can set and lift their own, which buttons they're offered, which managers are told, and that an older rest is read as a manager's, is only tested |
| Nobody can change what has already happened | **Proved** for every mutation, even a change of time zone: the same booked minutes have passed before it and after, and a booking that's over keeps its times and its note | A booking's note can be changed until it's over. Setting the server's own clock back isn't covered |
| An edit to a horse or a paddock cancels only time that the manager was shown | **Proved,** of the list that the page sends back | That the page shows that list, and that the owners are told, is only tested |
| A request is seen only by the two owners and the managers, and news only by its owner | **Proved** of the two functions that show those rows, and of the one that writes the news of an ending. It's also proved that they make no difference to an owner's other queries, and that anyone else who answers or withdraws a request is refused as if there were none | The lists of requests and of news, a manager's own queries, the step that gives suggestions the list of who can answer, and the other mutations are tested, by playing a scene with and without the secret. So is a save or a yes that ends a request. Who gets mail is tested by examples |
| A refusal names the horse that would be alone, and when | Tested | It's proved when to refuse, but not what's said |
| A suggestion is safe and books no time within a period, and one for paddock time gets the horse into the paddock | Checked on every call | Which ones are found is only tested |
| The rules hold when people act at once | The store makes changes one at a time | Tested, in simulation and on the built server, where owners race each other, a yes, a manager's edit, a closure and a rest, with rests of their own, and for a name |

Every proof takes the stable's time as given. Working that out from its zone is only tested. The proofs are about changes, so they say nothing of rows that an earlier release saved.

share/promises.stet says what "safe" means, and share/meanings.stet what it means to carry out a plan, be within a period or keep the past. `State.rules` in src/state.stet applies them to each change, and src/privacy.stet has the proofs about secrets. Nothing about the page is proved. Its tests read back the lanes, the moves, the warnings, the suggestions and the periods, and src/looks.tests measures in Chromium that times and warnings can be read at each width.

src/access.tests tries every route as the wrong person, and searches for a series of requests that breaks a rule. That search takes about a quarter of an hour with `--thorough`. A plain `stet test` runs a short one, and lists the routes that it missed.

## How large it can get
A manager's edit checks every day that's booked, and nobody can save meanwhile. With 100 horses in five fields, booked three times a day for 12 weeks, that takes a second or two. It grows with the days and the size of the herds, and the server refuses it after ten seconds. It also refuses an edit that would cancel more than about 90,000 separate stretches of time, which then has to be made in steps, as by shrinking a paddock before closing it.

Setting a period checks only the days that it changes. With 100 horses booked every day for a year, showing or saving a year's closure or rest takes about 3.5 seconds, which `MONTHS=13` has test/long_periods.py try. The list that's shown has to fit in a request, which is about 27,000 lines of one horse on one day, so a longer closure of a very large herd has to be set as two.

Each save also looks at every waiting request and every period, including those that are over. That adds a millisecond or two for a thousand requests, and about one for 2,000 periods. Nothing limits how many rests an owner sets.

## If the server's clock is set back
The app follows it, since never going back would lock the calendar after a clock that ran fast. The time in between can then be changed again. If it's unsafe by what the manager has noted since, today's bookings, and any period that would change them, are refused until any edit to the yard cancels it. That includes adding a horse or a paddock, which shows no list of what it cancels.

## Finding your way
- share/ has what both sides use: the yard, bookings, plans, the safety check and the wording.
- src/ is the server. day_edits.stet applies a plan to a day, planning.stet saves it if it's safe, endings.stet ends the requests that it overtakes, remedies.stet looks for suggestions, settling.stet mends days after a manager's edit, periods.stet sets and lifts closures and rests, clearing.stet works out what one makes of a day, and access.stet says who may do what.
- site/ is the page, which starts in site/src/app.stet.
- To see a realistic day, run this and open tmp/screenshots/day.png:

      echo 'busy_stable().bo.open_tab("/").screenshot("day")' | stet eval src/main.stet

The page uses Stet's look, data table, dialogs, toasts, tooltips, comboboxes, icons and avatars. The timelines are drawn by hand, since no part draws one. The lists of paddocks and people are short and have no columns to sort, so they're the look's lists and not data tables. Nor do the periods, or the days that one would change. Substitutes are radio buttons and not a combobox, so that their order and their days show at once.

## Putting it online
Stet's pages are experimental, and `stet doc KNOWN.pages` lists their known bugs.

For a hosting service, run `stet release --verify --target x86_64-linux-gnu` and then `stet deploy docker`, which adds a Dockerfile and out/backup. Ship everything in out/, and give it these settings. `stet doc DEPLOY BACKUPS` has the rest.
- HOST=0.0.0.0 serves other machines, and PORT is 8080 by default. HOSTS lists the names that people call it by, separated by commas, such as notes.example.com or a router's nas.lan or nas.fritz.box. The server refuses any other, apart from an address or a local name such as localhost.
- STET_BEHIND_PROXY=https says that a proxy in front of it handles TLS. With no proxy, as on a local network, set it to `none`. Passwords and cookies then travel unencrypted.
- DATA is the folder that it saves in, which has to be on a disk that lasts. After the first start, set DATA_THERE=1, so that it won't start empty if that disk is missing. Back it up with `out/backup --from FOLDER --to NEW_FOLDER`, and never with cp.
- ADMIN_EMAIL and ADMIN_PASSWORD add the first manager. Use an address that's yours, since its mail can reset the password. If no manager can sign in, a new address adds another.
- SMTP is the mail relay's HOST:PORT, and SMTP_LOGIN is user:password@HOST if it needs a login. MAIL_FROM is the sender's address, and SITE_URL is where a mail's links lead. Without mail, nobody can be invited.
