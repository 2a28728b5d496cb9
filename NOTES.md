# Notes

## Open questions
The brief is silent on these. Each says what the app does today.
- **Is a horse in its stall "alone"?** No. Only paddock time counts, since the barn has other horses and people in it. Nor is a horse alone on a ride.
- **May one owner's yes save another owner's booking?** Yes, but only a booking that its owner asked for. A ride and its stand-in have to be saved together, or a horse would be alone or a paddock too full in between.
- **What if the manager learns that two horses fight, and they're already booked together?** The manager is shown which paddock time has to go, and saving takes it away and tells the owners. Refusing would leave the horses together.
- **May enemies follow each other with no gap?** Yes. One may leave at 10:00 and the other arrive at 10:00.

## Rules that always hold
1. A horse that needs company is never scheduled alone in a paddock, even for a minute.
2. Enemies never share a paddock, whichever of the two the manager noted it on.
3. No paddock has more horses than it holds, and no horse is booked in two paddocks, or on two rides, at once.
4. Those hold whatever changes: a booking, a cancellation, a horse's temperament or a paddock's size. They hold for a manager too, and when several people act at once.
5. Only its owner or a manager can change a horse's bookings. An owner who asks for a favor has signed their own half of it, which is saved just as they asked when the other owner agrees.
6. Only a manager can change the horses, the paddocks or the stable's settings.
7. Nobody can change what has already happened.
8. A request is seen only by the two owners and the managers, and someone's news only by them.

## Who may do what
| | Visitor | Owner | Manager |
|-|-|-|-|
| See the calendar, the horses and their owners' names | no | yes | yes |
| Book, change and cancel | no | their own horses | any horse |
| Ask another owner for a favor | no | yes | has no need to |
| Answer a request | no | if it's for their horse | any |
| List horses and paddocks, and set the time zone | no | no | yes |
| Invite people, see their addresses, and disable them | no | no | yes |

Nobody joins without an invitation, since the calendar shows when horses are out and their owners are away.
