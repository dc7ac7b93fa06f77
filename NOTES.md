# Notes

## Open questions
The brief is silent on these. Each has the answer that the app gives today.

- **Can a start be taken back?** No, since that would be a way to reorder a started load. The page asks before it marks one.
- **Can a started load be edited or removed?** No, not even its truck.
- **Whose load is it when a hospital changes hands?** The new distributor's, on past days too. That lets someone cover a holiday.
- **Do distributors see each other's loads?** Yes, since they can't otherwise see what holds theirs up.
- **What is lateness?** The minutes by which each load misses its truck, added up. No hospital counts for more than another.
- **Does the washer run past midnight?** Loads that were started finish, but each day has its own order, which begins with empty dryers and closes at midnight. A laundry that works through the night would need shifts in place of days.

## Rules that must always hold
Who may see and do what:

| Person | Sees | Does |
|-|-|-|
| A visitor | The sign-in form | Joins, as a distributor who has no hospital |
| A distributor with no hospital | Their own name | Waits to be given one |
| A distributor | Every day's order and forecast, and the names of hospitals and distributors | Adds, edits and removes their own hospitals' loads |
| A shift lead | That, the suggested swap, and people's email addresses | Orders, starts and removes loads, sets up the washer, keeps the list of hospitals, invites distributors and loads the sample |
| An admin | The same | The same, and gives out roles |

1. Loads leave the washer in order, and no faster than its pace.
2. Each load takes the first free dryer, and no dryer holds two loads at once.
3. The washer only stalls while every dryer is busy, and a stall holds up every load behind it.
4. Only a hospital's distributor adds or edits its loads. A shift lead may remove one.
5. Nobody reorders a load that has been marked as started, or takes the mark back.
6. Nobody edits or removes a started load.
7. Only a shift lead orders loads or starts them. A distributor's new load joins the end.
8. Only a shift lead sets the pace, the dryers, the time zone and who looks after a hospital.
9. Every load has exactly one place in its day's order, and belongs to a hospital that exists.
10. A suggested swap always reduces lateness, and never moves a started load.
11. Someone who is neither a shift lead nor any hospital's distributor learns nothing about the loads.
