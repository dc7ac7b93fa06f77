# Notes

## Rules that must always hold
Each person sees and does only what this table says.

| Person | Sees | Does |
|-|-|-|
| A visitor | The sign-in form | Joins, as a distributor who has no hospital |
| A distributor with no hospital | Their own name, and nothing about the loads | Waits to be given one |
| A distributor | Every day's order, pins and forecast, everyone's loads, and the names of hospitals and distributors | Adds their own hospitals' loads at the end of the order, and edits and removes those |
| A shift lead | That, the suggested swap and order, the offer to undo an order, and people's email addresses | Orders, pins, starts and removes anyone's loads. Uses a suggestion, and undoes a suggested order. Sets up the washer and the dryers, and sets the time zone. Keeps the list of hospitals and who looks after each, and invites distributors. Loads the sample, and stands in for its made-up distributors |
| An admin | The same | The same, and gives out roles |

1. Loads leave the washer in order, and no faster than its pace. Each takes the first free dryer, and no dryer holds two at once. The washer only stalls while every dryer is busy, and a stall holds up every load behind it. All of this holds across midnight, and across a change of the clocks.
2. Last night's loads have the same ready times on every page that shows them.
3. Starting the next load in the minute that its turn comes doesn't change its ready time.
4. Nobody reorders, edits or removes a load that has been marked as started, or takes the mark back.
5. Every load has exactly one place in its day's order, and belongs to a hospital that exists.
6. Using a suggestion or undoing an order changes nothing but the order of that day's loads, and never moves a started or pinned one.
7. A suggested swap always reduces lateness. "Use this order" saves just the order that was shown, which is better than the one it replaces, or else changes nothing.
8. If nothing has happened to the day's loads since an order was used, undoing gives back exactly the order that it replaced.
9. A distributor whose slow loads make someone else's miss its truck is named for that, however the pace and the dryers change.

## Other rules that a user would notice
The forecast:
- A load's turn to go in comes once the one in front has moved on a compartment, there's room for it, and the washer isn't stalled. A waiting load's comes no sooner than the washer opens, or than now, so its forecast slips until it's started.
- A started load's wash counts from the minute that it was marked, even if that was before its turn. The next load's counts from its turn, and the others follow it.
- An early start doesn't open the washer. If one load is started at 05:00, the rest are still forecast from 06:00, until a shift lead changes the opening time.
- No hospital's lateness counts for more than another's, and a load whose truck has already left still counts.
- Of several free dryers, a load takes the lowest number. One that's ready at the minute that its truck leaves is on time.
- A new pace is for the loads that haven't been started. A new number of dryers is also for those that are still in the washer, and it's the highest-numbered dryers that go out of service.
- A load that can leave at the very minute of a change of dryers gets out ahead of it. A change replaces another from the same minute, and any that seem later because the clock has been put back.
- A day keeps the setup of the day before, until it's given its own.
- Times are by the laundry's wall clock, which is on UTC until a shift lead sets it.
- When the clocks change, washes, stalls, drying, changes of dryers and lateness go by the time that really passes. Times are shown as the clock will read.
- A truck or an opening time in an hour that repeats means the first of the two. One in an hour that's skipped means the moment that the clocks jump, and the truck is shown as leaving then. A start or a change of dryers that was saved without saying which hour it was in is read in the same way.
- A new time zone that moves the clock, or the time that a started load has to go, is refused until every started load is dry by both the old time and the new, and the refusal says how long that is. It forgets the changes of dryers that it would put in the future.

Through the night:
- A day's loads go in behind all that were started on earlier days, however long ago. Every time, preview, estimate and swap allows for those.
- A change of dryers also applies to earlier days' loads that are still in the washer, and a day's own number of dryers counts as a change at its midnight. The new day's board shows that in advance. The old day's board and My loads show it from midnight.
- A day's chart also shows the earlier days' loads that aren't dry when it begins, marked as such, from midnight on. Their trucks stay on their own day's chart.
- A load's wait and lateness count in its own day's figures only. So a run of an earlier day's loads is named for what it costs this day's, and has only those that weren't dry at midnight.
- The day before's waiting loads aren't allowed for. The board warns of them if they wouldn't all be dry when the day's washer opens.

Who is blamed for a stall:
- Whether a load is slow goes by its own pace and dryers, and by those of each later load whose wash ends before it's dry. "Just fast enough" is the least pace times dryers among those.
- Each board goes by the loads on its own chart. So if the pace is quickened at midnight, the new day's board can blame loads that the old day's doesn't mark as slow.
- A load's dryers are those in service as it leaves the washer, and not those that it waited for. So if dryers are cut and brought back while one load waits, that stall may be blamed on nobody.
- On the day that a run is measured against, the dryers change at the same times, and the next load goes in when its turn comes on that day. Each run is measured by itself, so their stalls needn't add up to the day's.
- The runs that add most stall come first, and any that are already dry come last.
- A distributor is judged by all of their slow loads on the chart, earlier days' too. One who is at fault is named above the runs, with the minutes that they add and how many of whose loads they make late, unless one of their runs says the same. Those who make most loads late come first.
- Runs after the third are folded away, except one that makes a load late, unless its distributor is named above the runs for making a load late. The page says that no one distributor is the cause only if nobody is named.

The suggested swap:
- Of swaps that do equally well, it's the one whose loads are closest. The page says if it would make a punctual load late, and how many loads would newly be marked "Won't go in before midnight". The server refuses it if it no longer helps.
- The page never says that every load makes its truck while one has that mark, or while it tells of unwashed loads.

A suggested order:
- A shift lead can ask for one on any day that can still be changed. Asking changes nothing, and the answer comes within five seconds for 300 loads, behind no more than one full day's backlog.
- Of orders that do equally well, with up to seven loads free to move, it's the one that moves the loads least. An order may move many loads for a small gain.
- Unpinned loads with the same drying time and time of leaving keep their order among themselves, whatever their hospital and linen.
- The lead is shown the new order with its ready times, the day's figures before and after, each truck that would leave with more or fewer of the day's loads, and how many loads would newly be late or miss midnight. Trucks that lose come first, then the earliest, then by name.
- What's shown is as things stood when it was asked for, and doesn't change while the lead looks at it. Going to another day puts it away.
- Using it is refused, with the reason, if the waiting loads, their order, their details or their pins aren't as they were, if the day is over, or if it's no longer better. A change that has been undone doesn't count.

Undoing a suggested order:
- Once one has been used, every shift lead is offered "Undo that order" on that day's board, with the date and time that it was used, by the laundry's clock. The offer lasts until it's taken or the day can no longer be changed, even if no load would move.
- It puts the waiting loads back in the order that they had among themselves just before. Moves and swaps made since are lost, and the result needn't be better.
- They go around those that keep their numbers. A load that has left the day doesn't come back, and one that went to another day and returned counts as new.
- The page asks first, with the day's figures before and after, and how many loads would newly be marked "Won't go in before midnight". Those follow any change that's made while it asks, and such a change is no reason to refuse. Going to another day puts the question away.
- There's no redo. A press that was meant for an order which has since been undone or followed by another is refused, and the refusal says why.

Pins:
- A shift lead pins or unpins a waiting load on any day that can still be changed. That binds only the suggestions and an undo, and other loads may still pass it.
- A pin lasts through an edit and a move by hand, and ends when the load is started or goes to another day. A load that wasn't washed has no number, and shows no pin.

Booking:
- Loads are booked up to 28 days ahead, 20 at a time and 300 to a day, with 1 to 180 minutes of drying.
- Distributors have no shares of a day, so one may take all 300 places. A shift lead removes loads one at a time.
- A truck leaves within a week of the wash, and can't be one that has already left.
- The form suggests the linen's usual drying time, and a truck on the day of washing. Neither replaces what was typed or booked, except that a usual drying time follows the linen, and a truck moves on to the day of washing if it would leave before that.
- An edited load keeps its place. One that's moved to another day joins the end of that.
- A waiting load whose turn comes at or after the midnight that ends its day is marked "Won't go in before midnight", on the board and in My loads, and the booking form says so of new ones. Until then it has a forecast, and counts in the day's figures.
- A load that's still waiting at midnight is shown as not washed, until it's moved to another day or removed. It isn't in any day's figures or chart, and My loads lists it for a week. One that was started stays in My loads until it's dry.
- Today's board, and no other day's, tells everyone who may see it how many loads of the past seven days are still not washed. It lists each such day, the earliest first, with a link and the hospitals' names.

Hospitals and the sample:
- A hospital has one distributor, who may be a shift lead. No two hospitals share a name, and one that has loads can't be removed.
- When a hospital changes hands, its loads are the new distributor's, on past days too.
- An invitation can't be withdrawn from someone who has a hospital.
- The sample only goes into an empty day. Clearing it leaves real loads and started ones. A sample hospital that's given to someone becomes real.
