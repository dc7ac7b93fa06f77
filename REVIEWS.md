# Reviews

## 2027-01-09, of 2559ba5
One bug was found, in who is blamed for a stall. None was found in the ready times, the suggestions, the undo or who may do what.

What was tried:
- On the built server, about 6,000 random bookings, edits, moves, pins, removals, suggested orders and undos, with 16 restarts. The ready times, the totals, the best swap, 345 best orders and 506 undos all matched a separate model.
- Eight callers using one order at once, and then undoing it, with the server killed in between. Just one of each was accepted. A distributor and a stranger were refused.
- 300 loads in Chromium, and behind 300 more across a real midnight. With the setup changed before every start, the slowest suggested order took 4.6 s of its five. Behind an ordinary backlog it took at most 2.2 s.
- On the page, a load that's moved, edited or started while a question about it is open, presses made twice, late and lost calls, a form that's open over midnight, long names with markup, and a phone's width. On the server, dates from the year 0 to 9999.

### Bug
**After the pace is quickened, the page says that nobody's towels cause a stall that they do cause.**
- Input: it's 09:00, with 4 dryers, 8 compartments and the pace set to 9 minutes. Ann books four loads of towels, which dry in 36 minutes, for a truck at 13:00. Bo books three of sheets, which dry in 8, for 11:00. The lead starts the towels at 09:00, 09:09, 09:18 and 09:27, and then sets the pace to 4.
- Right answer: Ann's run is named, for 9 minutes of stall and for making two of Bo's loads late. SPEC.md's first sentence promises that. Her towels are in all four dryers when the washer stops. If they dried in 16 minutes, there would be no stall and nothing late.
- What it did: it forecast the stalls and the late loads rightly, but "What stalls the washer" said "No one distributor's loads are the cause. Between them, they fill the dryers." If Bo's loads dry in 17 minutes, it blames Bo alone, for 1 minute of the 14.
- Cutting the dryers gives the same sentence. With 6 dryers and a pace of 4, start four of Ann's blankets (24 minutes) and then three of Bo's sheets, 4 minutes apart from 09:00. At 09:45, cut the dryers to 4. The washer stalls for 8 minutes with Ann's blankets in all four, and nobody is named.

### For the owner to decide
Each of these was seen, and breaks no written rule. The setup is the usual one, with a pace of 4, 8 compartments and 4 dryers. Points that a ticket has already settled aren't repeated.
1. **Should a swap or an undo warn that it keeps a load out until midnight?** Only a suggested order does. At 23:54, two of Ann's towels (truck 08:00 tomorrow) wait ahead of Bo's sheets (truck 00:35). The swap is offered as "Late loads 1 → 0", with no warning. Once it's made, Ann's first load is marked "Won't go in before midnight", while the swap's card says "Every load makes its truck". After midnight that load isn't washed, and only Ann can book it again. The undo's question is silent in the same way.
2. **Should My loads and the booking form warn of the day before's waiting loads?** Only the board does. At 23:30, four loads of 90 minutes are waiting, and tomorrow opens at 00:00. Bo books sheets for tomorrow's 01:00 truck, and both say 00:40 and "On time". Once the four have been started, his load is 40 minutes late.
3. **Should a broken dryer stay broken on a day that has its own setup?** A lead changes only tomorrow's opening time, and later cuts today's dryers to 2. Tomorrow is still forecast with 4.
4. **Should a new time zone be refused, or ask first, if it ends the day?** At 12:00 UTC, changing to Pacific/Auckland is accepted, and today's waiting loads become "not washed".
5. **Should "No better order was found" go as time passes?** At 09:00, Ann's sheets (truck 12:00) are ahead of Bo's (truck 09:50), and a lead asks for an order. At 09:09 the page still says that, with no time, under a suggested swap that saves Bo's truck.
6. **Are "Mercy General" and the same with two spaces one hospital?** Both are accepted, as are "St Anne's Café" and the same with a curly apostrophe.

## 2027-01-09, of 56c5a56
A second review, which looked where the first didn't. It found two more bugs: one in who is blamed for a stall, and a small one in a ready time. No code has changed since the first review, so its bug is still open too.

What was tried, on the built server and in Chromium unless it says otherwise:
- Generated days whose setup never changes, in a separate model, to see whether everyone whose slow loads hold someone up is named. The days below were then booked on the server.
- Accounts, with real mail: joining, inviting someone twice, withdrawing, disabling, two admins demoting each other at once, and a new ADMIN_EMAIL.
- The forms by the keyboard, and after a reload or a cancel. A hospital that changes hands while a form is open, a held Enter on Start, and dragging while loads are added, started or removed.
- All 598 time zones, and a browser in another zone or on plain HTTP. In scenes, both of Havana's changes of the clocks, which come at midnight.
- 8,410 loads over 29 days, for which My loads opened in 0.2 s. Data that 06e0b41 had saved, a second server on the same folder, a linked folder, and a saved file cut short.

Backups weren't tried, since `stet deploy docker` needs a tool that wasn't installed.

### Bugs
The setup is the usual one, with a pace of 4, 8 compartments and 4 dryers, and the washer opens at 06:00.

**1. Ann's towels make Bo's sheets late, and the page blames only Bo.** Unlike the first review's bug, this needs no change of pace or dryers, and the board marks all five of her towels as slow.
- Input: book these for tomorrow, in this order. Every truck leaves at 12:00, except the last load's, at 07:20.

  | No. | Whose | Linen | Minutes to dry |
  |-|-|-|-|
  | 1, 2 | Ann | Towels | 36 |
  | 3 | Bo | Blankets | 24 |
  | 4 | Bo | Towels | 36 |
  | 5 | Ann | Sheets | 8 |
  | 6, 7, 8 | Ann | Towels | 36 |
  | 9 | Bo | Sheets | 8 |

- Right answer: Ann is named. The washer stalls for 16 minutes, and load 9 is ready at 07:28, 8 minutes late. Once her towels are edited to dry in 16 minutes, which is just fast enough, the stall is 4 minutes and load 9 makes its truck, at 07:16. README.md says "a distributor whose slow loads make someone else's miss its truck is blamed, on a day when the number of dryers doesn't change", and SPEC.md's first sentence promises it.
- What it did: the times were right, but "What stalls the washer" had only "Bo's run of 2 loads of slow-drying linen (no. 3 to 4) stalls it for 8 min", with "Ann: 4 loads held up". So Ann appears only as the one who is held up.
- It can also name nobody. Book Ann's 24 and 24, Bo's 36 and 12, Ann's 8, 8, 36, 36 and 36, and Bo's 8, with the same trucks. His last load is 4 minutes late, and would make its truck if her slow ones dried in 16. The page says "No one distributor's loads are the cause."

**2. Just after the pace is slowed, a load is promised for a truck that it can't make.** The error is small: one beat of the old pace here.
- Input, in a scene: at 09:00, Ann's sheets are started, and Bo's are next, for a truck at 09:58. Both dry in 8 minutes. In that same minute, the lead changes the pace to 6.
- Right answer: Bo's load is ready at 10:00, 2 minutes late. By NOTES.md, it "goes in once the one in front has moved on a compartment", which is at 09:04, and its wash takes 6 × 8 = 48 minutes.
- What it did: it showed 09:56 and "2 min to spare", as if the load went in at 09:00 beside Ann's. Once it was started at 09:04, it showed 10:00 and "2 min late".
- At 23:57, the same steps give a row that contradicts itself. It's marked "Won't go in before midnight", yet it ends its 48 minutes of wash at 00:45.

### For the owner to decide
Each of these was seen, and breaks no written rule.
1. **Should today's board mention the loads that were left unwashed at midnight?** At 23:57, Bo's sheets for tomorrow's 07:30 truck are next, and "On time". Nobody marks them. At 00:02 the lead's page has turned to the new day, shows nothing of them, and says "Every load makes its truck". They're only on yesterday's board and in Bo's My loads, and only Bo can book them again.
2. **Should a load that two runs make late between them be shown as "made late"?** Tomorrow, Ann books four loads of towels, six of sheets and four more of towels. Bo's sheets follow, for 07:40, and are 36 minutes late. They'd be on time if her towels dried in 16. Both of her runs are named, but each says only "Bo: 1 load held up", just as it would if his truck were safe.
3. **Should two distributors on one chart ever share a color?** The first and the ninth do, even on a day when nobody else has a load. Their bars, their numbers and their entries in the legend are then all the same blue.
