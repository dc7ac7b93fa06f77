# Reviews

## 2027-01-09, of 2559ba5
One bug was found, in who is blamed for a stall. None was found in the ready times, the suggestions, the undo or who may do what.

What was tried:
- On the built server, about 6,000 random bookings, edits, moves, pins, removals, suggested orders and undos, with 16 restarts. The ready times, the totals, the best swap, 345 best orders and 506 undos all matched a separate model.
- Eight callers using one order at once, and then undoing it, with the server killed in between. Just one of each was accepted. A distributor and a stranger were refused.
- 300 loads in Chromium, and behind 300 more across a real midnight. With the setup changed before every start, the slowest suggested order took 4.6 s of its five. Behind an ordinary backlog it took at most 2.2 s.
- On the page, a load that's moved, edited or started while a question about it is open, presses made twice, late and lost calls, a form that's open over midnight, long names with markup, and a phone's width. On the server, dates from the year 0 to 9999.

### Bug
**After the pace is quickened, the page says that nobody's towels cause a stall that they do cause.**
- Input: it's 09:00, with 4 dryers, 8 compartments and the pace set to 9 minutes. Ann books four loads of towels, which dry in 36 minutes, for a truck at 13:00. Bo books three of sheets, which dry in 8, for 11:00. The lead starts the towels at 09:00, 09:09, 09:18 and 09:27, and then sets the pace to 4.
- Right answer: Ann's run is named, for 9 minutes of stall and for making two of Bo's loads late. SPEC.md's first sentence promises that. Her towels are in all four dryers when the washer stops. If they dried in 16 minutes, there would be no stall and nothing late.
- What it did: it forecast the stalls and the late loads rightly, but "What stalls the washer" said "No one distributor's loads are the cause. Between them, they fill the dryers." If Bo's loads dry in 17 minutes, it blames Bo alone, for 1 minute of the 14.
- Cutting the dryers gives the same sentence. With 6 dryers and a pace of 4, start four of Ann's blankets (24 minutes) and then three of Bo's sheets, 4 minutes apart from 09:00. At 09:45, cut the dryers to 4. The washer stalls for 8 minutes with Ann's blankets in all four, and nobody is named.

### For the owner to decide
Each of these was seen, and breaks no written rule. The setup is the usual one, with a pace of 4, 8 compartments and 4 dryers. Points that a ticket has already settled aren't repeated.
1. **Should a swap or an undo warn that it keeps a load out until midnight?** Only a suggested order does. At 23:54, two of Ann's towels (truck 08:00 tomorrow) wait ahead of Bo's sheets (truck 00:35). The swap is offered as "Late loads 1 → 0", with no warning. Once it's made, Ann's first load is marked "Won't go in before midnight", while the swap's card says "Every load makes its truck". After midnight that load isn't washed, and only Ann can book it again. The undo's question is silent in the same way.
2. **Should My loads and the booking form warn of the day before's waiting loads?** Only the board does. At 23:30, four loads of 90 minutes are waiting, and tomorrow opens at 00:00. Bo books sheets for tomorrow's 01:00 truck, and both say 00:40 and "On time". Once the four have been started, his load is 40 minutes late.
3. **Should a broken dryer stay broken on a day that has its own setup?** A lead changes only tomorrow's opening time, and later cuts today's dryers to 2. Tomorrow is still forecast with 4.
4. **Should a new time zone be refused, or ask first, if it ends the day?** At 12:00 UTC, changing to Pacific/Auckland is accepted, and today's waiting loads become "not washed".
5. **Should "No better order was found" go as time passes?** At 09:00, Ann's sheets (truck 12:00) are ahead of Bo's (truck 09:50), and a lead asks for an order. At 09:09 the page still says that, with no time, under a suggested swap that saves Bo's truck.
6. **Are "Mercy General" and the same with two spaces one hospital?** Both are accepted, as are "St Anne's Café" and the same with a curly apostrophe.
