# Notes

## Open questions about the spec
SPEC.md is a brief, so these are decisions that the owner may want to change.

1. **Is the base allowance for the sitting or for each item?** It's for each item, so that a small group can be heard in every debate. Agenda weights divide only the proportional shares.
2. **May a group's share depend on the languages that its speakers use?** No. A reserve sized by the languages in use would make a large group pay for most of its own interpretation. So the opening reserve allows the longest delay for every speaker, and what isn't needed is given back as items close. If one language's delay is far above the rest, that holds back a lot, and the staff should set `reserve_seconds`.
3. **What if interpretation time runs out?** The speaker waits, even if their group has time, since the group can't be charged. The end of the agenda is hit first, whichever group that is. It can happen when early finishes or a yield between groups add many speakers. A yield to the house or a larger `reserve_seconds` mends it.
4. **Is a group's "own remaining time" its time on this item, or in the whole sitting?** The whole sitting. An overrun empties the group's later items before anyone else pays.
5. **Does a group lose time that it has no speakers for?** Not until the sitting ends. It carries over to the group's next item, unless the group yields it.
6. **What if a speech runs past the end of the sitting?** It's refused, with the most that can be recorded, since the seconds couldn't add up otherwise.

## Rules that must always hold
1. Allotted, reserved and unused seconds add up to the sitting's length, and none of them is negative.
2. My group never pays for interpreting me.
3. An overrun takes all of that group's remaining time before it takes a second of anyone else's.
4. Every group gets its base allowance, and a share of the rest that's proportional to its seats.
5. The running order can be kept: it ends on time, and promises no group more than it has.
6. No group gives two speeches in a row on an item if the list could have avoided it. Replies don't count.
7. An event that's refused changes nothing.

## Other rules
- Time is counted in whole seconds. Odd seconds go to the largest remainders, and on a tie to whoever is listed first.
- A plan is refused if the base allowances, the replies and a reserve that the staff fixed don't fit. A reserve that the library sizes takes at most what those leave.
- Names must match exactly, and be unique among their kind. A member's language must be in the rules, and a member with none has no delay.
- A group's requests get time in the order of the plan, and the last one may be cut. A later request that's brief enough to fit in full can pass one that waits.
- A member may make several requests on one item. `spoke` is about their first turn in the running order. `withdrew` drops their pending reply if they have one, and otherwise their first request.
- The chair may call anyone who has a turn on the current item, out of order too, but nobody who waits.
- Each item starts with the largest group, and the turn then goes to the group that has waited longest. A group with more than half of the remaining speeches takes every other turn.
- Replies stand outside that rotation, are heard in the order they were granted, and have first call on interpretation time. A reply's overrun is charged to the speaker's group. A withdrawn reply can be granted again.
- A later item's list counts on the time that each group won't need on the earlier ones.
- A group can yield only time that it has on the current item.
- Closing an item drops its unheard requests and replies, and frees the reply time that it didn't use.
- The reserve for interpretation covers the listed speakers, one more from each group, and every reply that can still be granted. It allows for the longest delays, and for no more speakers than have asked. If it runs out, unused time pays.
- When an item closes or a group yields to the house, that reserve is sized again, now by the requests' real delays, even if the staff fixed the opening one. Then unused time goes by seats to the groups that are short on the current item, up to what they've asked for, and not to the yielder. So they may get more or less than was yielded.
- An overrun takes a group's time from the current item first, and then in the order of the agenda, whichever group is paying.
- A reply is cut, or waits, like a speech if an overrun has taken its reserve.
- Of the reserves, an overrun takes the one for replies first. It never takes the time for its own interpretation.
