# Notes

## Open questions about the spec
SPEC.md is a brief, so these are decisions that the owner may want to change.

1. **Is the base allowance for the sitting or for each item?** It's for each item, so that a small group can be heard in every debate. Agenda weights divide only the proportional shares.
2. **May a group's share depend on the languages that its speakers use?** Not its opening share. A reserve sized by the languages in use would make a large group pay for most of its own interpretation. So the opening reserve allows the longest delay in the rules for every speaker, even if no member has that language. That can hold back a lot, and then the staff should set `reserve_seconds`. What isn't needed is given back as items close, which is too late for the last item. That part does depend on languages: a group that alone is short gets 30 seconds less of it if its speaker has a 30-second delay. The alternative is to give nothing back.
3. **What if interpretation time runs out?** The speaker waits, even if their group has time, since the group can't be charged. The end of the agenda is hit first, and within an item the last requests in the plan. So when one group's early finishes, withdrawals or gifts of time add many speakers, another group's listed speaker can lose their turn. A yield to the house mends it. The alternative is that the added speakers wait. If the base allowances and the replies fill the whole sitting, nobody who needs interpreting has a turn even at the opening, and that plan could be refused instead.
4. **Is a group's "own remaining time" its time on this item, or in the whole sitting?** The whole sitting. An overrun empties the group's later items before anyone else pays.
5. **Does a group lose time that it has no speakers for?** Not until the sitting ends. It carries over to the group's next item, unless the group yields it. So a sitting can end with most of its time unused, while another group's speakers were cut.
6. **What if a speech runs past the end of the sitting?** It's refused, with the most that can be recorded, since the seconds couldn't add up otherwise.
7. **Does a reserve that the staff fixed last for the whole sitting?** No, only until the first closing or yield to the house, even of one second. The library then sizes it, and gives the rest to groups that are short. So a fixed 5:00 can become 1:20, and a speaker whom the 5:00 would have covered can end up waiting. The alternative is to keep it, and leave what isn't needed unused.
8. **May freed time make up for an overrun?** Yes. A group that's short gets its part, whatever made it short. Say a closing frees 60 seconds, which Blue needs. If Red has overrun by 30 and so is short too, it gets those 30 back, and Blue gets 30 in place of 60. Blue loses none of its own time, but in effect it bears the overrun. The alternative is not to count a shortfall that an overrun caused.
9. **Can a request be added during the sitting?** There's no event for it. Adding it to the plan works the sitting out again from its opening, which can change every group's share, or refuse an event that was accepted before. The alternative is an event for a late request.

## Rules that must always hold
1. Allotted, reserved and unused seconds add up to the sitting's length, and none of them is negative.
2. My group never pays for interpreting me.
3. An overrun takes all of that group's remaining time before it takes a second of anyone else's.
4. Every group gets its base allowance, and a share of the rest that's proportional to its seats.
5. The running order can be kept: it ends on time, and promises no group more than it has.
6. No group gives two speeches in a row on an item if the list could have avoided it. Replies don't count.
7. An event that's refused changes nothing.

## Other rules
- Time is counted in whole seconds. Odd seconds go to the largest remainders, and on a tie to whoever is listed first.
- A plan is refused if the base allowances, the replies and a reserve that the staff fixed don't fit. A reserve that the library sizes takes at most what those leave.
- Names must match exactly, and be unique among their kind. A member's language must be in the rules, and a member with none has no delay.
- A group's requests get time in the order of the plan, and the last one may be cut. A later request that's brief enough to fit in full can pass one that waits.
- A member may make several requests on one item. `spoke` is about their first turn in the running order. `withdrew` drops their pending reply if they have one, and otherwise their first request.
- The chair may call anyone who has a turn on the current item, out of order too, but nobody who waits.
- Each item starts with the largest group, and the turn then goes to the group that has waited longest. A group with more than half of the remaining speeches takes every other turn.
- Replies stand outside that rotation, are heard in the order they were granted, and have first call on interpretation time. A reply's overrun is charged to the speaker's group. A withdrawn reply can be granted again.
- A later item's list counts on the time that each group won't need on the earlier ones, so it can change even if everyone keeps to time. A group that gains time may use it for someone who waited, and then have less for a speaker who was listed later.
- A group can yield only time that it has on the current item.
- Closing an item drops its unheard requests and replies, and frees the reply time that it didn't use.
- The reserve for interpretation covers the listed speakers, one more from each group, and every reply that can still be granted. It allows for the longest delays, and for no more speakers than have asked. If it runs out, unused time pays.
- When an item closes or a group yields to the house, that reserve is sized again, now by the requests' real delays, even if the staff fixed the opening one. Then unused time goes by seats to the groups that are short on the current item, up to what they've asked for, and not to the yielder. So they may get more or less than was yielded.
- An overrun takes a group's time from the current item first, and then in the order of the agenda, whichever group is paying.
- A reply is cut, or waits, like a speech if an overrun has taken its reserve.
- Of the reserves, an overrun takes the one for replies first. It never takes the time for its own interpretation.
