# Notes

No question about the spec is open.

## Rules that must always hold
1. Allotted, reserved and unused seconds add up to the sitting's length, and none of them is negative.
2. My group never pays for interpreting me, in a floor turn either.
3. An overrun takes all of that group's remaining time before it takes a second of anyone else's.
4. Every group gets its base allowance, and a share of the rest that's proportional to its seats.
5. The running order can be kept: it ends on time, floor turns and all, and its speeches promise no group more than it has.
6. No group gives two speeches in a row on an item if the list could have avoided it. Replies and floor turns don't count. A last word does, though the list can't move it.
7. An event that's refused changes nothing.
8. Freed time never makes up for a group's overrun while a group that may receive it is still short by more than its own overrun.
9. Until the sitting ends, no closing or yield takes a second from a reserve that the staff fixed.
10. Neither a raised hand, nor a floor turn that keeps to time, takes a second from any listed speech or reply, on any item.
11. A last word that's listed as a speech is the last turn of its item.
12. Marking a request as the last word changes no group's opening share, and no turn's length in the opening list.
13. On the current item, no listed speech loses a second, or its interpretation, to a request that was waiting.
14. A withdrawal never drops a last word while its member has another request on the item.

## Other rules
The owner has decided these ten.

1. **The base allowance is for each item,** so that a small group can be heard in every debate. Agenda weights divide only the proportional shares.
2. **A group's opening share doesn't depend on its speakers' languages.** So an opening reserve that the library sizes allows the longest delay in the rules for every speaker, even if no member has that language. That can hold back a lot, and then the staff should set `reserve_seconds`. What such a reserve doesn't need is given back as items close, which is too late for the last item. That part does depend on languages: a group that alone is short gets 30 seconds less of it if its speaker has a 30-second delay.
3. **If interpretation time runs out, the speaker waits,** even if their group has time, since the group can't be charged. They may still get a floor turn. The end of the agenda is hit first, and within an item the last requests in its order. So speakers who are added to the current item can cost a later item's listed speaker their turn, and a reply can cost anyone theirs. A yield to the house mends it. A plan whose base allowances and replies fill the whole sitting is accepted, though nobody who needs interpreting has a turn at the opening.
4. **A group's "own remaining time" is its time in the whole sitting.** An overrun empties the group's later items before anyone else pays.
5. **A group keeps time that it has no speakers for, until the sitting ends.** It carries over to the group's next item, unless the group yields it or it pays for a floor turn. So a sitting can end with most of its time unused, while another group's speakers were cut.
6. **A speech that runs past the end of the sitting is refused,** with the most that can be recorded, since the seconds couldn't add up otherwise.
7. **A reserve that the staff fixed lasts for the whole sitting.** A closing or a yield never makes what's left of it smaller, even after it has grown. It's made larger when what it has left doesn't meet the rule for the reserve's size, which is judged by the list that the reserve really gives. Interpretation draws on it, and so does an overrun, last of all. After the last item, what's left is unused.
8. **Freed time makes up for an overrun last.** It's shared by seats in two rounds. In the first, each group's shortfall counts for less by its overrun, down to zero. What's left goes to the rest of the shortfalls, so none lies unused while a group is short. The yielder gets nothing in either round. A group's overrun is the total of the seconds that its members have spoken past their turns so far, in speeches, replies and floor turns, whoever's time paid for them. A turn is as long as the running order gave it just before the speech. Nothing reduces the total, not even an early finish or getting the time back.
9. **No request can be added during the sitting.** A late speaker can only raise a hand for a floor turn. Adding a request to the plan works the sitting out again from its opening, which can change every group's share, or refuse an event that was accepted before.
10. **Listed speakers come before those who wait.** An item's order starts as the plan's. At each accepted event, before it takes effect, the current item's waiting requests move behind its listed speeches, and otherwise keep their order. One with only a floor turn counts as waiting. That order decides seconds, interpretation, a group's speaking order, floor turns, withdrawals and the waiting list. A later item keeps the plan's order until it opens.

These are the finer ones.

- Time is counted in whole seconds. Odd seconds go to the largest remainders, and on a tie to whoever is listed first.
- A plan is refused if the base allowances, the replies and a reserve that the staff fixed don't fit. A reserve that the library sizes takes at most what those leave.
- Names must match exactly, and be unique among their kind. A member's language must be in the rules, and a member with none has no delay.
- A group's requests get time in the item's order, and the last one may be cut. A later request that's brief enough to fit in full can pass one that waits.
- A member may make several requests on one item. `spoke` is about their first turn in the running order. `withdrew` drops their pending reply if they have one, and otherwise their first request in the item's order that isn't a last word, and otherwise their last word or their hand.
- The chair may call anyone who has a turn on the current item, out of order too, but nobody who waits.
- Each item starts with the largest group, and the turn then goes to the group that has waited longest. A group with more than half of the remaining speeches takes every other turn.
- Replies stand outside that rotation, are heard in the order they were granted, and have first call on interpretation time. A reply's overrun is charged to the speaker's group. A withdrawn reply can be granted again.
- A later item's list counts on the time that each group won't need on the earlier ones, so it can change even if everyone keeps to time. A group that gains time may use it for someone who waited, and then have less for a speaker who was listed later.
- A group can yield only time that it has on the current item.
- Closing an item drops its unheard requests, replies and hands, and frees the reply time that it didn't use.
- The reserve for interpretation covers the listed speakers, one more from each group, and every reply that can still be granted. It allows for the longest delays, and for no more speakers than have asked. Of the numbers of speakers that meet this rule, it allows for the fewest, though in a plan of over 1,000 requests, counting those that were heard or dropped, it may allow for more. If it runs out, unused time pays.
- When an item closes or a group yields to the house, that reserve is sized again, now by the requests' real delays, though a fixed one can only grow. Then unused time goes, in the two rounds, to the groups that are short on the current item, up to what they've asked for, and not to the yielder. So they may get more or less than was yielded.
- An overrun, in a floor turn too, takes a group's time from the current item first, and then in the order of the agenda, whichever group is paying.
- A reply is cut, or waits, like a speech if an overrun has taken its reserve.
- Of the reserves, an overrun takes the one for replies first. It never takes the time for its own interpretation.

These are for floor turns.

- Nothing is reserved for floor turns, and hands count in no shortfall and no reserve's size. A request that has a floor turn still counts in its group's shortfall.
- A hand is refused if the rules allow no floor turns, or if the member still has a request or a hand on this item. A reply doesn't count. A hand is accepted even if the item's floor turns have all been heard, and then it waits.
- A group's spare time is all its remaining time, less its listed speeches on all items. So it can include its base allowance for a later item, and time that a request of its own is waiting to use.
- The house's spare time is the reserve for interpretation plus unused time, less the delays of all listed speeches and replies, and less the longest delay for each reply that can still be granted, down to zero. It keeps no margin for speakers that an early finish adds. The owner has confirmed this, and the use of a later item's base allowance.
- A floor turn's delay is paid first: from the house's spare time, reserve before unused time, and then from the other groups' spare time. Its seconds then come from its own group's spare time, then unused time within the house's spare time, then the other groups' spare time.
- Other groups pay in proportion to their spare time. The delay and the seconds are split one after the other, each with its own odd seconds. Every group pays from its last item backwards.
- The candidates are the current item's waiting requests in its order, and then its hands in the order raised. A reply that waits isn't one. A member with several waiting requests is a candidate for each.
- A floor turn lasts `floor.seconds`, or the request's length if that's less, and is never cut. It ends the request, however much longer that was.
- Turns are handed out one at a time, to candidates who could be paid for in full after the earlier ones. Each goes to the first such candidate of the group with the lowest count per seat, compared exactly, and on a tie to the group that's first in the plan.
- A group's count is its overrun, plus the seconds spoken within its floor turns in this sitting, plus the seconds of its floor turns just handed out. Delays don't count.
- Floor turns come after the current item's speeches and replies but before its last word, stand outside the rotation, and are worked out afresh after every event. Later items show none.
- Time moves only when a floor turn is spoken, from the spare time as it then stands, even out of order. Seconds past the turn are an ordinary overrun, paid afterwards, so they can cut a listed speech like any other overrun.

These are for the last word.

- A request's `last_word` is true or false, and any other value is refused, `null` too. A plan with two on one item is refused, even if they're one member's, and the message names the item.
- A last word gets its seconds in the item's order, and is cut or waits like any request. If it waits and gets a floor turn, that stands where any floor turn would.
- The other speeches alternate so as to keep rule 6. While the last word is listed, its group takes every other turn once it has half or more of the other remaining speeches. Any other group needs more than half of those. So marking a request can change the order of the others, and who starts.
- A member's other turns on the item all come before their last word, a floor turn too, so `spoke` records those first.
- A last word that's called out of order counts in the rotation like any speech, and the item stays open.
