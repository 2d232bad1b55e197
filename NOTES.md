# Notes

No question about the spec is open.

## Rules that must always hold
1. Allotted, reserved and unused seconds add up to the sitting's length, and none of them is negative.
2. A group never pays for interpreting its own speakers, in a floor turn either.
3. An overrun takes all of that group's remaining time before it takes a second of anyone else's.
4. Every group gets its base allowance, and a share of the rest that's proportional to its seats.
5. The running order can be kept: it ends on time, floor turns and all, and its speeches promise no group more than it has.
6. No group gives two speeches in a row on an item if the list could have avoided it. Replies and floor turns don't count. A last word does, though the list can't move it.
7. An event that's refused changes nothing.
8. Freed time never makes up for a group's overrun while a group that may receive it is still short by more than its own overrun.
9. Until the sitting ends, no closing or yield takes a second from a reserve that the staff fixed.
10. Neither a raised hand, nor a floor turn that keeps to time, takes a second from any listed speech or reply, on any item.
11. A last word that's listed as a speech is the last turn of its item.
12. Marking a request as the last word changes no group's opening share, and no turn's length in the opening list.
13. On the current item, no listed speech loses a second, or its interpretation, to a request that was waiting.
14. A withdrawal never drops a last word while its member has another request on the item.

## Other rules
[README.md](README.md) explains the words that these use.

### The plan
- Time is counted in whole seconds. Odd seconds go to the largest remainders, and on a tie to whoever is first in the plan.
- Names must match exactly. A member's language must be in the rules, and a member with none has no delay.
- A member may make several requests on one item.
- A request's `last_word` is true or false, and any other value is refused, `null` too. Two on one item are refused even if they're one member's, and the message names the item.

### Who gets time
- An item's order starts as the plan's. Before each accepted event takes effect, the current item's waiting requests move behind its listed speeches, and otherwise keep their order. That order decides seconds, interpretation, a group's speaking order, floor turns, withdrawals and the waiting list.
- A group's requests get time in the item's order, and the last one may be cut. A later request that's brief enough to fit in full can pass one that waits.
- A last word gets its time like any request, so it may be cut or wait. If it waits and gets a floor turn, that's an ordinary floor turn.
- A later item's list counts on the time that each group won't need on the earlier ones, so it can change even if everyone keeps to time.
- If interpretation runs out, the end of the agenda is hit first, and within an item the last requests in its order. So speakers who are added to the current item can cost a later item's listed speaker their turn.
- A reply is cut, or waits, like a speech if an overrun has taken its reserve.

### The speaking order
- Each item starts with the largest group, and the turn then goes to the group that has waited longest. A group with more than half of the remaining speeches, apart from a last word, takes every other turn. For the group whose last word is listed, half is enough, so marking a request can change the order of the others, and who starts.
- Replies and floor turns stand outside that rotation. Replies are heard in the order they were granted. Floor turns follow the speeches and replies, but not the last word.
- A report shows a listed last word as an ordinary `speech`. One that's called out of order counts in the rotation like any speech, and the item stays open.

### Events
- The chair may call anyone who has a turn on the current item, out of order too, but nobody else. `spoke` is about the member's first turn in the running order.
- A speech that runs past the end of the sitting, with its delay, is refused with the most that can be recorded.
- `withdrew` drops the member's pending reply if they have one, and otherwise their first request in the item's order that isn't a last word, and otherwise their last word or their hand. A withdrawn reply can be granted again.
- A hand is refused if the rules allow no floor turns, or if the member still has a request or a hand on this item. A reply doesn't count. A hand that gets no floor turn waits, and lacks `floor_turn`, even if the item's floor turns have all been heard.
- A group can't yield to itself, or yield more than it has on the current item.
- A closing drops the item's unheard requests, replies and hands, and frees the reply time that it didn't use. After the last one, every event is refused.

### Overruns and freed time
- An overrun of a reply or a floor turn is paid like any other. Whichever group pays, it pays from the current item first, and then in the order of the agenda. Of the reserves, the one for replies pays first, and an overrun never takes the time for its own interpretation.
- A group keeps time that it has no speakers for, unless it yields it or it pays for a floor turn or an overrun. So a sitting can end with most of its time unused, while another group's speakers were cut.
- A group's shortfall is what its requests on the current item ask for beyond what it has there. A request with a floor turn counts, and a hand doesn't.
- A group's overrun is the total of the seconds that its members have spoken past their turns so far, whoever's time paid for them. A turn is as long as the running order gave it just before the speech. Nothing reduces the total, not even an early finish or getting the time back.
- Freed time is shared by seats in two rounds, up to each group's shortfall. In the first, each shortfall counts for less by the group's overrun, down to zero. What's left goes to the rest of the shortfalls. The groups may get more or less than was yielded.

### The reserve for interpretation
- **Its size** covers every reply that can still be granted, the listed speakers, and one more speaker from each group. It allows for the longest delays, and for no more speakers than have asked, not counting hands. Each size is judged by the list that it would really give, and the one for the fewest speakers is chosen, within README.md's limit of 1,000 requests.
- **At the opening,** unless the staff fixed it, it's sized as if every speaker had the longest delay in the rules, even if no member has that language, so that no group's opening share depends on its speakers' languages. It takes at most what the base allowances and the replies leave. A plan that they fill is accepted, though nobody who needs interpreting is listed.
- **At each closing and yield to the house,** it's sized again by the requests' real delays, so the time that's freed does depend on languages. A reserve that the staff fixed is sized again too, but what's left of it can only grow, even after it has grown before.
- **If it runs out,** unused time pays for delays.

### Floor turns
- A group's spare time is all its remaining time, less its listed speeches on all items. So it can include its base allowance for a later item, and time that a request of its own is waiting to use.
- The house's spare time is the reserve for interpretation plus unused time, less the delays of all listed speeches and replies, and less the longest delay for each reply that can still be granted, down to zero. It keeps no margin for speakers that an early finish adds.
- The candidates are the current item's waiting requests in its order, and then its hands in the order raised. A member with several waiting requests is a candidate for each, and a reply that waits isn't one. The turns are worked out afresh after every event, and later items show none.
- A floor turn lasts `floor.seconds`, or the request's length if that's less, and is never cut. It ends the request, however much longer that was.
- Turns are handed out one at a time, to candidates who could be paid for in full after the earlier ones. Each goes to the first such candidate of the group with the lowest count per seat, compared exactly, and on a tie to the group that's first in the plan. A group's count is its overrun, plus the seconds spoken within its floor turns in this sitting, plus the seconds of those just handed out. Delays don't count.
- Time moves only when a floor turn is spoken, from the spare time as it then stands, even out of order. The delay is paid first: from the house's spare time, reserve before unused time, and then from the other groups'. The seconds then come from the speaker's group's spare time, then unused time within the house's, then the other groups'. Any overrun is paid afterwards.
- The other groups pay in proportion to their spare time. The delay and the seconds are split one after the other, each with its own odd seconds. Every group pays from its last item backwards.
