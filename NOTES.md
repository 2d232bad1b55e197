# Notes

## Open questions about the spec
SPEC.md is a brief, so these are decisions that the owner may want to change.

1. **Is the base allowance for the sitting or for each item?** It's for each item, so that a small group can be heard in every debate. Agenda weights divide only the proportional shares.
2. **May a group's share depend on the languages that its speakers use?** No. A reserve sized by the languages in use would make a large group pay for most of its own interpretation. So the opening reserve allows the longest delay for every speaker, and what isn't needed is given back as items close.
3. **What if interpretation time runs out?** The speaker waits, even if their group has time, since the group can't be charged. The end of the agenda is hit first.
4. **Is a group's "own remaining time" its time on this item, or in the whole sitting?** The whole sitting. An overrun empties the group's later items before anyone else pays.
5. **Does a group lose time that it has no speakers for?** Not until the sitting ends. It carries over to the group's next item, unless the group yields it.
6. **What if a speech runs past the end of the sitting?** It's refused, with the most that can be recorded, since the seconds couldn't add up otherwise.

## Rules that must always hold
1. Allotted, reserved and unused seconds add up to the sitting's length, and none of them is negative.
2. My group never pays for interpreting me.
3. An overrun takes all of that group's remaining time before it takes a second of anyone else's.
4. Every group gets its base allowance, and a share of the rest that's proportional to its seats.
5. The running order can be kept: it ends on time, and promises no group more than it has.
6. No group gives two speeches in a row on an item if the list could have avoided it.
7. An event that's refused changes nothing.
