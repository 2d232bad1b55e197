# Reviews

## 2027-01-09, at 9f7f526 (the last word)

**No bug was found.**

### What I tried
- About 13,000 random sittings through the built command, with 390,000 reports checked against a
  separate model written from NOTES.md: who gets a turn and for how long, who gets the floor turns,
  the last word's place, and which turn `spoke` records. A search of all orders confirmed that no
  list alternates better. The sittings had many ties, and a tenth had numbers of 10^14 and up.
- In the same sittings: marking a last word changes no opening share or length, a hand or a floor
  turn that keeps to time changes no listed turn, and a list stays as it is while everyone keeps to time.
- The ticket's six plans, and lengths, seats, weights and delays of 2^63 - 1.
- Odd input: a BOM, CRLF, Latin-1, UTF-16, a line cut short, the same line or plan twice, repeated
  and misspelled keys, numbers such as `90.0`, control characters in names, and a full disk. Each
  was read rightly, or refused with a message.
- Large sittings. Hearing 30,000 requests took 0.2 s on 40 items, 1.6 s on 1,000 and 1.9 s on one.
  With 30,000 floor turns as well, 40 items took 6.2 s.

### For the owner to decide
These follow the rules as they're written, but could hurt a user. Red, Blue and Green have 10 seats
each, and there's one item. Names in A are Red's, and names in B are Blue's. Requests are given in
the plan's order, and all numbers are seconds.

1. **One group's overrun can cost another group's speaker their turn.** The sitting is 960 long, and
   everyone has a delay of 10. Ana asks for 120, Abe for 180, five more of Red for 10 each, and Ben
   for 60. Ana, Abe and Ben are listed. Ana speaks 245. Abe now waits, the five brief requests pass
   him and take the reserve, and Ben waits for `interpretation_time`. Blue keeps its 300 and Red
   still has 55, so the spec's rule holds in seconds, but Blue isn't heard. NOTES.md's decided rule 3
   names early finishes, withdrawals and gifts as causes, and not overruns.
2. **An early finish can take away a listed last word.** The sitting is 540 long. Abe asks for 130,
   Al for 120, Ana for 50 as the last word, and Ben for 90. Ana is listed and Al waits. Abe speaks
   120. Al now gets 60, and Ana waits. The ticket gives a last word no better claim to time, so staff
   who want it safer have to put it first among its group's requests.
3. **A rapporteur's other turn and their last word can be mixed up, with no warning.** The sitting is
   540 long. Ana asks for 120 as the last word, Ben for 90, and Ana for an ordinary 60.
   - If Ana withdraws, the last word is dropped, though her 60 is listed first. Putting the last word
     later in the plan avoids that, but invites point 2.
   - If the chair calls her last word first and she speaks 120, that's recorded as her 60 with an
     overrun of 60. Her last word stays listed, cut to 60.

   An event can't say which turn it means, and the ticket asks for both answers.
4. **With a fixed reserve, yielding the missing seconds doesn't always end a wait.** The sitting is
   380 long, with `reserve_seconds` 80, a shortest speech of 120, and a delay of 10 for everyone. Abe
   asks for 180, eight more of Red for 10 each, and Ben for 60. Ben lacks 10 of interpretation. Green
   yields 10 to the house, or 19. All of it goes to Red, and Ben still waits. A yield of 20 lists
   him. NOTES.md's decided rule 7 allows this. README.md promised more, and now gives the exception.
5. **A floor turn can use up the margin that would have saved a listed speaker.** The sitting is 570
   long, with two floor turns and a delay of 10 for everyone. Ana asks for 180, Abe for 60, and Ben
   for 60. If Ana speaks 120, Abe and Ben are both listed. If Bob first raises his hand and speaks 60,
   Ben loses his listed speech, and gets only the last floor turn. The owner has confirmed this.

## 2027-01-09, at 746fe90 (a second look: the accounts, and sittings of several items)

**No bug was found.** Point 6 below comes nearest to one.

### What I tried
- The review above checked who gets a turn, so I checked whose seconds pay for it. I ran 2,800 random
  sittings, with up to 20 groups and 8 items, through the built command. A separate model kept every
  group's time on every item, and agreed with all 56,000 reports and 7,400 refusals. That covers
  carrying over, both rounds of freed time, who pays for floor turns, and overruns that reach other
  groups or the reserves. The model took the size of the reserve for interpretation from the report.
- After each closing and yield to the house, I compared that size with the smallest that NOTES.md
  allows. It was never less, and three times it was more, which led to point 6.
- In the same sittings, I looked for events that cost another group's listed speaker their turn.
- The library from another program: README.md's example, a copied sitting, refused events among good
  ones, and plans, events and reports written as JSON and read back.
- Files reached through links and pipes, folders, closed streams, swapped arguments, the output piped
  back in, a language listed twice, `null`s, exponents, and names in Greek, Chinese and Persian. Each
  was read rightly, or refused with a message and the right exit code.
- Many yields and closings. With 30,000 requests, 2,000 of them took 1.9 s on 40 items and 3.6 s on
  1,000. A sitting with 750 groups and 240 of them took 0.5 s.

### For the owner to decide
These too follow the rules as they're written. The groups and names are as above, and Gus is in Green.

6. **The library can choose a larger reserve than it needs, and so silence two groups.** The sitting
   is 600 long, with a shortest speech of 180 and a delay of 10 for everyone. Ana, Ben and Gus ask for
   240 each, and five more of Red for 30 each. The reserve is 60, and Ana, Ben and Gus get 180 each.
   Add a sixth request of 30 from Red. The reserve is now 80, Ana, Ben and Gus all wait, and only five
   of Red's brief requests are listed. A reserve of 60 would still cover the listed speakers and one
   more from each group, and with `reserve_seconds` 60 the first list comes back. Both sizes meet
   NOTES.md's rule, and the tests accept either. Should it be the smallest that does?
7. **Time that a group is given can take away its listed last word, though nobody finished early.**
   - In point 2's plan, Blue yields 10 to Red, or to the house. Al now gets 60, and Ana waits. Red has
     no say in the gift, though yielding the 10 back lists her again.
   - A closing does the same. The sitting is 1200 long, with two items and one reply of 60 on each.
     Ben asks for 90 on the first. On the second, Abe asks for 310, Al for 120, and Ana for 50 as the
     last word. Ana is listed. Ben speaks 90 and the item closes, which frees 60. Al gets 110, and Ana
     waits. NOTES.md says that a later item's list can change like this.
8. **Too small a yield can make a wait for interpretation worse.** The sitting is 565 long, with
   `reserve_seconds` 25. Ana, Ben and Gus ask for 60 each, with delays of 30, 10 and 10. Only Ana
   waits, and she lacks 5. Red yields 5 to the house. Ana is now listed, and Ben and Gus both wait.
   It takes 25 to list all three. README.md says to yield what's missing, and that a fixed reserve
   can take more, but not that others can lose their turns meanwhile.
9. **With a fixed reserve, granting a reply can cost a third group its only speech.** The sitting is
   570 long, with `reserve_seconds` 30, one reply of 60, and a delay of 10 for everyone. Ana, Ben and
   Gus ask for 60 each, and all are listed. Bob is granted a reply, and Gus waits. NOTES.md gives
   replies first call on interpretation, but README.md doesn't name them as a cause of lost turns.
10. **Some things that happen in a chamber have no event.**
    - The chair lets someone speak who waits. The sitting is 540 long, Abe asks for 180 and Ana for 60.
      `spoke` for Ana is refused, so the clock falls a minute behind, unless staff first record a yield
      that wasn't made, such as 60 from Blue to Red.
    - A member drops out of a later item. `withdrew` can't reach that request until the item opens,
      so they stay on its list, and the start times after theirs are wrong until then.
