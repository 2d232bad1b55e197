# Reviews

## 2027-01-09, at 9f7f526 (the last word)

**No bug was found.**

### What I tried
- About 13,000 random sittings through the built command, with 390,000 reports checked against a
  separate model written from NOTES.md: who gets a turn and for how long, who gets the floor turns,
  the last word's place, and which turn `spoke` records. A search of all orders confirmed that no
  list alternates better. The sittings had many ties, and a tenth had numbers of 10^14 and up.
- In the same sittings: marking a last word changes no opening share or length, a hand or a floor
  turn that keeps to time changes no listed turn, and a list stays as it is while everyone keeps to time.
- The ticket's six plans, and lengths, seats, weights and delays of 2^63 - 1.
- Odd input: a BOM, CRLF, Latin-1, UTF-16, a line cut short, the same line or plan twice, repeated
  and misspelled keys, numbers such as `90.0`, control characters in names, and a full disk. Each
  was read rightly, or refused with a message.
- Large sittings. Hearing 30,000 requests took 0.2 s on 40 items, 1.6 s on 1,000 and 1.9 s on one.
  With 30,000 floor turns as well, 40 items took 6.2 s.

### For the owner to decide
These follow the rules as they're written, but could hurt a user. Red, Blue and Green have 10 seats
each, and there's one item. Names in A are Red's, and names in B are Blue's. Requests are given in
the plan's order, and all numbers are seconds.

1. **One group's overrun can cost another group's speaker their turn.** The sitting is 960 long, and
   everyone has a delay of 10. Ana asks for 120, Abe for 180, five more of Red for 10 each, and Ben
   for 60. Ana, Abe and Ben are listed. Ana speaks 245. Abe now waits, the five brief requests pass
   him and take the reserve, and Ben waits for `interpretation_time`. Blue keeps its 300 and Red
   still has 55, so the spec's rule holds in seconds, but Blue isn't heard. NOTES.md's decided rule 3
   names early finishes, withdrawals and gifts as causes, and not overruns.
2. **An early finish can take away a listed last word.** The sitting is 540 long. Abe asks for 130,
   Al for 120, Ana for 50 as the last word, and Ben for 90. Ana is listed and Al waits. Abe speaks
   120. Al now gets 60, and Ana waits. The ticket gives a last word no better claim to time, so staff
   who want it safer have to put it first among its group's requests.
3. **A rapporteur's other turn and their last word can be mixed up, with no warning.** The sitting is
   540 long. Ana asks for 120 as the last word, Ben for 90, and Ana for an ordinary 60.
   - If Ana withdraws, the last word is dropped, though her 60 is listed first. Putting the last word
     later in the plan avoids that, but invites point 2.
   - If the chair calls her last word first and she speaks 120, that's recorded as her 60 with an
     overrun of 60. Her last word stays listed, cut to 60.

   An event can't say which turn it means, and the ticket asks for both answers.
4. **With a fixed reserve, yielding the missing seconds doesn't always end a wait.** The sitting is
   380 long, with `reserve_seconds` 80, a shortest speech of 120, and a delay of 10 for everyone. Abe
   asks for 180, eight more of Red for 10 each, and Ben for 60. Ben lacks 10 of interpretation. Green
   yields 10 to the house, or 19. All of it goes to Red, and Ben still waits. A yield of 20 lists
   him. NOTES.md's decided rule 7 allows this. README.md promised more, and now gives the exception.
5. **A floor turn can use up the margin that would have saved a listed speaker.** The sitting is 570
   long, with two floor turns and a delay of 10 for everyone. Ana asks for 180, Abe for 60, and Ben
   for 60. If Ana speaks 120, Abe and Ben are both listed. If Bob first raises his hand and speaks 60,
   Ben loses his listed speech, and gets only the last floor turn. The owner has confirmed this.
