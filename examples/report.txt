Sitting 20:00 = allotted 17:54 + reserved 2:06 + unused 0:00
Elapsed 3:24

Group             Spent  Remaining  On this item
Centre             3:20       4:52          1:53
Labour             0:00       7:12          4:46
Greens             0:00       2:30          1:12
(interpretation)   0:04       1:02
(replies)          0:00       1:00

Budget
 3:24  Paul Petit (reply)  Labour  0:30  +0:03 interpretation
 3:57  Marija Borg         Labour  2:30  +0:06 interpretation
 6:33  Nils Ek             Greens  1:00  +0:04 interpretation
 7:37  Tom Walsh           Centre  1:53
 9:30  Paul Petit          Labour  2:00  +0:03 interpretation
waits  Léa Roux            Centre  2:00  no time to speak

Fisheries
11:33  Tom Walsh    Centre  2:59
14:32  Marija Borg  Labour  2:00  +0:06 interpretation
16:38  Nils Ek      Greens  1:30  +0:04 interpretation
