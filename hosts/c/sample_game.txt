# The first lineup has 8.5 points. A refused report gets no id, so the next two are entries 1 and 2.
0 lineup home 1 3 6 7
0 lineup home 1 2 6 7
0 lineup away 1 5 7 8

# Two away players are in the box, and a goal releases only the first.
10 inbound home
20 penalty away 5 0
25 penalty away 1 0
28 lineup away 1 4 7 8
30 inbound home
42 goal home

# That goal, entry 7, was really away's. So number 5 goes back.
50 amend 7 42 goal away
55 inbound home

# The inbound, entry 8, was entered 3 seconds early. The shot horn isn't sounded twice.
96 amend 8 58 inbound home
99 whistle

# The penalties wait through a timeout, and then run out.
100 timeout away 0
140 inbound away
150 board
600 board
