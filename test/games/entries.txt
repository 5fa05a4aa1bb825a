# The entries are listed in the game's order, with their ids. A refused or struck one isn't there.
0 entries
0 lineup home 1 2 6 7
0 lineup away 1 2 6 7
10 inbound home
    game 8:00.0 running
    shot 0:40.0 running
20.5 penalty away 6 0
    TO THE BOX away 6
    game 7:49.5
    shot 0:40.0
    penalty away 6 1:00.0
21 lineup away 1 2 7 5 for 6
    RELEASE away 6
    TO THE BOX away 5
    penalty away 5 1:00.0
22 goal home
    RELEASE away 5
23 inbound home
    game 7:49.5 running
    shot 0:40.0 running
24 lineup home 1 3 5 7
    REFUSED: the ball is live
25 strike 6; insert 15 class away 4 2.5
    TO THE BOX away 5
    penalty away 5 0:58.0 running
26 entries
    1 0.000 lineup home 1 2 6 7
    2 0.000 lineup away 1 2 6 7
    3 10.000 inbound home
    8 15.000 class away 4 2.5
    4 20.500 penalty away 6 0
    5 21.000 lineup away 1 2 7 5 for 6
    7 23.000 inbound home
# These are the other kinds of event.
26.007 possession away
    shot 0:40.0 running
27 whistle
    game 7:45.5
    shot 0:39.1
    penalty away 5 0:56.0
28 timeout home 1
    timeout 1:00.0 running
29 eject home 8
    DISQUALIFIED home 8
30 class home 3 1
31 penalty home 7 1
    TO THE BOX home 7
    shot 0:40.0
    penalty home 7 3:00.0
31 penalty home 1 0
    TO THE BOX home 1
    penalty home 1 1:00.0
32 lineup home 6 for 7 2 4 for 1 3
    RELEASE home 7
    RELEASE home 1
    TO THE BOX home 6
    TO THE BOX home 4
    penalty home 6 3:00.0
    penalty home 4 1:00.0
33 inbound away
    game 7:45.5 running
    shot 0:40.0 running
    timeout 0:00.0
    penalty away 5 0:56.0 running
    penalty home 6 3:00.0 running
    penalty home 4 1:00.0 running
    HORN shot, due at 73.0
    HORN period, due at 498.5
    RELEASE away 5
    RELEASE home 6
    RELEASE home 4
600 goal away
    shot 0:40.0
601 next-period
    game 8:00.0
    interval 0:00.0
602 entries
    1 0.000 lineup home 1 2 6 7
    2 0.000 lineup away 1 2 6 7
    3 10.000 inbound home
    8 15.000 class away 4 2.5
    4 20.500 penalty away 6 0
    5 21.000 lineup away 1 2 7 5 for 6
    7 23.000 inbound home
    9 26.007 possession away
    10 27.000 whistle
    11 28.000 timeout home 1
    12 29.000 eject home 8
    13 30.000 class home 3 1.0
    14 31.000 penalty home 7 1
    15 31.000 penalty home 1 0
    16 32.000 lineup home 6 for 7 2 4 for 1 3
    17 33.000 inbound away
    18 600.000 goal away
    19 601.000 next-period
