# A second major disqualifies, and a stand-in serves the time.
0 lineup home 1 2 6 7
0 lineup away 1 2 6 7
10 inbound home
    game 8:00.0 running
    shot 0:40.0 running
20 penalty away 7 1
    TO THE BOX away 7
    game 7:50.0
    shot 0:40.0
    penalty away 7 3:00.0
25 inbound home
    game 7:50.0 running
    shot 0:40.0 running
    penalty away 7 3:00.0 running
35 penalty away 7 1
    DISQUALIFIED away 7
    game 7:40.0
    shot 0:40.0
    penalty away 7 5:50.0
40 inbound home
    REFUSED: away number 7 is disqualified, so enter a lineup without them
41 lineup away 1 2 6 7
    REFUSED: number 7 is disqualified, so leave them out of the lineup
42 lineup away 1 2 5 6
    REFUSED: number 7 is in the penalty box, and can't be replaced without a stand-in
43 lineup away 1 2 6 5 for 7
    RELEASE away 7
    TO THE BOX away 5
    penalty away 5 5:50.0
45 inbound home
    game 7:40.0 running
    shot 0:40.0 running
    penalty away 5 5:50.0 running
    HORN shot, due at 85.0
    RELEASE away 5
400 whistle
    game 1:45.0
401 lineup away 1 2 5 7
    REFUSED: number 7 is disqualified, so leave them out of the lineup
402 board
    home 0, away 0, period 1, stopped
    game 1:45.0
    shot 0:00.0
    timeout 0:00.0
    interval 0:00.0
    fouls away 7: 2 of kind 1
    disqualified away 7
