# A second major turns out to have been a common foul.
0 lineup home 1 2 6 7
0 lineup away 1 2 6 7
10 inbound home
    game 8:00.0 running
    shot 0:40.0 running
20 penalty away 7 1
    TO THE BOX away 7
    game 7:50.0
    shot 0:40.0
    penalty away 7 3:00.0
25 inbound home
    game 7:50.0 running
    shot 0:40.0 running
    penalty away 7 3:00.0 running
35 penalty away 7 1
    DISQUALIFIED away 7
    game 7:40.0
    shot 0:40.0
    penalty away 7 5:50.0
36 amend 6 35 penalty away 7 0
    REINSTATED away 7
    penalty away 7 3:50.0
40 inbound home
    game 7:40.0 running
    shot 0:40.0 running
    penalty away 7 3:50.0 running
40 board
    home 0, away 0, period 1, live
    game 7:40.0 running
    shot 0:40.0 running
    timeout 0:00.0
    interval 0:00.0
    penalty away 7 3:50.0 running
    fouls away 7: 1 of kind 0, 1 of kind 1
