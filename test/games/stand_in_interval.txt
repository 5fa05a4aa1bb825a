# A stand-in and new points carry over an interval.
0 lineup home 1 2 6 7
0 lineup away 1 2 6 7
10 inbound home
    game 8:00.0 running
    shot 0:40.0 running
    HORN shot, due at 50.0
480 penalty away 6 0
    TO THE BOX away 6
    game 0:10.0
    shot 0:40.0
    penalty away 6 1:00.0
481 lineup away 1 2 7 5 for 6
    RELEASE away 6
    TO THE BOX away 5
    penalty away 5 1:00.0
482 inbound home
    game 0:10.0 running
    shot 0:40.0 running
    penalty away 5 1:00.0 running
    HORN period, due at 492.0
500 class away 6 2
    HORN interval, due at 612.0
620 next-period
    game 8:00.0
    shot 0:40.0
630 inbound away
    game 8:00.0 running
    shot 0:40.0 running
    penalty away 5 0:50.0 running
    HORN shot, due at 670.0
    RELEASE away 5
681 board
    home 0, away 0, period 2, live
    game 7:09.0 running
    shot 0:00.0
    timeout 0:00.0
    interval 0:00.0
    fouls away 6: 1 of kind 0
    class away 6: 2.0
