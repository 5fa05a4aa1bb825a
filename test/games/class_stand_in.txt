# A stand-in is compared with the replaced player's present points.
0 lineup home 1 2 6 7
0 lineup away 1 2 6 7
10 inbound home
    game 8:00.0 running
    shot 0:40.0 running
20 penalty away 6 0
    TO THE BOX away 6
    game 7:50.0
    shot 0:40.0
    penalty away 6 1:00.0
21 lineup away 1 2 7 5 for 6
    RELEASE away 6
    TO THE BOX away 5
    penalty away 5 1:00.0
22 class away 6 2.0
22 board
    home 0, away 0, period 1, stopped
    game 7:50.0
    shot 0:40.0
    timeout 0:00.0
    interval 0:00.0
    penalty away 5 1:00.0
    fouls away 6: 1 of kind 0
    stand-in away 5 for 6, counted as 2.5
    class away 6: 2.0
23 lineup away 1 3 5 7
