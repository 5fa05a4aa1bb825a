0 lineup home 1 3 6 7
    REFUSED: the lineup has 8.5 points, and its cap is 8.0
0 lineup home 1 2 6 7
0 lineup away 1 5 7 8
10 inbound home
    game 8:00.0 running
    shot 0:40.0 running
20 penalty away 5 0
    TO THE BOX away 5
    game 7:50.0
    shot 0:40.0
    penalty away 5 1:00.0
25 penalty away 1 0
    TO THE BOX away 1
    penalty away 1 1:00.0
28 lineup away 1 4 7 8
    REFUSED: number 5 is in the penalty box, and can't be replaced without a stand-in
30 inbound home
    game 7:50.0 running
    shot 0:40.0 running
    penalty away 5 1:00.0 running
    penalty away 1 1:00.0 running
42 goal home
    RELEASE away 5
    game 7:38.0
    shot 0:40.0
    penalty away 1 0:48.0
50 amend 7 42 goal away
    TO THE BOX away 5
    penalty away 5 0:48.0
55 inbound home
    game 7:38.0 running
    shot 0:40.0 running
    penalty away 5 0:48.0 running
    penalty away 1 0:48.0 running
    HORN shot, due at 95.0
96 amend 8 58 inbound home
    game 7:00.0 running
    shot 0:02.0 running
    penalty away 5 0:10.0 running
    penalty away 1 0:10.0 running
    no horn for shot, due at 98.0
99 whistle
    game 6:57.0
    penalty away 5 0:07.0
    penalty away 1 0:07.0
100 timeout away 0
    timeout 0:30.0 running
    HORN timeout, due at 130.0
140 inbound away
    game 6:57.0 running
    shot 0:40.0 running
    penalty away 5 0:07.0 running
    penalty away 1 0:07.0 running
    RELEASE away 5
    RELEASE away 1
150 board
    home 0, away 1, period 1, live
    game 6:47.0 running
    shot 0:30.0 running
    timeout 0:00.0
    interval 0:00.0
    fouls away 1: 1 of kind 0
    fouls away 5: 1 of kind 0
    HORN shot, due at 180.0
    HORN period, due at 557.0
600 board
    home 0, away 1, period 1, interval
    game 0:00.0
    shot 0:00.0
    timeout 0:00.0
    interval 1:17.0 running
    fouls away 1: 1 of kind 0
    fouls away 5: 1 of kind 0
