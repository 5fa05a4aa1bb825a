# A wrong goal is mended together with a substitution. Then two lineups are, on one line.
0 lineup home 1 2 6 7
0 lineup away 1 2 6 7
10 inbound home
    game 8:00.0 running
    shot 0:40.0 running
20 penalty away 6 0
    TO THE BOX away 6
    game 7:50.0
    shot 0:40.0
    penalty away 6 1:00.0
25 inbound home
    game 7:50.0 running
    shot 0:40.0 running
    penalty away 6 1:00.0 running
35 goal home
    RELEASE away 6
    game 7:40.0
    shot 0:40.0
40 inbound away
    game 7:40.0 running
    shot 0:40.0 running
45 whistle
    game 7:35.0
    shot 0:35.0
46 lineup away 1 2 5 7
50 amend 6 35 goal away
    REFUSED: entry 9 at 46000 ms would be refused: number 6 is in the penalty box, and can't be replaced without a stand-in
51 amend 6 35 goal away; amend 9 46 lineup away 1 2 7 5 for 6
    TO THE BOX away 5
    penalty away 5 0:45.0
51 board
    home 0, away 1, period 1, stopped
    game 7:35.0
    shot 0:35.0
    timeout 0:00.0
    interval 0:00.0
    penalty away 5 0:45.0
    fouls away 6: 1 of kind 0
    stand-in away 5 for 6, counted as 3.0
52 insert 47 penalty home 7 0;insert 48 lineup home 1 2 6 3 for 7 ; amend 9 46 lineup away 1 2 7 4 for 6
    RELEASE away 5
    TO THE BOX away 4
    TO THE BOX home 3
    shot 0:40.0
    penalty away 4 0:45.0
    penalty home 3 1:00.0
52 board
    home 0, away 1, period 1, stopped
    game 7:35.0
    shot 0:40.0
    timeout 0:00.0
    interval 0:00.0
    penalty away 4 0:45.0
    penalty home 3 1:00.0
    fouls home 7: 1 of kind 0
    stand-in home 3 for 7, counted as 3.5
    fouls away 6: 1 of kind 0
    stand-in away 4 for 6, counted as 3.0
