# The latest points count, and the board leaves out those that are as they began.
0 lineup home 1 2 6 7
0 lineup away 1 2 6 7
10 inbound home
    game 8:00.0 running
    shot 0:40.0 running
20 whistle
    game 7:50.0
    shot 0:30.0
21 lineup away 1 2 3 7
22 class away 3 2.5
23 lineup away 1 3 4 7
    REFUSED: the lineup has 8.5 points, and its cap is 8.0
24 class away 3 1.5
25 lineup away 1 3 4 7
26 board
    home 0, away 0, period 1, stopped
    game 7:50.0
    shot 0:30.0
    timeout 0:00.0
    interval 0:00.0
