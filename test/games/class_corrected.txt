# A reclassification that a lineup relies on can be amended, but not struck.
0 lineup home 1 2 6 7
0 lineup away 1 2 6 7
10 inbound home
    game 8:00.0 running
    shot 0:40.0 running
20 whistle
    game 7:50.0
    shot 0:30.0
21 class away 5 2.0
22 lineup away 2 3 5 7
23 strike 5
    REFUSED: entry 6 at 22000 ms would be refused: the lineup has 8.5 points, and its cap is 8.0
24 amend 5 21 class away 5 1.5
25 board
    home 0, away 0, period 1, stopped
    game 7:50.0
    shot 0:30.0
    timeout 0:00.0
    interval 0:00.0
    class away 5: 1.5
26 strike 5; insert 20 class away 2 0.5
27 board
    home 0, away 0, period 1, stopped
    game 7:50.0
    shot 0:30.0
    timeout 0:00.0
    interval 0:00.0
    class away 2: 0.5
