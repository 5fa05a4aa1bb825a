# Play goes on when an athlete on court is reclassified. The lineup still has to fit the cap.
0 lineup home 1 2 6 7
0 lineup away 1 2 6 7
10 inbound home
    game 8:00.0 running
    shot 0:40.0 running
20 class away 7 3
25 board
    home 0, away 0, period 1, live
    game 7:45.0 running
    shot 0:25.0 running
    timeout 0:00.0
    interval 0:00.0
    class away 7: 3.0
30 whistle
    game 7:40.0
    shot 0:20.0
31 lineup away 1 3 6 7
32 class away 7 3.5
    REFUSED: the lineup would have 8.5 points against a cap of 8.0, so change it first
33 class away 9 2.0
    REFUSED: number 9 isn't on the roster
34 class home 3 0
35 class home 4 127.5
36 board
    home 0, away 0, period 1, stopped
    game 7:40.0
    shot 0:20.0
    timeout 0:00.0
    interval 0:00.0
    class home 3: 0.0
    class home 4: 127.5
    class away 7: 3.0
