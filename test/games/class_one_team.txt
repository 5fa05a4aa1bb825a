# A substitution is judged by the new points, for that team alone.
0 lineup home 1 2 6 7
0 lineup away 1 2 6 7
10 inbound home
    game 8:00.0 running
    shot 0:40.0 running
20 whistle
    game 7:50.0
    shot 0:30.0
21 class away 5 3.0
22 lineup away 1 3 5 7
    REFUSED: the lineup has 8.5 points, and its cap is 8.0
23 lineup home 1 3 5 7
24 board
    home 0, away 0, period 1, stopped
    game 7:50.0
    shot 0:30.0
    timeout 0:00.0
    interval 0:00.0
    class away 5: 3.0
