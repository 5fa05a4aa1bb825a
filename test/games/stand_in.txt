# A stand-in is counted as the player they replaced, who waits until a goal releases them.
0 lineup home 1 2 6 7
0 lineup away 1 2 6 7
10 inbound home
    game 8:00.0 running
    shot 0:40.0 running
20 penalty away 6 0
    TO THE BOX away 6
    game 7:50.0
    shot 0:40.0
    penalty away 6 1:00.0
25 inbound home
    game 7:50.0 running
    shot 0:40.0 running
    penalty away 6 1:00.0 running
35 whistle
    game 7:40.0
    shot 0:30.0
    penalty away 6 0:50.0
36 lineup away 1 2 7 5 for 6
    RELEASE away 6
    TO THE BOX away 5
    penalty away 5 0:50.0
37 lineup away 1 3 5 7
    REFUSED: the lineup has 8.5 points, and its cap is 8.0
38 lineup away 1 2 5 6
    REFUSED: number 6 has to stay out until number 5 leaves the box
40 inbound home
    game 7:40.0 running
    shot 0:30.0 running
    penalty away 5 0:50.0 running
50 goal home
    RELEASE away 5
    game 7:30.0
    shot 0:40.0
51 lineup away 1 3 5 7
52 lineup away 1 2 6 7
53 board
    home 1, away 0, period 1, stopped
    game 7:30.0
    shot 0:40.0
    timeout 0:00.0
    interval 0:00.0
    fouls away 6: 1 of kind 0
