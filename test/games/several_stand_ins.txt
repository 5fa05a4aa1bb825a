# Two players are replaced at once, and then one of their stand-ins.
0 lineup home 1 2 6 7
0 lineup away 1 2 6 7
10 inbound home
    game 8:00.0 running
    shot 0:40.0 running
20 penalty away 6 0
    TO THE BOX away 6
    game 7:50.0
    shot 0:40.0
    penalty away 6 1:00.0
21 penalty away 7 0
    TO THE BOX away 7
    penalty away 7 1:00.0
22 lineup away 1 6 7 2 for 3
    REFUSED: number 3 isn't in the penalty box, so name no stand-in for them
23 lineup away 1 6 7 2 for 6
    REFUSED: number 6 is still in the lineup, so leave them out or name no stand-in
24 lineup away 1 2 3 7 for 6
    REFUSED: number 7 has time to serve, so name another stand-in
25 lineup away 1 2 3 for 6 4 for 7
    RELEASE away 6
    RELEASE away 7
    TO THE BOX away 3
    TO THE BOX away 4
    penalty away 3 1:00.0
    penalty away 4 1:00.0
26 lineup away 1 2 4 5 for 3
    RELEASE away 3
    TO THE BOX away 5
    penalty away 5 1:00.0
27 lineup away 1 3 4 5
    REFUSED: number 3 has to stay out until number 5 leaves the box
28 penalty home 2 0
    TO THE BOX home 2
    penalty home 2 1:00.0
29 lineup home 1 3 4 8 for 2
    RELEASE home 2
    TO THE BOX home 8
    penalty home 8 1:00.0
30 board
    home 0, away 0, period 1, stopped
    game 7:50.0
    shot 0:40.0
    timeout 0:00.0
    interval 0:00.0
    penalty away 5 1:00.0
    penalty away 4 1:00.0
    penalty home 8 1:00.0
    fouls home 2: 1 of kind 0
    stand-in home 8 for 2, counted as 2.0 with an allowance of 0.5
    fouls away 6: 1 of kind 0
    fouls away 7: 1 of kind 0
    stand-in away 4 for 7, counted as 3.5
    stand-in away 5 for 6 and 3, counted as 3.0
