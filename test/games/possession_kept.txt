# As in possession_struck.txt, but changing the inbound costs no horn, since it isn't the origin.
0 lineup home 1 2 6 7
0 lineup away 1 2 6 7
10 inbound home
    game 8:00.0 running
    shot 0:40.0 running
10 possession home
    HORN shot, due at 50.0
51 insert 45 possession away
    shot 0:34.0 running
52 amend 3 10 inbound away
    HORN shot, due at 85.0
90 board
    home 0, away 0, period 1, live
    game 6:40.0 running
    shot 0:00.0
    timeout 0:00.0
    interval 0:00.0
