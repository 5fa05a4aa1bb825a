# Ejections from the bench and the court, which let a team play short.
0 lineup home 1 2 6 7
0 lineup away 1 2 6 7
10 inbound home
    game 8:00.0 running
    shot 0:40.0 running
20 eject away 3
    DISQUALIFIED away 3
    game 7:50.0
    shot 0:30.0
21 eject away 3
    REFUSED: number 3 is disqualified already, so check the team and the number
22 inbound home
    game 7:50.0 running
    shot 0:30.0 running
30 eject away 7
    DISQUALIFIED away 7
    game 7:42.0
    shot 0:22.0
31 inbound home
    REFUSED: away number 7 is disqualified, so enter a lineup without them
32 lineup away 1
    REFUSED: the lineup has too many or too few players
33 lineup away 1 2
35 inbound home
    game 7:42.0 running
    shot 0:22.0 running
