# A correction can edit an entry that it has just inserted, and a refused one uses no id.
0 lineup home 1 2 6 7
0 lineup away 1 2 6 7
10 inbound home
    game 8:00.0 running
    shot 0:40.0 running
20 insert 15 whistle; amend 4 16 goal home
    game 7:54.0
    shot 0:40.0
21 insert 17 whistle; strike 5
22 insert 18 whistle; strike 9
    REFUSED: there's no entry 9
23 whistle
24 entries
    1 0.000 lineup home 1 2 6 7
    2 0.000 lineup away 1 2 6 7
    3 10.000 inbound home
    4 16.000 goal home
    6 23.000 whistle
