# A lineup with several faults is refused for the first of them in this order.
0 lineup home 1 2 6 7
0 lineup away 1 2 6 7
1 eject away 3
    DISQUALIFIED away 3
2 lineup away 3 9 9 7 6
    REFUSED: number 3 is disqualified, so leave them out of the lineup
3 lineup away 9 9 7 6 5
    REFUSED: the lineup has too many or too few players
4 lineup away 9 9 7 6
    REFUSED: number 9 is named twice
5 lineup away 9 5 6 7
    REFUSED: number 9 isn't on the roster
6 lineup away 4 5 6 7
    REFUSED: the lineup has 11.0 points, and its cap is 8.0
