// The scoring table's logic for a game of wheelchair rugby. The scoreboard program keeps the
// buttons, the displays and the real time, and this library tells it what to sound, release or
// refuse.
