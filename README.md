# Wheelchair Rugby Table Official
A library for a C scoreboard program. It coordinates the game, shot and penalty clocks with
substitutions and lineup limits, and tells the scoring table what to sound, release or refuse.
