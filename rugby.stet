// The scoring table's logic for a game of wheelchair rugby. The scoreboard program keeps the
// buttons, the displays and the real time, and this library tells it what to sound, release or
// refuse.
import ./src/board { Board }
import ./src/events { Event, Refusal }
import ./src/play { Play }
import ./src/rules { Athlete, BadSetup, Rules }

pub type Game { play: Play }

// Sets up a game. The library keeps its own copy of the rules and the rosters.
export fn Game.new(rules: Rules, home: [Athlete], away: [Athlete]) -> Game fails BadSetup {
  Game { play: Play(rules, home, away) }
}

// Enters an event.
export fn Game.report(edit self, event: Event) fails Refusal { @play.apply(event) }

export fn Game.board(self) -> Board { Board.of(@play) }

// Each of these puts a failure into words for the table.
export fn explain_setup(problem: BadSetup) -> Text { "{problem}" }
export fn explain_refusal(refusal: Refusal) -> Text { "{refusal}" }
