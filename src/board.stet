// What the library tells the scoreboard.
import ./play { Play }
import ./rules { Team }

pub data TeamBoard {
  // Shirt numbers in roster order, including any players in the penalty box.
  lineup: List<Int>,
}

// Everything that a display might show.
pub data Board { home: TeamBoard, away: TeamBoard }

pub fn Board.of(play: Play) -> Board {
  Board { home: team_board(play, :home), away: team_board(play, :away) }
}

fn team_board(play: Play, team: Team) -> TeamBoard {
  TeamBoard { lineup: play.squad(team).numbers() }
}
