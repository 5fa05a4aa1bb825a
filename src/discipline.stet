// What each athlete has been called for, over the whole game.
import ./events { Foul }

pub type Discipline {
  // How often each has been committed. A list of them would make every tick slower as it grew.
  counts: Map<Foul, Size> = Map(),
}

pub fn Discipline.new() -> Discipline { Discipline {} }

// How many fouls of that kind the player has committed.
pub fn Discipline.count(self, foul: Foul) -> Size { @counts.get(foul) else 0 }

pub fn Discipline.record(edit self, foul: Foul) { @counts[foul] = @count(foul) + 1 }
