// What's kept between visits: each night's latest attempt, and its best result.
import json { Json }
import ./houses { Night }
import ./round { Move, Round, Storm }
import ./verdict { Stars }

// Only the moves are saved, so a round that's read back has been through the same rules as any
// other.
pub data Attempt { night: Night, storm: Storm, moves: List<Move> = [] }

pub fn Attempt.replay(self) -> Round {
  var game = Round(@night, @storm)
  for move in @moves { game.play(move) }

  game
}

pub data Entry { attempt: Attempt, best: Stars }

// The night that was played most recently comes last.
pub data Diary { entries: List<Entry> = [] }
pub Diary is Json

fn Diary.entry(self, night: Night) -> Entry? {
  @entries.last_where(entry => entry.attempt.night == night)
}

pub fn Diary.attempt(self, night: Night) -> Attempt? { @entry(night)?.attempt }
pub fn Diary.latest(self) -> Attempt? { @entries.last()?.attempt }
pub fn Diary.best(self, night: Night) -> Stars { @entry(night)?.best else 0 }

pub fn Diary.record(edit self, attempt: Attempt, stars: Stars) {
  // The night keeps its best stars and its latest attempt, and no other night loses anything.
  claim @best(attempt.night) == max(stars, (old self).best(attempt.night))
  claim @attempt(attempt.night) == attempt and @latest() == attempt
  claim every night: Night {
    night == attempt.night or @entry(night) == (old self).entry(night)
  }

  // No move that has been saved is lost, whatever a tab hands in.
  claim if (old self).attempt(attempt.night) is some(was) {
    @attempt(attempt.night) is some(now)
      and now.storm == was.storm
      and now.moves.starts_with(was.moves)
  }

  best = max(stars, @best(attempt.night))
  @entries.retain(entry => entry.attempt.night != attempt.night)
  @entries.push(Entry { attempt, best })
}

test "each night keeps the most stars that it has ever earned" (results: List<(Night, Stars)>) {
  var kept = Diary {}
  for (night, stars) in results { kept.record(Attempt { night, storm: 1 }, stars) }
  for night in Night.all {
    earned = results.filter(played => played.0 == night).map(played => played.1)
    expect kept.best(night) == (earned.max() else 0)
  }
}
