// What's kept between visits: each night's latest attempt, and its best result.
import json { Json }
import ./houses { Night }
import ./round { Move, Round, Storm }
import ./verdict { Stars }

// Only the moves are saved, so a round that's read back has been through the same rules as any
// other.
pub data Attempt { night: Night, storm: Storm, moves: List<Move> = [] }

pub fn Attempt.replay(self) -> Round {
  var game = Round(@night, @storm)
  for move in @moves { game.play(move) }

  game
}

// Whether this is the same puzzle as the earlier attempt, and begins with all of its moves.
pub fn Attempt.continues(self, earlier: Attempt) -> Bool {
  @night == earlier.night and @storm == earlier.storm and @moves.starts_with(earlier.moves)
}

pub fn Attempt.is_half_played(self) -> Bool { not @moves.is_empty() and not @moves.has(:knock) }

pub data Entry { attempt: Attempt, best: Stars }

// The night that was played most recently comes last.
pub type Diary { entries: List<Entry> = [] }
pub Diary is Json

pub fn Diary.new() -> Diary { Diary {} }

fn Diary.entry(self, night: Night) -> Entry? {
  @entries.last_where(entry => entry.attempt.night == night)
}

pub fn Diary.attempt(self, night: Night) -> Attempt? { @entry(night)?.attempt }
pub fn Diary.latest(self) -> Attempt? { @entries.last()?.attempt }
pub fn Diary.best(self, night: Night) -> Stars { @entry(night)?.best else 0 }

// Whether the diary has nothing for this attempt's night that the attempt lacks. A tab that has
// fallen behind another fails this, and can't change the diary until it has caught up.
fn Diary.is_within(self, attempt: Attempt) -> Bool {
  kept = @attempt(attempt.night) else return true
  attempt.continues(kept)
}

pub fn Diary.record(edit self, attempt: Attempt, stars: Stars) {
  // The night keeps its best stars and its latest attempt, and no other night loses anything.
  claim if (old self).is_within(attempt) {
    @best(attempt.night) == max(stars, (old self).best(attempt.night))
      and @attempt(attempt.night) == attempt
      and @latest() == attempt
  } else {
    identical(self, old self)
  }

  claim every night: Night {
    night == attempt.night or @entry(night) == (old self).entry(night)
  }

  // No move that has been saved is lost, whatever a tab hands in.
  claim if (old self).attempt(attempt.night) is some(was) {
    @attempt(attempt.night) is some(now)
      and now.storm == was.storm
      and now.moves.starts_with(was.moves)
  }

  // Nor is a move refused, if it follows on from those that are saved.
  claim @attempt(attempt.night) == attempt
    or ((old self).attempt(attempt.night) is some(was)
      and (was.storm != attempt.storm or not attempt.moves.starts_with(was.moves)))

  if @is_within(attempt) { @put(attempt, stars) }
}

// Swaps a night's attempt for an unplayed storm. This is the only way for moves to leave the diary.
pub fn Diary.start_over(edit self, given_up: Attempt, storm: Storm) {
  claim if (old self).is_within(given_up) {
    @attempt(given_up.night) == Attempt { night: given_up.night, storm }
  } else {
    identical(self, old self)
  }

  claim every night: Night {
    @best(night) == (old self).best(night)
      and (night == given_up.night or @entry(night) == (old self).entry(night))
  }

  if @is_within(given_up) { @put(Attempt { night: given_up.night, storm }, 0) }
}

// Opens a link's storm, whatever has become of its night. `agreed` is the storm that the player has
// agreed to give up. If any other is half played, this returns it, for them to be asked about.
pub fn Diary.open_storm(edit self, night: Night, storm: Storm, agreed: Storm?) -> Storm? {
  // The player gets the puzzle, or else nothing changes and there's a new question to ask.
  claim if result is some(in_the_way) {
    identical(self, old self)
      and in_the_way != storm
      and agreed != in_the_way
      and @attempt(night) is some(kept)
      and kept.storm == in_the_way
      and kept.is_half_played()
  } else {
    @attempt(night)?.storm == storm and @latest() == @attempt(night)
  }

  // The link's own storm keeps its moves, and any other gives way to an unplayed one.
  claim if result is none {
    @attempt(night)
      == if (old self).attempt(night)?.storm == storm {
        (old self).attempt(night)
      } else {
        some(Attempt { night, storm })
      }
  }

  // No half-played storm is lost without a yes to that very storm.
  claim if (old self).attempt(night) is some(was) {
    @attempt(night) == was or agreed == was.storm or was.moves.is_empty() or was.moves.has(:knock)
  }

  // No star is lost, and no other night changes.
  claim every other: Night {
    @best(other) == (old self).best(other)
      and (other == night or @entry(other) == (old self).entry(other))
  }

  kept = @attempt(night) else Attempt { night, storm }
  if kept.storm == storm {
    @record(kept, 0)
  } else if kept.is_half_played() and agreed != kept.storm {
    return kept.storm
  } else {
    @start_over(kept, storm)
  }

  none
}

fn Diary.put(edit self, attempt: Attempt, stars: Stars) {
  best = max(stars, @best(attempt.night))
  @entries.retain(entry => entry.attempt.night != attempt.night)
  @entries.push(Entry { attempt, best })
}

test "each night keeps the most stars that it has ever earned" (results: List<(Night, Stars)>) {
  var kept = Diary {}
  for (night, stars) in results { kept.record(Attempt { night, storm: 1 }, stars) }
  for night in Night.all {
    earned = results.filter(played => played.0 == night).map(played => played.1)
    expect kept.best(night) == (earned.max() else 0)
  }
}
