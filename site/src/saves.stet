// The diary in the browser's storage, which every tab shares.
import storage
import ./game
import ./rules/diary { Diary }
import ./rules/verdict

live slot = storage.slot("diary", Diary(), on.outside_change: catch_up())
pub live diary = @slot.value

// Every change to the diary goes through here. It's made to the newest diary, which another tab may
// have written in, so the screen catches up afterward.
pub fn write<R: Owned>(change: pure fn(edit Diary) -> R) -> R {
  answer = @slot.change(change)
  catch_up()
  answer
}

pub fn save_tonight() {
  (so_far, stars) = (game.attempt, verdict.stars(game.tonight))
  write(kept => kept.record(so_far, stars))
}

fn catch_up() {
  if @diary.attempt(game.attempt.night) is some(newest) { game.show(newest) }
}
