// One night's play, from the first ribbon to the knock.
import ./air
import ./cat { Advice }
import ./houses { Night }
import ./looking_back
import ./placement
import ./plan { Plan }
import ./ribbon { Note, Reading }
import ./subset { Subset, ways }
import ./what_if

part promises

// A night and a storm together decide which windows are open.
pub const storm_count = 9999
pub type Storm = Int where 1 <= it <= storm_count

// Each of the first three reverses itself when it's made again.
pub type Move = swing(door: Int) | ribbon(hook: Int) | chalk(bedroom: Int) | ask_cat | knock

pub const minutes_to_ask = 2

pub type Round {
  pub readonly night: Night,
  pub readonly house: Plan,
  // This is private so that no view gives it away by a slip. Other files get it from `revealed`.
  windows: Subset,
  pub readonly doors: Subset,
  // The hooks that have a ribbon, starting with the one that was hung first.
  pub readonly ribbons: List<Int> = [],
  pub readonly notes: List<Note> = [],
  pub readonly suspects: Subset = Subset {},
  // What the cat has advised, until it goes stale.
  pub readonly advice: Advice? = none,
  // While she advises a test, the choices of windows that fit the notebook. They're kept because
  // going through the whole notebook again would hold up each move.
  possible: List<Subset> = [],
  pub readonly minutes: Int = 0,
  pub readonly has_knocked: Bool = false,
  // How many notes there were just before the knock, which may add some of its own.
  notes_at_knock: Size = 0,
}
  claim @windows.count() == @night.open_windows and placement.can_be_deduced(@house, @windows)
  claim @windows.bits < ways(@house.bedrooms.size) and @suspects.bits < ways(@house.bedrooms.size)
  claim @doors.bits < ways(@house.doors.size)
  claim @ribbons.size <= @night.ribbons
  // Every note is true, and every ribbon that's hanging has a note for the doors as they stand.
  claim every note in @notes { ribbon.explains(@house, @windows, note) }
  claim every hook in @ribbons {
    0 <= hook < @house.hooks.size and has_note(@notes, @doors, hook)
  }
  claim @notes_at_knock <= @notes.size
  claim if @has_knocked { @advice is none }
  // The cat never accuses an innocent sleeper, or overlooks a guilty one.
  claim if @advice is some(:accuse(bedrooms)) { bedrooms == @windows }
  // Nor does she waste the player's time. Making her test would rule out something that now fits.
  claim if @advice is some(:watch(doors, hook)) {
    any guess: Subset {
      cat.fits(@house, @night.open_windows, @notes, guess)
        and cat.tells_apart(@house, doors, hook, guess, @windows)
    }
  }
  // The choices that she keeps in mind are never out of date.
  claim if @advice is some(:watch(_, _)) {
    every guess: Subset {
      @possible.has(guess) == cat.fits(@house, @night.open_windows, @notes, guess)
    }
  }

spec fn has_note(notes: [Note], doors: Subset, hook: Int) -> Bool {
  any note in notes { note.doors == doors and note.hook == hook }
}

pub fn Round.new(night: Night, storm: Storm) -> Round {
  claim result.night == night and result.minutes == 0 and not result.has_knocked
  claim result.notes.is_empty() and result.ribbons.is_empty() and result.suspects == Subset {}
  claim result.doors == every_door(result.house)

  house = night.plan()
  windows = placement.choose(house, night.open_windows, storm)
    else panic("this house has no fair place for its windows")
  Round { night, house, windows, doors: every_door(house) }
}

pub fn every_door(house: Plan) -> Subset {
  claim every door in 0..32 { result.has(door) == (door < house.doors.size) }

  Subset { bits: ways(house.doors.size) - 1 }
}

pub fn shut_doors(house: Plan, doors: Subset) -> List<Int> {
  every_door(house).differences(doors).members()
}

// The open windows, which are a secret until the knock.
pub fn Round.revealed(self) -> Subset? {
  claim result == if @has_knocked { some(@answer()) } else { none }

  if @has_knocked { @windows } else { none }
}

// The same for claims, which may know the secret since they never run.
pub spec fn Round.answer(self) -> Subset { @windows }

// Whether this round has the windows that the earlier one has already revealed.
pub fn Round.repeats(self, earlier: Round) -> Bool { earlier.revealed() == @windows }

// What the notebook has for this hook and these doors. Until the knock, the page gets all its
// readings from here.
pub fn Round.noted(self, doors: Subset, hook: Int) -> Reading? {
  claim (result is not none) == has_note(@notes, doors, hook)
  claim if result is some(reading) {
    ribbon.shows(@house, reading, air.flow(@house, @windows, doors)[@house.hooks[hook]])
  }

  @notes.first_where(note => note.doors == doors and note.hook == hook)?.reading
}

// The notes that were made before the knock.
pub fn Round.evidence(self) -> [Note] {
  claim if not @has_knocked { result == @notes }
  claim every note in result { ribbon.explains(@house, @answer(), note) }

  if @has_knocked { @notes[..@notes_at_knock] } else { @notes }
}

// The next move that this advice calls for, or none if it has been followed.
pub fn Round.step_toward(self, advice: Advice) -> Move? {
  match advice {
    :watch(doors, hook) if @noted(doors, hook) is none => {
      door = @doors.differences(doors).members().first() else return :ribbon(hook)
      :swing(door)
    }
    :accuse(bedrooms) if not @has_knocked => {
      bedroom = @suspects.differences(bedrooms).members().first() else return :knock
      :chalk(bedroom)
    }
    else => none
  }
}

// Swinging a door or hanging a ribbon takes a minute, and asking the cat takes two. All else is
// free, and the clock stops at the knock.
spec fn minutes_for(game: Round, move: Move) -> Int {
  match move {
    _ if game.has_knocked => 0
    :swing(door) if 0 <= door < game.house.doors.size => 1
    :ribbon(hook) if 0 <= hook < game.house.hooks.size and not game.ribbons.has(hook) => 1
    :ask_cat if game.advice is none => 2
    else => 0
  }
}

// Every choice of windows that fits the notebook would give the same reading for this test.
spec fn is_stale(game: Round, advice: Advice) -> Bool {
  :watch(doors, hook) = advice else return false
  every one: Subset {
    every other: Subset {
      not cat.fits(game.house, game.night.open_windows, game.notes, one)
        or not cat.fits(game.house, game.night.open_windows, game.notes, other)
        or not cat.tells_apart(game.house, doors, hook, one, other)
    }
  }
}

// A move that names something the house hasn't got is ignored, since it may come from an old save.
pub fn Round.play(edit self, move: Move) {
  claim @night == old @night and identical(@house, old @house) and @windows == old @windows
  claim @minutes == old @minutes + minutes_for(old self, move)

  // Nothing can be learned for free before the knock.
  claim if @minutes == old @minutes and not @has_knocked {
    @notes == old @notes and @advice == old @advice
  }

  // Each move does what it says to the doors, the ribbons and the chalk, and nothing else to them.
  claim @doors == match move {
    :swing(door) if 0 <= door < @house.doors.size => (old @doors).toggled(door)
    :knock if @suspects.count() > 0 => every_door(@house)
    else => old @doors
  }

  claim @ribbons == match move {
    :ribbon(hook) if (old @ribbons).has(hook) => (old @ribbons).filter(other => other != hook)
    :ribbon(hook) if 0 <= hook < @house.hooks.size => {
      (old @ribbons)[(if (old @ribbons).size == @night.ribbons { 1 } else { 0 })..] + [hook]
    }
    else => old @ribbons
  }

  claim @suspects == match move {
    :chalk(bedroom) if 0 <= bedroom < @house.bedrooms.size and not @has_knocked => {
      (old @suspects).toggled(bedroom)
    }
    else => old @suspects
  }

  claim @has_knocked == (old @has_knocked or (move == :knock and @suspects.count() > 0))

  // After the knock, the doors and ribbons are there to play with, but the result stands.
  claim if old @has_knocked {
    @has_knocked and @suspects == old @suspects and @minutes == old @minutes
  }

  // Neither the knock nor anything after it adds to what the player knew when they knocked.
  claim if @has_knocked { @evidence() == (old self).evidence() }

  // Advice that has been paid for stays until the knock, or until the move that makes it stale.
  claim if old @advice is some(advice) {
    @advice == if @has_knocked or is_stale(self, advice) { none } else { some(advice) }
  }

  // The cat never offers advice unasked.
  claim if old @advice is none and move != :ask_cat { @advice is none }

  // Nothing is rubbed out of the notebook, and all that's added is what a ribbon now shows.
  claim @notes.starts_with(old @notes)
  claim every index in (old @notes).size..@notes.size {
    @notes[index].doors == @doors and @ribbons.has(@notes[index].hook)
  }

  match move {
    :swing(door) if 0 <= door < @house.doors.size => @swing(door)
    :ribbon(hook) if @ribbons.has(hook) => @ribbons.retain(other => other != hook)
    :ribbon(hook) if 0 <= hook < @house.hooks.size => @hang(hook)
    :chalk(bedroom) if 0 <= bedroom < @house.bedrooms.size and not @has_knocked => {
      @suspects = @suspects.toggled(bedroom)
    }
    :ask_cat if @advice is none and not @has_knocked => @ask_cat()
    :knock if @suspects.count() > 0 => @knock()
    else => return
  }
}

fn Round.swing(edit self, door: Int) {
  require 0 <= door < @house.doors.size

  @spend_a_minute()
  @arrange(@doors.toggled(door), @ribbons)
}

// If there's no ribbon to spare, this moves the one that has hung the longest.
fn Round.hang(edit self, hook: Int) {
  require 0 <= hook < @house.hooks.size

  var ribbons = @ribbons
  if ribbons.size == @night.ribbons { _ = ribbons.remove(0) }
  ribbons.push(hook)
  @spend_a_minute()
  @arrange(@doors, ribbons)
}

fn Round.ask_cat(edit self) {
  proved require not @has_knocked

  @possible = cat.possibilities(@house, @night.open_windows, @notes)
  @advice = cat.advise(@house, @possible, @doors, @ribbons)
  @minutes += minutes_to_ask
}

// The caretaker props every door open on the way, so that the whole flow can be seen.
fn Round.knock(edit self) {
  if not @has_knocked { @notes_at_knock = @notes.size }
  @has_knocked = true
  @advice = none
  @arrange(every_door(@house), @ribbons)
}

fn Round.spend_a_minute(edit self) {
  if not @has_knocked { @minutes += 1 }
}

// Sets the doors and the ribbons, and notes each reading that's new.
fn Round.arrange(edit self, doors: Subset, take ribbons: List<Int>) {
  proved require doors.bits < ways(@house.doors.size)
  proved require ribbons.size <= @night.ribbons
  proved require every hook in ribbons { 0 <= hook < @house.hooks.size }
  claim if old @advice is some(advice) {
    @advice == if is_stale(self, advice) { none } else { some(advice) }
  }

  var fresh = List<Note>()
  for index, hook in ribbons {
    invariant every done in ribbons[..index] {
      has_note(@notes, doors, done) or has_note(fresh, doors, done)
    }

    if @noted(doors, hook) is not none { continue }
    reading = ribbon.reading_at(@house, @windows, doors, hook) else panic("there's no such hook")
    fresh.push(Note { doors, hook, reading })
  }

  if not fresh.is_empty() { @write_down(doors, fresh) }
  (@doors, @ribbons) = (doors, ribbons)
}

// Any note can make the cat's test stale, and a note of that very test always does.
fn Round.write_down(edit self, doors: Subset, fresh: [Note]) {
  proved require every note in fresh {
    note.doors == doors and ribbon.explains(@house, @windows, note)
  }

  @notes.extend(fresh)
  some(:watch(setting, hook)) = @advice else return
  @possible = cat.narrowed(@house, @possible, doors, fresh)
  if not cat.is_in_doubt(@house, @possible, setting, hook) { @advice = none }
}
