// One night's play, from the first ribbon to the knock.
import ./cat { Advice }
import ./houses { Night }
import ./placement
import ./plan { Plan }
import ./ribbon { Note, Reading }
import ./subset { Subset, ways }

// A night and a storm together decide which windows are open.
pub const storm_count = 9999
pub type Storm = Int where 1 <= it <= storm_count

// Each of the first three reverses itself when it's made again.
pub type Move = swing(door: Int) | ribbon(hook: Int) | chalk(bedroom: Int) | ask_cat | knock

pub const minutes_to_ask = 2

pub type Round {
  pub readonly night: Night,
  pub readonly house: Plan,
  pub readonly windows: Subset,
  pub readonly doors: Subset,
  // The hooks that have a ribbon, starting with the one that was hung first.
  pub readonly ribbons: List<Int> = [],
  pub readonly notes: List<Note> = [],
  pub readonly suspects: Subset = Subset {},
  // What the cat has advised, until it has been followed.
  pub readonly advice: Advice? = none,
  pub readonly minutes: Int = 0,
  pub readonly has_knocked: Bool = false,
}
  claim @windows.count() == @night.open_windows and placement.can_be_deduced(@house, @windows)
  claim @ribbons.size <= @night.ribbons

pub fn Round.new(night: Night, storm: Storm) -> Round {
  house = night.plan()
  windows = placement.choose(house, night.open_windows, storm)
    else panic("this house has no fair place for its windows")
  Round { night, house, windows, doors: every_door(house) }
}

pub fn every_door(house: Plan) -> Subset { Subset { bits: ways(house.doors.size) - 1 } }

// What a ribbon on this hook shows, or would show, as the doors stand.
pub fn Round.reading(self, hook: Int) -> Reading { ribbon.survey(@house, @windows, @doors)[hook] }

// Whatever else has happened in between, the same door settings give the same readings.
pub proof fn same_doors_read_the_same(earlier: Round, later: Round, hook: Int) {
  require identical(earlier.house, later.house) and earlier.windows == later.windows
  claim if earlier.doors == later.doors { earlier.reading(hook) == later.reading(hook) }
}

// What the notebook has for this hook and these doors.
pub fn Round.noted(self, doors: Subset, hook: Int) -> Reading? {
  @notes.first_where(note => note.doors == doors and note.hook == hook)?.reading
}

// The next move that this advice calls for, or none if it has been followed.
pub fn Round.step_toward(self, advice: Advice) -> Move? {
  match advice {
    :watch(doors, hook) if @noted(doors, hook) is none => {
      door = @doors.differences(doors).members().first() else return :ribbon(hook)
      :swing(door)
    }
    :accuse(bedrooms) if not @has_knocked => {
      bedroom = @suspects.differences(bedrooms).members().first() else return :knock
      :chalk(bedroom)
    }
    else => none
  }
}

// A move that names something the house hasn't got is ignored, since it may come from an old save.
pub fn Round.play(edit self, move: Move) {
  claim identical(@house, old @house) and @windows == old @windows

  // After the knock, the doors and ribbons are there to play with, but the result stands.
  claim if old @has_knocked {
    @has_knocked and @suspects == old @suspects and @minutes == old @minutes
  }

  match move {
    :swing(door) if 0 <= door < @house.doors.size => @swing(door)
    :ribbon(hook) if @ribbons.has(hook) => @ribbons.retain(other => other != hook)
    :ribbon(hook) if 0 <= hook < @house.hooks.size => @hang(hook)
    :chalk(bedroom) if 0 <= bedroom < @house.bedrooms.size and not @has_knocked => {
      @suspects = @suspects.toggled(bedroom)
    }
    :ask_cat if @advice is none and not @has_knocked => @ask_cat()
    :knock if @suspects.count() > 0 => @knock()
    else => return
  }
}

fn Round.swing(edit self, door: Int) {
  @doors = @doors.toggled(door)
  @spend_a_minute()
  @take_notes()
}

// If there's no ribbon to spare, this moves the one that has hung the longest.
fn Round.hang(edit self, hook: Int) {
  if @ribbons.size == @night.ribbons { _ = @ribbons.remove(0) }
  @ribbons.push(hook)
  @spend_a_minute()
  @take_notes()
}

fn Round.ask_cat(edit self) {
  possible = cat.possibilities(@house, @night.open_windows, @notes)
  @advice = cat.advise(@house, possible, @doors, @ribbons)
  @minutes += minutes_to_ask
}

// The caretaker props every door open on the way, so that the whole flow can be seen.
fn Round.knock(edit self) {
  @has_knocked = true
  @advice = none
  @doors = every_door(@house)
  @take_notes()
}

fn Round.spend_a_minute(edit self) {
  if not @has_knocked { @minutes += 1 }
}

fn Round.take_notes(edit self) {
  for hook in @ribbons.filter(hook => @noted(@doors, hook) is none) {
    @notes.push(Note { doors: @doors, hook, reading: @reading(hook) })
  }

  if @advice is some(advice) and @step_toward(advice) is none { @advice = none }
}
