// Asking the cat, and what she seems to be saying.
import icons { Icon }
import ./game
import ./rules/cat { Advice }
import ./rules/round { Round }
import ./rules/subset { Subset }
import ./words

pub view Hint() {
  <div class="hint" tabindex="-1" aria-live="polite">
    if game.tonight.advice is some(advice) {
      <p><Icon name={icons.cat}/><span>{put_in_words(game.tonight, advice)}</span></p>
    } else {
      <button class="ghost" on.click={game.play(:ask_cat)}>
        <Icon name={icons.cat}/>"Ask the cat ({round.minutes_to_ask} minutes)"
      </button>
    }
  </div>
}

fn put_in_words(tonight: Round, advice: Advice) -> Text {
  match advice {
    :watch(doors, hook) => "Marmalade would {words.listed(steps_left(tonight, doors, hook))}."
    :accuse(bedrooms) => "Your notes already settle it. Marmalade is glaring at {words.sleepers_in(bedrooms.members())}."
  }
}

fn steps_left(tonight: Round, doors: Subset, hook: Int) -> List<Text> {
  var steps = tonight.doors.differences(doors).members().map(door => {
    verb = if doors.has(door) { "open" } else { "shut" }
    "{verb} door {words.door(door)}"
  })

  action = if tonight.ribbons.has(hook) { "watch the ribbon" } else { "hang a ribbon" }
  steps.push("{action} on hook {words.hook(hook)}")
  steps
}
