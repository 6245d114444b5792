// The What if switch, and the line that says how well the chalk fits the notebook.
import ./game
import ./rules/round { Round }
import ./rules/what_if { Clash }
import ./words

pub view WhatIf() {
  <div class="what-if">
    <label>
      <input
        type="checkbox"
        role="switch"
        checked={game.is_what_if_on}
        on.change={game.switch_what_if(checked)}
      />
      "What if?"
    </label>
    <div aria-live="polite" aria-atomic="true">
      if game.imagined is some(imagined) { <p>{put_in_words(game.tonight, imagined.clashes)}</p> }
    </div>
  </div>
}

fn put_in_words(tonight: Round, clashes: [Clash]) -> Text {
  notes = tonight.notes.size
  var line: Text = if notes == 0 {
    "No notes to check yet."
  } else {
    "Your chalk fits {notes - clashes.size} of {notes.with_noun("note", "notes")}."
  }

  if clashes.first() is some(oldest) { line += " {words.clash(tonight.house, oldest)}" }
  if tonight.suspects.count() != tonight.night.open_windows { line += " {words.miscount(tonight)}" }
  line
}
