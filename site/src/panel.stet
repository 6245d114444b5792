// The column beside the picture, which says what's wanted and how the night is going.
import ./game
import ./hint { Hint }
import ./notebook { Key, Notebook }
import ./outcome { Knock, Outcome }
import ./rules/houses { Night }
import ./what_if_switch { WhatIf }
import ./words

table introduction(night: Night) -> Str {
  :monday    => "One of these sleepers has left a window open. Can you tell who, without waking the rest? The air slips under their door and leaves by the stone porch. Hang your ribbon on a lettered hook, then shut a numbered door. Did the draft stop?"
  :tuesday   => "A gale from porch to porch drowns out everything. With only the sheltered porch open, windy windows blow toward it. With only the windy porch open, sheltered windows draw from it."
  :wednesday => "Hooks are scarce here, so count. With one porch open, a steady ribbon is about one window’s worth of air, a strong one is two and a gale is three."
  :thursday  => "The stables have no porch. Whatever comes in at one window has to leave by the other, so find where the draft begins and where it ends."
  :friday    => "The only porch is sheltered. Find a windy window first, then shut the porch and follow that air to wherever else it gets out."
  :saturday  => "Air can go either way round the courtyard, and splits when it does. Shut a door to make it take the way past your ribbon."
  :sunday    => "Two courtyards, four windows and everything you’ve learned. Even a faint ribbon is telling you something."
}

pub view Panel() {
  live night = game.tonight.night

  <aside>
    <hgroup>
      <p>"{@night.day} night"</p>
      <h2>{@night.house_name}</h2>
    </hgroup>
    <p class="introduction" class.unplayed={game.attempt.moves.is_empty()}>
      {introduction(@night)}
    </p>
    <Tally night={@night}/>
    if game.tonight.has_knocked {
      <Outcome/>
    } else {
      <Knock/>
      <WhatIf/>
      <Hint/>
    }
    <Notebook key={game.rounds_begun}/>
    <Key/>
  </aside>
}

view Tally(night: Night) {
  <dl class="tally">
    <div><dt>"Open windows"</dt><dd>"{night.open_windows}"</dd></div>
    <div><dt>"Spare ribbons"</dt><dd>"{night.ribbons - game.tonight.ribbons.size}"</dd></div>
    <div class.late={game.tonight.minutes > night.deadline}>
      <dt>"Matron at {words.clock(night.deadline)}"</dt>
      <dd>{words.clock(game.tonight.minutes)}</dd>
    </div>
  </dl>
}
