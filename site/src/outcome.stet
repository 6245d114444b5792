// The knock, and what came of it.
import icons { Icon }
import ./double_tap
import ./game
import ./rules/hindsight { Hindsight }
import ./rules/round { Round }
import ./rules/verdict { Fate, Stars }
import ./starting_over
import ./words

table headline(stars: Stars) -> Str {
  0 => "Still snowing indoors"
  1 => "Found, at a price"
  2 => "Right, but Matron saw the snow"
  3 => "A perfect round"
}

table caption(fate: Fate) -> Str {
  :found  => "Found"
  :woken  => "Woken for nothing"
  :missed => "Left in the snow"
  :slept  => "Sound asleep"
}

pub view Knock() {
  live suspects = game.tonight.suspects.members()

  <div class="knock">
    <button class="primary" disabled={@suspects.is_empty()} on.click={knock()}>
      if @suspects.is_empty() {
        "Knock"
      } else {
        "Knock on {@suspects.size.with_noun("door", "doors")}"
      }
    </button>
    <p>
      if @suspects.is_empty() {
        "First pick the bedrooms you suspect, to chalk them."
      } else {
        "Chalked: {words.sleepers_in(@suspects)}. You only knock once."
      }
    </p>
  </div>
}

fn knock() {
  game.play(:knock)

  // The focus scrolls to the outcome, which on a phone would take the flakes out of view.
  Window.focus("outcome")
  Window.scroll_into_view("scene")
}

pub view Outcome() {
  live stars = verdict.stars(game.tonight)

  <section id="outcome" class="outcome" aria-label="Outcome" tabindex="-1">
    <StarRow stars={@stars}/>
    <h3>{headline(@stars)}</h3>
    <ul>
      for fate in [Fate.found, Fate.missed, Fate.woken] {
        bedrooms = verdict.bedrooms_that_were(game.tonight, fate)
        if bedrooms.is_empty() { continue }
        <li><b class="is-{fate.name}">"{caption(fate)}: "</b>{words.sleepers_in(bedrooms)}</li>
      }
    </ul>
    <HindsightLine key={game.rounds_begun}/>
    // double_tap.stet looks for this attribute, to keep a second tap out of the new night.
    <div class="row" data-starts-night="">
      if game.tonight.night.next() is some(next) {
        <button class.primary={@stars >= 2} on.click={move_on(event, () => game.go_to(next))}>
          "On to {next.day}"
        </button>
      }
      <button
        class.primary={@stars < 2}
        on.click={move_on(event, () => starting_over.another_storm())}
      >
        "Another storm"
      </button>
    </div>
    <p>"The doors still work. Try them, and watch the snow."</p>
  </section>
}

view HindsightLine() {
  // No later move can change this, so it's worked out just once.
  var weighed = hindsight.weigh_notes(game.tonight)

  if @weighed is some(weighed) {
    <p class="hindsight">{put_in_words(game.tonight, weighed)}</p>
  }
}

fn put_in_words(tonight: Round, weighed: Hindsight) -> Text {
  match weighed {
    :settled => "Your notes had settled it."
    :lucky(choices) => "A lucky knock: {choices} choices fitted your notes."
    :ruled_out(clash) => "Your notes had ruled that out. {words.clash(tonight.house, clash)}"
    :miscounted => words.miscount(tonight)
    :untested(clash) => {
      real = words.reading(clash.note.reading)
      "Your notes couldn't tell. {words.would_read(tonight.house, clash)} It really reads {real}."
    }
  }
}

fn move_on(click: PointerEvent, start_night: fn()) {
  if double_tap.is_second_click(click) { return }
  start_night()
  Window.focus("top")
}

pub view StarRow(stars: Stars) {
  <span class="stars" role="img" aria-label="{stars} of 3 stars">
    for star in 1..=3 {
      <span class.won={star <= stars}><Icon name={icons.star}/></span>
    }
  </span>
}
