// The notice by the picture, while the player is looking back.
import ./game
import ./words

pub view Notice() {
  <div id="notice" class="notice" tabindex="-1" aria-live="polite" aria-atomic="true">
    if game.recalled is some(doors) {
      <div class="looking-back">
        <p>"Looking back: {words.setting(game.house, doors)}."</p>
        <button on.click={game.back_to_now()}>"Back to now"</button>
      </div>
    }
  </div>
}
