// Snow in the Dormitory: find the open windows by the drafts that they make.
import widgets/tooltips
import ./game
import ./panel { Panel }
import ./rules/houses { Night }
import ./stage { Stage }

view Page() {
  <main class="dark">
    <header>
      <h1>"Snow in the Dormitory"</h1>
      <Week/>
    </header>
    <Stage/>
    <Panel/>
    <tooltips.Tooltips delay={900ms}/>
  </main>
}

view Week() {
  <nav class="week" aria-label="Nights">
    for night in Night.all {
      <button
        class="plain"
        aria-label={night.day}
        aria-current={night == game.tonight.night}
        on.click={game.begin(night)}
      >
        {night.day.first_bytes(3)}
      </button>
    }
  </nav>
}
