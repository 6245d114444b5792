// Snow in the Dormitory: find the open windows by the drafts that they make.
import browser
import icons { Icon }
import widgets/toasts
import widgets/tooltips
import ./game
import ./help { Help }
import ./outcome { StarRow }
import ./panel { Panel }
import ./rules/houses { Night }
import ./stage { Stage }

view Page() {
  <main class="dark">
    <header>
      <h1>"Snow in the Dormitory"</h1>
      <Week/>
      <Tools/>
    </header>
    <Stage/>
    <Panel/>
    <tooltips.Tooltips delay={900ms}/>
    <toasts.ToastList/>
  </main>
}

view Week() {
  <nav id="week" class="week" tabindex="-1" aria-label="Nights">
    for night in Night.all {
      <button
        class="plain"
        aria-label={night.day}
        aria-current={night == game.tonight.night}
        on.click={game.go_to(night)}
      >
        {night.day.first_bytes(3)}
        <StarRow stars={game.best(night)}/>
      </button>
    }
  </nav>
}

view Tools() {
  var shows_help = false

  if @shows_help { <Help on.close={@shows_help = false}/> }
  <div class="tools">
    <button
      class="ghost icon"
      aria-label="How to play"
      data-tip="How to play"
      on.click={@shows_help = true}
    >
      <Icon name={icons.circle_question_mark}/>
    </button>
    <button
      class="ghost icon"
      aria-label="Copy a link to this puzzle"
      data-tip="Copy a link to this puzzle"
      on.click={await copy_link()}
    >
      <Icon name={icons.link}/>
    </button>
  </div>
}

fn copy_link() {
  link = "{window.location.origin}/?night={game.attempt.night.name}&storm={game.attempt.storm}"
  if await Clipboard.write(link) {
    toasts.show("Link copied. The same windows will be open for whoever follows it.")
  } else {
    toasts.show("This browser wouldn’t copy the link, which is {link}", duration: 0s)
  }
}
