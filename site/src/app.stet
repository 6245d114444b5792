// Snow in the Dormitory: find the open windows by the drafts that they make.
import icons { Icon }
import widgets/dialog
import widgets/tabs
import widgets/toasts
import widgets/tooltips
import ./double_tap
import ./game
import ./help { Help }
import ./notice { Notice }
import ./outcome { StarRow }
import ./panel { Panel }
import ./rules/diary { Diary }
import ./rules/houses { Night }
import ./saves
import ./sharing
import ./stage { Stage }
import ./starting_over

claim before Diary.start_over(_, given_up, _) { starting_over.is_allowed(given_up) }

view Page() {
  <main
    class="dark"
    class.turned={stage.is_turned}
    class.has-notice={game.recalled is not none}
    on.mount={double_tap.drop_second_taps()}
  >
    <header id="top" tabindex="-1">
      <h1>"Snow in the Dormitory"</h1>
      <Week/>
      <Tools/>
    </header>
    <tabs.Panel id="nights" class="night">
      <Stage/>
      <Notice/>
      <Panel/>
    </tabs.Panel>
    <tooltips.Tooltips delay={900ms}/>
    <toasts.ToastList/>
    <dialog.ConfirmDialog/>
  </main>
}

view Week() {
  <tabs.Tabs
    id="nights"
    class="week"
    aria-label="Nights"
    items={Night.all}
    selected={game.tonight.night}
    on.select={game.go_to(value)}
  >
    view label(night) {
      <abbr title={night.day}>{night.day.first_bytes(3)}</abbr>
      <StarRow stars={saves.diary.best(night)}/>
    }
  </tabs.Tabs>
}

view Tools() {
  var shows_help = false

  if @shows_help { <Help on.close={@shows_help = false}/> }
  <div class="tools">
    <button
      class="ghost icon"
      aria-label="How to play"
      data-tip="How to play"
      on.click={@shows_help = true}
    >
      <Icon name={icons.circle_question_mark}/>
    </button>
    <button
      class="ghost icon"
      aria-label="Copy a link to this puzzle"
      data-tip="Copy a link to this puzzle"
      on.click={await sharing.copy_link()}
    >
      <Icon name={icons.link}/>
    </button>
  </div>
}
