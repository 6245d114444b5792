import widgets/dialog

pub view Help(on.close) {
  <dialog.Dialog class="help" aria-label="The rules" on.close={on.close()}>
    <h2 tabindex="-1" autofocus>"Someone has left a window open"</h2>
    <p>
      "It’s midnight, the bedrooms are locked, and you’re the caretaker. Find the open windows, and let everyone else sleep."
    </p>
    <p>
      "Air comes in on the windy side, slips under bedroom doors and leaves on the sheltered side. It needs a way in and a way out. A porch acts as a very large open window."
    </p>
    <ol>
      <li>
        <b>"Hang ribbons"</b>
        " on the lettered hooks, to see which way the air moves and how hard. If you’ve none to spare, the oldest one moves."
      </li>
      <li>
        <b>"Shut and open"</b>
        " the numbered doors, to steer the air. The same doors always give the same readings, so old ones stay by their hooks in pencil."
      </li>
      <li><b>"Chalk"</b>" the bedrooms you suspect, and then "<b>"knock"</b>"."</li>
    </ol>
    <p>
      "Turn on "
      <b>"What if?"</b>
      " to imagine that just the chalked bedrooms have their windows open. Yellow arrows show that air, thicker where it blows harder, and the notebook gets a row of what each hook would read. A note that would have read differently clashes, and is marked with a cross. It’s free, and your ribbons stay real."
    </p>
    <p>
      <b>"Looking back"</b>
      " is free too. Press a row’s doors in the notebook, and the picture shows the house as those doors would leave it, What if and all. Until the knock, a ribbon that you never read under those doors is only dotted in. Your real doors don’t move, and Back to now, or any door or hook, brings you back."
    </p>
    <p>
      <b>"After the knock"</b>
      ", you’re told whether your notes had settled it or you were lucky, which costs no star. If you were wrong, you’re shown the note that ruled your chalk out, that your count was off, or a test that would have told."
    </p>
    <p>
      "You earn a star for finding every window, a second if you woke nobody else, and a third if you also knocked by Matron’s round. You never have to guess."
    </p>
    <button class="primary" on.click={on.close()}>"Back to the corridor"</button>
  </dialog.Dialog>
}
