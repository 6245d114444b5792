// Every reading so far, with a row for each setting of the doors, and the key to the five levels.
import fields
import extra/data_table { Column }
import ./controls { Arrow }
import ./game
import ./rules/ribbon { Level }
import ./rules/round { Round }
import ./rules/subset { Subset, ways }
import ./words

// The What if row has no doors of its own, since it follows those that the picture shows.
pub data Setting { open_doors: u32?, shut_doors: Text }
pub Setting is fields.Fields

// The doors and the hook of each note that clashes with the chalk.
live clashing =
  Set.of((game.imagined?.clashes else []).map(clash => (clash.note.doors, clash.note.hook)))

// The newest comes first.
fn settings_tried(tonight: Round) -> List<Setting> {
  var settings = List<Setting>()
  for open_doors in Set.of(tonight.notes.map(note => note.doors.bits)) {
    shut = round.shut_doors(tonight.house, Subset { bits: open_doors })
    shut_doors = if shut.is_empty() { "none" } else { shut.map(door => words.door(door)).join(" ") }
    settings.push(Setting { open_doors, shut_doors })
  }

  settings.reversed()
}

fn columns_for(hooks: [Text]) -> List<Column> {
  var columns: List<Column> = [
    data_table.column("shut_doors", "Shut", sortable: false, cell_class: "wrap"),
  ]
  for hook in hooks { columns.push(data_table.column(hook, hook, has_data: false)) }

  columns
}

pub view Notebook() {
  live hooks = List.filled_by(game.house.hooks.size, hook => words.hook(hook))

  live what_if_row: List<Setting> = if game.imagined is none {
    []
  } else {
    [Setting { open_doors: none, shut_doors: "What if" }]
  }

  live rows = @what_if_row + settings_tried(game.tonight)

  // One page holds the What if row and every setting of the doors.
  live table = data_table.table(
    @rows,
    setting => setting.shut_doors,
    columns_for(@hooks),
    query: data_table.Query { page_size: 1 + ways(game.house.doors.size) },
  )

  <section class="notebook">
    <h3>"Notebook"</h3>
    if game.tonight.notes.is_empty() {
      <p>
        "Hang a ribbon, and its readings will be noted here. Each door you swing or ribbon you hang takes a minute."
      </p>
    }
    if not @rows.is_empty() {
      <data_table.Table table={@table} label="Readings" cards={false} style.max-height="14rem">
        view cell(setting, field) {
          if setting.open_doors is some(bits) {
            <Entry doors={Subset { bits }} label={setting.shut_doors} hook={@hooks.find(field)}/>
          } else {
            <ImaginedEntry label={setting.shut_doors} hook={@hooks.find(field)}/>
          }
        }
      </data_table.Table>
    }
  </section>
}

view Entry(doors: Subset, label: Str, hook: Size?) {
  match hook {
    none => <RowButton doors={doors} label={label}/>
    some(index) => {
      if game.tonight.noted(doors, index) is some(reading) {
        clashes = @clashing.has((doors, index))
        <span
          class="level {reading.level.name}"
          class.clash={clashes}
          role="img"
          aria-label="{words.reading(reading)}{if clashes { ", clashes with your chalk" } else { "" }}"
        >
          <Arrow reading={reading}/>{reading.level.sign}
        </span>
      } else {
        <span class="unread" role="img" aria-label="Not read">"·"</span>
      }
    }
  }
}

view RowButton(doors: Subset, label: Str) {
  fn press() {
    game.press_row(doors)
    if game.recalled is none { return }

    // Beside the picture, the notice may have come up over the row. Beneath it, the picture wins.
    Window.scroll_into_view("row-{doors.bits}")
    Window.scroll_into_view("scene")

    // In a window that's too low for both, the player has to see that they're looking back.
    Window.scroll_into_view("notice")
  }

  <button
    id="row-{doors.bits}"
    class="plain doors"
    class.current={doors == game.tonight.doors}
    aria-description="Look back at these doors"
    aria-pressed={game.recalled == doors}
    on.click={press()}
  >
    {label}
  </button>
}

view ImaginedEntry(label: Str, hook: Size?) {
  match hook {
    none => <span class="what-if-label">{label}</span>
    some(index) => {
      reading = game.imagined?.readings.get(index) else return
      <span class="level imagined" role="img" aria-label={words.reading(reading)}>
        <Arrow reading={reading}/>{reading.level.sign}
      </span>
    }
  }
}

pub view Key() {
  <section>
    <h3>"Reading a ribbon"</h3>
    <dl class="key">
      for level in Level.all {
        <dt><span class="level {level.name}">{level.sign}</span>{level.label}</dt>
        <dd>{level.meaning}</dd>
      }
    </dl>
  </section>
}
