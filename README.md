# Snow in the Dormitory

This is a puzzle about drafts. It's midnight at a boarding school, and some of the locked bedrooms have a window open to the blizzard. You're the caretaker. Hang ribbons, steer the air with doors, and find those windows without waking anyone else.

## Running it

The game is written in Stet, whose pages are experimental. Run these commands in this folder.

    stet run --watch    # serves the page at http://127.0.0.1:8080
    stet test --scripts # runs the tests, which need Chromium
    stet prove          # proves the claims
    stet release        # writes the site to site/dist

## One night, from link to knock

1. Open <http://127.0.0.1:8080/?night=monday&storm=2>. The Lodge has one open window, you have one ribbon, and Matron comes at 12:05. From the porch, the corridor passes hook A, Ada, door 1, Basil, hook B, Cleo, door 2 and Dev.
2. Press hook A. The ribbon reads Steady and blows west, so one window's worth of air is heading for the porch.
3. Press hook B, and the ribbon moves there. It reads Still, so the window isn't Cleo's or Dev's.
4. Press door 1 to shut it, and press hook A again. It now reads Still, so the window isn't Ada's either.
5. Press Basil's room to chalk it, and press "Knock on 1 door". It's 12:04, so you get three stars. The page says "A perfect round" and "Your notes had settled it."

## The rules

There are seven nights, each in another house. A night and a storm's number decide which windows are open.

**Ribbons** hang on the lettered hooks, and show which way the air moves and how hard. A notebook keeps the readings, with a row for each setting of the numbered doors. The notebook, the key and a small picture's tags count in windows: 0 for Still, ¼ for Faint, 1 for Steady, 2 for Strong and 3+ for Gale.

**The clock** moves one minute when you swing a door or hang a ribbon, and two when you ask the cat. All else is free.

**The cat** advises a test, or names the sleepers if your notes settle it. She drops a test on the move that makes it stale, which is when every choice of windows that fits the notebook would give it the same reading. That gives no minutes back, and she says no more until she's asked again.

**The knock** is on the bedrooms that you've chalked. Every corridor door then opens, and flakes show the whole flow. You earn a star for finding every window, a second if you woke nobody else, and a third if you also knocked by Matron's round.

**Hindsight** then says the first of these that applies. Only notes made before the knock count, so playing on or reloading never changes it.

1. You were right, and your notes had settled it.
2. You were right by luck, which costs no star, and this many choices fitted your notes, counting yours.
3. Your notes had ruled your chalk out, and this is the oldest that clashed. A note *clashes* if it would have shown another level or direction with just the chalked windows open.
4. You chalked too many or too few.
5. Your notes couldn't tell, and this test would have. It has the fewest shut doors, then the lowest door numbers, compared from the first, and then the first hook.

### What if, and looking back

Neither is a move, so they change no real door, ribbon, clock, note, advice, star, saved night or link.

**What if?** imagines that just the chalked windows are open, however many that is. Its switch is off on a first visit, and is remembered across nights, reloads and tabs. At the knock, it goes with all that it shows.

- The picture shows the imagined air in yellow arrows, thicker at each level and absent where it's Still. Ribbons and tags stay real.
- The notebook crosses each note that clashes, and gets a row of every hook's imagined reading. Those aren't notes, the cat never uses them, and the row can't be pressed.
- A line says how many notes the chalk fits, which is the oldest that clashes, and whether the count is wrong. Of notes made together, the older ribbon's comes first. It never says which other choices fit, or how many.

**Looking back** begins when you press a row's doors. The row is marked, and the house is shown with those doors and a notice, which scroll into view if they must. If both don't fit, the notice comes first.

- Ribbons stay on their hooks. They, the tags, the imagined air, the What if row and the flakes follow the doors shown. The What if line, its crosses and the cat go by the real night.
- Until the knock, a ribbon with no note for those doors is dotted in, and its tag says "Not read", or "?" on a small picture. Afterward it shows its real draft, which isn't noted.
- "Back to now", the same row, the real doors' row, a door or a hook ends it, and does nothing more. The cat and the knock end it, and then act as ever. It also ends on a reload, another night or storm, or any move but chalk from another tab.
- Any other row looks back at its own doors. Chalk and the switch leave you looking back, and other tabs don't look back with you.

### Saves and links

The browser keeps a diary of each night's latest attempt and best stars. Two tabs on one night show the same attempt, and either can go on with it. Old saves and links still work.

The link button copies your puzzle's address. Following a link replaces any other attempt at that night, and asks first if that's half played. A yes holds however far another tab has taken that storm meanwhile, but a third storm that's half played gets its own question. The link's own storm keeps its moves.

A link is broken if it has a `night` or a `storm`, but the two don't name a puzzle. The page then saves nothing, opens the latest night or a fresh Monday, and says so once, in a message that stays until it's dismissed.

### Phones and double taps

On an upright phone, a long house is turned to fit. On a sideways one that's at least 568 pixels wide, the picture takes the whole height, and the rest scrolls beside it.

A double tap is a second press within 40 pixels of the first, by finger or mouse, before the first one's result has shown for half a second. It's ignored after "Another storm", "On to…", a dialog or a toast. Quick presses on a door, a hook, a bedroom or a day all count.

## Its limits

- A diary that can't be read is set aside whole, and the week starts afresh.
- A puzzle whose answer has been shown can still earn stars.
- Reloading while a link's question shows counts as "Keep my night".
- A broken link's message may cover things until it's dismissed.
- The floor plan isn't described to a screen reader.
- The page has only been tried in Chromium, and with no real screen reader.

## What's proved

The proofs are about what the game works out. They don't cover what the page draws, or rule out its stopping with an error.

- **Air balances** in each bedroom, porch and stretch of corridor. None passes a shut corridor door or window, enters on the sheltered side or leaves on the windy side. Given each gap's limit, it flows until every way has a full gap, or a thousand windows' worth is blowing.
- **A ribbon shows its own draft.** Its levels begin at 0, 0.02, 0.4, 1.3 and 2.2 windows' worth. Unless it's still, it points downwind.
- **The notebook is true.** Every hanging ribbon has a note for the doors as they stand, nothing else is noted, and nothing is rubbed out. No move changes the house or its windows, so the same doors always give the same readings.
- **You never have to guess, if you take long enough.** Any test can be noted, and only the right choice of that many windows fits them all.
- **Until the knock, only the notes tell two storms apart.** The same moves give the same clock, advice and imagined air for as long as they give the same notes.
- **The cat** accuses only the right sleepers, and her test always rules out a choice that fits. Her advice stays until it's stale or you knock, and she offers none unasked.
- **What if** gives the readings that the chalked windows really would. It finds just the notes that clash, oldest first, and the right answer has none.
- **Looking back** gives the real readings for its doors, and until the knock only those in the notebook. A ribbon lacks a reading at no other time. Rows and moves end it as the rules say. The switch, a row and "Back to now" make no move, and save or restart no night.
- **Hindsight** rests on the notes made before the knock. It says "settled" only of a right answer that nothing else fitted, and "lucky" only of a right answer. A wrong one gets its oldest clash, or else its wrong count, or else a test that would have told.
- **Moves and stars** are as the rules say. Before the knock there are no stars, and no note or advice comes free. After it, the chalk and the clock can't change. No more ribbons hang than the night allows.
- **The diary** keeps each night's best stars and latest attempt. Saving loses no saved move, and changes no other night. A tab that has missed saved moves can't add to that night or start another storm, so its press is dropped.
- **A half-played night is only started over after a yes.** "Another storm" asks nothing, so it checks this on every press.
- **A link costs no star.** The diary takes its storm, with any moves that it had, or else stays as it was because you haven't agreed to give up a half-played one.

The game also checks, as it runs, that a house has a fair place for its windows, that a floor plan's links lie between spaces, and that hindsight has found its test.

## What's only tested

**How hard the air blows** is within a ten-thousandth of a window's worth of a second solver's answer, in a sample of states. Both take flow to be proportional to the difference in pressure, which is simpler than real air. In every state, air blows just when it has a way in and a way out.

**Every house has puzzles,** any sleeper may be a culprit, and no puzzle rests on two nearly equal drafts at a level's edge. In all 601, the cat finds the answer by Matron's round if her advice costs no time, and air passes every open window after the knock. From a sample of other notebooks, she always has advice.

**The rest of hindsight** agrees with a slow model on a sample of nights. That covers a lucky knock's number, never calling a settled night lucky, and picking the simplest test. Its quick estimate agrees with the real readings, or defers to them, in every state.

**Old links** are covered by a checksum of all 9,999 storms a night, from a quicker copy of the choice that's compared with 51 real rounds a night. A sample of old saves keep their notebooks, clocks and stars.

**The page** is only tested in all that it draws, says, asks and stores, and so is reading the floor plans.

- The round on the screen is the one that its saved moves give, and What if doesn't change how it goes.
- Nothing shows the windows before the knock, though the page could work them out. At the Lodge and School House, two storms with the same notes have the same text, markup and pixels.
- In a sample of states, the yellow arrows match the imagined readings, and flakes reach just the open bedrooms. The arrows lie beneath the labels.
- On eight screens, from 568 by 320 to 1280 by 720, each house is whole, even beside the longest notice. No label is covered or cut off, and a press on one goes to its own control. "Not read", and the view after the knock, are only tried at School House.
- From 320 by 256 up, the picture keeps room for its labels, and the page never scrolls sideways.
- A broken link's message comes into a live region after the page is drawn.
- Double taps are ignored, even on a slow phone.
- If the browser loses its canvases and restores them, the picture is back within a second, and the night is as it was.
- With forced colors, an earned star is solid and an unearned one is hollow.

**Speed** is measured by hand. On Sunday in Chromium, with What if on and all 1,536 notes, a row takes about 40 ms, chalk or a door 75 ms, and the knock 0.15 s.

## The code

These files are in site/src.

- rules/ is the game, with no vars or views. Start at houses.stet, air.stet and round.stet. promises.stet has the proofs that span several moves.
- picture/ paints the canvas, and its scene.stet draws each frame.
- game.stet has the night on the screen, and saves.stet keeps it in step with the diary.
- sharing.stet copies and follows links. starting_over.stet gives up a night, and says when it may.
- double_tap.stet says what guards each double tap.
- The rest are views, from app.stet down. controls.stet lays real buttons over the canvas, for keyboards and screen readers. Their three layouts are in site/style.css.

A file's tests are beside it, and share helpers.tests. Those that span the page are screens.tests, labels.tests, two_tabs.tests and secret.tests. The scripts in test/ drive Chromium, for what a page test can't arrange or see.

Saves and links hold a storm's number, and not its windows. So changing a floor plan, or how windows are chosen, changes their puzzles and fails rules/diary.tests. That's why Wednesday and Friday stay as they are, though they open the same bedrooms in 7,411 storms.

The page uses Stet's look, data_table, tabs, dialog, toasts, tooltips and icons. It leaves out zoomable, since each house fits the screen, and shortcuts, since a stray key would cost a minute. The looking back notice isn't a toast, since it has to keep clear of the house and go whenever you come back.
