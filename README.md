# Snow in the Dormitory

A puzzle about drafts. It's midnight at a boarding school, and some of the locked bedrooms have a window open to the blizzard. Work out which, and wake nobody else.

1. **Hang ribbons** on the lettered hooks, to see which way the air moves and how hard. The notebook, the key and the tags on a small picture count in windows: 0 for Still, ¼ for Faint, 1 for Steady, 2 for Strong and 3+ for Gale.
2. **Shut and open** the numbered doors, to steer it. A notebook keeps the readings.
3. **Chalk** the bedrooms that you suspect, and **knock**. Every corridor door then opens, and flakes show the whole flow.

There are seven nights, each in another house. You earn a star for finding every window, a second if you woke nobody else, and a third if you also knocked by Matron's round. Swinging a door or hanging a ribbon takes a minute, and asking the cat for a hint takes two, so hints may cost the third star. Thinking is free.

The cat advises a test, or names the sleepers if your notes already settle it. She drops a test on the move that makes it stale, which is when every choice of windows that fits the notebook would give it the same reading. That costs nothing and gives no minutes back, and she says no more until she's asked again.

**What if?** is a switch by Knock. It's off on a first visit, and the browser remembers it across nights, reloads and tabs. It's free and isn't a move, so it changes no clock, note, advice, star, saved night or link. While it's on, the page imagines that just the chalked bedrooms have their windows open, however many that is. A note *clashes* if its hook, under its own doors, would then show another level or direction.

- The picture shows the imagined air in yellow chalk, with a thicker arrow for each level and none where it's Still. Ribbons and their tags stay real.
- The notebook gets a What if row, with every hook's imagined reading for the doors shown, and each clashing note is crossed. The row's readings aren't notes, and the cat never uses them.
- A line says how many notes the chalk fits, which is the oldest that clashes, and whether the count is wrong. Of notes made together, the older ribbon's comes first. It never says which other choices fit, or how many.

At the knock, the switch and all that it shows go. Whether or not it was on, the outcome says the first of these that applies:

1. You were right, and your notes had settled it.
2. You were right by luck, and this many choices fitted your notes, counting yours.
3. Your notes had ruled your chalk out, and this is the oldest that clashed.
4. You chalked too many or too few.
5. Your notes couldn't tell, and this test would have. It has the fewest shut doors, then the lowest door numbers, compared from the first, and then the first hook.

Only notes made before the knock count, so playing on or reloading never changes those words. Nights that were knocked before there were such words get them too. Luck costs no star.

**Looking back.** Each notebook row's doors are a button, though the What if row has none. Pressing one shows the house with that row's doors, marks the row, and puts a notice by the picture, which scrolls into view if it must. In a window that's too low for both, the notice comes first. It's free and isn't a move, so it changes no real door, ribbon, clock, note, advice, star, saved night or link.

- Ribbons stay on the hooks where they now hang. They and the tags follow the doors shown, and so do the imagined air, the What if row and the flakes. The What if line, its marks and the cat go by the night as it really is.
- A ribbon may have no note for the doors shown. Its reading would be a test that nobody paid for, so until the knock it's only dotted in, and its tag says "Not read", or "?" on a small picture. After the knock it shows its real draft, which isn't noted.
- "Back to now" ends it, and so does the same row again, or the row of the doors as they really stand. Any other row looks back at its own doors.
- Chalk and the switch leave you looking back. A press on a door or a hook only brings you back to now. Asking the cat or knocking brings you back, and then acts as ever.
- A reload, another night or storm, or any move but chalk from another tab also ends it. Other tabs don't look back with you.

**A double tap** is a second press within 40 pixels of the first, before the screen has shown what the first did for half a second. If the first was on "Another storm", "On to…", a dialog or a toast, the second is ignored, by finger or by mouse. The week's days need no such rule, since they stay under the finger. Quick presses on a door, a hook or a bedroom all count.

The browser keeps each night's moves and best stars. Two tabs on the same night show the same attempt, and either can go on with it. The link button copies the address of the very puzzle that you're on. Following such a link replaces any other attempt at that night, and asks first if that's half played. A yes holds however far another tab has taken that storm meanwhile. If the night has become a third storm that's half played, you're asked again, and if it has become the link's own, that keeps its moves.

A link is broken if it has a `night` or a `storm`, but the two don't name a puzzle. The page then opens the latest night, or a fresh Monday, and says so once, in a notice that stays until it's dismissed. A broken link saves nothing.

    stet run --watch    # serves the page
    stet test --scripts # runs the tests, which need Chromium
    stet prove          # proves the claims
    stet release        # writes the site to site/dist

It's written in Stet, whose pages are experimental. It has only been tried in Chromium.

## Its limits

- A diary that can't be read is set aside whole, and the week starts afresh.
- A puzzle whose answer has been shown can still earn stars.
- Reloading while a link's question shows counts as "Keep my night".
- A broken link's message may cover things until it's dismissed.
- The floor plan isn't described to a screen reader.

## The rules that it keeps

These rules are proved. The proofs are about what the game works out, so it's only tested that the page draws and says those things, that each button does its own job, and that the diary gets to and from the browser's storage. Nor do they rule out the page stopping with an error.

- **Air balances.** Exactly as much enters each bedroom, porch and stretch of corridor as leaves it. None passes a shut corridor door or a shut window, comes in on the sheltered side or goes out on the windy side.
- **Air takes every way that it can.** Each gap is given a limit, and air is sent through the house until every way has a full gap, or a thousand windows' worth is blowing. Working out the limits from the pressures is only tested, and so is how hard the air blows, or that it blows at all.
- **A ribbon shows its own draft.** Its five levels begin at 0, 0.02, 0.4, 1.3 and 2.2 windows' worth. Unless it's still, it points the way that the air crosses the floor plan.
- **The notebook is true.** Each note is the reading for its hook and its doors, and every hanging ribbon has a note for the doors as they stand. Nothing else is noted, and nothing is rubbed out. No move changes the house or its windows, so the same doors always give the same readings.
- **You never have to guess, if you take long enough.** You can get any hook noted under any setting of the doors, and only the right choice of that many windows fits all those notes. That it can be done by Matron's round, and that each house has such a puzzle to offer, are only tested.
- **Until the knock, only the notes tell two storms apart.** Make the same moves in two storms on one night, and the clock, the advice and the imagined air stay the same for as long as the notes do. The page's code could still work the windows out from the storm's number, so that it shows nothing of them is only tested.
- **The cat never accuses the wrong sleepers, or sends you on a useless errand.** Whenever she's advising a test, making it would rule out a choice of windows that fits the notebook. A test stays until the move that makes it stale, or the knock, and an accusation stays until the knock. She offers nothing unasked. That she always has advice when she's asked is only tested.
- **What if tells the truth.** Each imagined reading is what a ribbon would really show if the chalked windows were the open ones. The notes that clash are just those that would then have read otherwise, oldest first, and the right answer never clashes.
- **Looking back tells the truth, and gives nothing away.** Each reading is the real one for the doors shown, and until the knock you only get those that are in the notebook. A ribbon only lacks a reading while you look back before the knock. Looking back ends on just the rows and moves described above, and a door or a hook that ends it is no move.
- **The What if switch, a notebook row and Back to now are free.** None of them makes a move, or saves or restarts a night. That the night then goes just the same is only tested.
- **The knock's words are fair.** They rest on the notes made before the knock, which no later move changes. "Settled" is said only of a right answer that nothing else fitted, and "lucky" only of a right answer. A wrong one is shown its oldest clash, or else its wrong count, or else a test that really would have told. It's only tested that a lucky knock's number is exact, that a settled night is never called lucky, and that the test shown has the fewest and lowest-numbered shut doors.
- **Each move does and costs what it says.** Swinging a door or hanging a ribbon takes one minute, asking the cat takes two, and all else is free. Before the knock, no note or advice comes free. After it, the chalk and the clock can't change. No more ribbons hang than the night allows.
- **Stars are earned just as described above,** and there are none before the knock. So only the right answer earns two, and it earns three just when it's in time.
- **The diary keeps each night's best stars and latest attempt.** Saving a night never loses a saved move, and changes no other night. A tab that has missed some of a night's saved moves can't add to it or start another storm, so such a press there before it catches up is dropped.
- **A half-played night is only started over if you've said yes** to a question. What the question says is only tested.
- **A link gets you its puzzle, or else a question, and costs no star.** Whatever the diary holds by then, it either takes the link's storm, with any moves that storm already had, or stays as it was because a half-played storm that you haven't agreed to give up is in the way. That the page then asks, and passes your yes on for the right storm, is only tested.

These are only tested:

- In every state that a night can be in, air blows just when it has a way in and a way out. In a sample of states, each draft is within a ten-thousandth of a window's worth of a second solver's answer. Both take the flow through a gap to be proportional to the difference in pressure, which is simpler than real air.
- In all 601 puzzles, the cat finds the answer before Matron's round, if her advice costs no time. After the knock, air passes through every open window.
- From a sample of other notebooks, the cat always has advice.
- The knock counts choices with the help of a quick estimate. In every state that a night can be in, that agrees with the real readings, or else leaves the choice to them. On a sample of nights, the knock's words agree with a slow model, and stay the same through later moves.
- In a sample of states, the chalk arrow at each hook has the imagined level and direction. The arrows are painted beneath the labels.
- A sample of nights with hints, as the first release would have saved them, keep their notebooks, clocks and stars.
- Each storm opens the windows that it always has. A checksum covers all 9,999 on each night, by a quicker copy of the last step of the choice, which is compared with 51 real rounds a night. One storm a night is also tried in the browser.
- A placement doesn't rest on two nearly equal drafts that fall on either side of a level's edge.
- On every night, any sleeper may be a culprit.
- Nothing on the page shows which windows are open until the knock. At the Lodge and at School House, two storms with the same notes are compared, with What if off and on, by their text, their elements' classes, styles and labels, and every pixel of a small picture of the house. At the Lodge they're also compared while looking back.
- In a sample of storms, flakes reach every bedroom whose window is open, and keep out of the rest.
- The round on the screen is the one that its saved moves give.
- Each house is whole on eight screens, from 568 by 320 to 1280 by 720. No label there is covered or cut off, even with ¼ or 3+ at any hook that can show it, and a press on one goes to its own door, hook or bedroom. School House is still whole after the knock.
- In a window of any shape from 320 by 256 up, the picture keeps enough room for its labels, and the page scrolls up and down if it must, but never sideways. That's tried for each house at 30 drawn sizes, and its labels and presses at the four tightest.
- On those screens, pressing a row leaves each house whole and in view, at the size that it was, with the longest notice beside or beneath it and no label covered. "Not read" is only tried at School House's hooks.
- A double tap on a button that starts a night or closes a dialog does just what one tap does, at nine places for each. Three of those buttons are also tapped with the processor slowed four times.
- When the browser loses its canvases and restores them, the whole picture is back within a second, with or without reduced motion, and the night is as it was.
- With forced colors, light or dark, an earned star is solid and an unearned one hollow, in the outcome and across the week.
- A broken link leaves the diary as it was, and its notice comes into a live region after the page is drawn. No real screen reader has been tried.
- Reading the floor plans, saving, links, and all else that the page draws and says.

Speed is only measured by hand. On Sunday, with the cat's advice standing, a door or a ribbon took under 30 ms in Chromium. With What if on and a hundred notes, chalk or a door took about 20 ms, and the knock at most 0.1 s, even if those notes ruled nothing out. With all 1,536 notes, they took 75 ms and 0.15 s. Pressing a row took about 10 ms with a hundred notes, and 40 ms with them all.

These are checked at run time: a round won't start in a house with no fair placement, a floor plan won't load if a link doesn't lie between two spaces, and the outcome would stop with an error if it found no test to tell wrong chalk from the answer.

## The code

| In site/src | |
|-|-|
| rules/ | The game, with no vars or views. Start at houses.stet for the floor plans, air.stet for the drafts and round.stet for the moves. what_if.stet tries the chalk against the notes, looking_back.stet shows a row's doors, and hindsight.stet says what the knock teaches. promises.stet has the proofs that span several moves |
| picture/ | The canvas. scene.stet draws each frame |
| game.stet | The page's state, and saving it |
| double_tap.stet | Dropping the second half of a double tap |
| The rest | The views. controls.stet lays real buttons over the canvas, for keyboards and screen readers |

The scripts in test/ drive the built page in Chromium, for what a page test can't arrange.

Saves and links hold a storm's number, and not its windows. So changing a floor plan or the way that windows are chosen changes which puzzle they name, and rules/diary.tests then fails. Links must keep their puzzles, so Wednesday and Friday stay as they are, though they open the same bedrooms for 7,411 of the 9,999 numbers.

The page uses Stet's look, data_table, tabs, dialog, toasts, tooltips and icons. It leaves out these parts:

- **zoomable,** since each house fits the screen's width, and is turned on its side on an upright phone. On one that's held sideways, and is at least 568 pixels wide, it takes the whole height, and the rest scrolls beside it.
- **toasts,** for the notice while looking back. That has to stay clear of the house, and go when the player comes back by any other way.
- **shortcuts,** since every move is a button that Tab and Enter reach, and a stray key would cost a minute.
