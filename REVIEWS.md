# Reviews

## 2027-01-09, at da4d7f6

Four bugs. None gives a wrong reading or loses a saved move.

**What I tried,** on the built page in Chromium:

- 153 random nights in all seven houses, about 6,700 steps of doors, ribbons, chalk, the cat, What if, looking back, reloads and the knock. After each step, the clock, tags, notebook, What if line, stars and the knock's words agreed with a separate model that has its own air solver.
- Looking back in every house on 31 screens, from 320 by 450 to 1920 by 1000, with every hook noted, with "Not read" tags, and after the knock. With no toast showing, no label was covered or cut off.
- Two tabs, the Back button, odd links, full storage, a damaged diary, the keyboard, double taps, and Sunday with all 1,536 notes.
- Outside the browser, the flakes reached every open bedroom, and no other, in all 601 puzzles.

### Bugs, worst first

1. **"Start the new storm" does nothing if the night has moved on in another tab.**
   - Input: open `/?night=monday&storm=2` and hang a ribbon on A. In a second tab, open `/?night=monday&storm=3`, which asks "Give up your Monday night?". Go back to the first tab and finish the night: chalk Basil and knock. One swing of a door will do too. Now press "Start the new storm" in the second tab.
   - Right: storm 3 opens, or the page asks again, or says that it didn't open it. README.md says that following a link replaces any other attempt at that night, and the player has said yes.
   - Seen: the question closes, with no message, and storm 2 is still there. The address is now `/`, so a reload doesn't help. After the single swing, the player goes on with the old puzzle, believing it's the one that was shared.
2. **The house vanishes when the browser resets its graphics.**
   - Input: with accelerated canvases, open `/?night=monday&storm=2`, and have the browser lose and restore them, as after a graphics driver's reset. I ran Chromium with `--use-angle=swiftshader --ignore-gpu-blocklist`, and sent DevTools' `Browser.crashGpuProcess`. Both canvases got `contextlost` and then `contextrestored`.
   - Right: the whole picture comes back, since the puzzle is read from the floor plan.
   - Seen: the sleepers, doors and ribbons come back, but float on plain blue, with no walls, corridor or porch. It stays so through moves, the knock and "Another storm". Choosing another night brought the house back.
3. **On a slow phone, a double tap on "On to Sunday" or "Another storm" swings a door in the new night.**
   - Input: at 360 by 740 with touch, knock on `/?night=saturday&storm=2`. Scroll until the middle of "On to Sunday" is 225 or 380 pixels down, or that of "Another storm" is 320 or 440. Tap it twice, 0.2 s apart.
   - Right: the new night begins at 12:00 with every door open. The player hadn't yet seen that door, and a minute can cost the third star.
   - Seen: it begins at 12:01 with a door shut (5, 7, 2 and 3, for those four places), and that's saved. It happened in 9 of 12 tries with the processor slowed four times, and 1 of 12 at full speed.
4. **On a small upright phone, the broken link's message covers the looking back notice, or the house.**
   - Input: on `/?night=sunday&storm=77`, hang a ribbon on A and shut door 1. Open `/?night=sunday`, leave its message showing, and press the row "none".
   - Right: the notice can be read and pressed, and "with the notice showing … no label is covered" (TICKET.md).
   - Seen: at 375 by 553, the message hides "Looking back: no door shut." and most of "Back to now". At 320 by 450, it hides Finn, Lena and hook D. Both are among README.md's eight screens. It can be dismissed.

### For the owner to decide

- **Should a damaged diary be announced?** With the saved text cut short, the page opens a fresh Monday with no stars on any night, and says nothing. A test expects the fresh Monday. Full storage does get a warning.
- **Should a puzzle whose answer has been shown still earn stars?** Knock wrongly on Monday's storm 2, follow a link to storm 3 and then one to storm 2, and knock on Basil: three stars at 12:00. It only cheats the player who does it.
