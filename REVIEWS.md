# Reviews

Bugs 1, 2, 3, 5 and 6 below have since been fixed. The owner has left bug 4 and the four questions as they are, and README.md lists them as limits.

## 2027-01-09, at da4d7f6

Four bugs. None gives a wrong reading or loses a saved move.

**What I tried,** on the built page in Chromium:

- 153 random nights in all seven houses, about 6,700 steps of doors, ribbons, chalk, the cat, What if, looking back, reloads and the knock. After each step, the clock, tags, notebook, What if line, stars and the knock's words agreed with a separate model that has its own air solver.
- Looking back in every house on 31 screens, from 320 by 450 to 1920 by 1000, with every hook noted, with "Not read" tags, and after the knock. With no toast showing, no label was covered or cut off.
- Two tabs, the Back button, odd links, full storage, a damaged diary, the keyboard, double taps, and Sunday with all 1,536 notes.
- Outside the browser, the flakes reached every open bedroom, and no other, in all 601 puzzles.

### Bugs, worst first

1. **"Start the new storm" does nothing if the night has moved on in another tab.**
   - Input: open `/?night=monday&storm=2` and hang a ribbon on A. In a second tab, open `/?night=monday&storm=3`, which asks "Give up your Monday night?". Go back to the first tab and finish the night: chalk Basil and knock. One swing of a door will do too. Now press "Start the new storm" in the second tab.
   - Right: storm 3 opens, or the page asks again, or says that it didn't open it. README.md says that following a link replaces any other attempt at that night, and the player has said yes.
   - Seen: the question closes, with no message, and storm 2 is still there. The address is now `/`, so a reload doesn't help. After the single swing, the player goes on with the old puzzle, believing it's the one that was shared.
2. **The house vanishes when the browser resets its graphics.**
   - Input: with accelerated canvases, open `/?night=monday&storm=2`, and have the browser lose and restore them, as after a graphics driver's reset. I ran Chromium with `--use-angle=swiftshader --ignore-gpu-blocklist`, and sent DevTools' `Browser.crashGpuProcess`. Both canvases got `contextlost` and then `contextrestored`.
   - Right: the whole picture comes back, since the puzzle is read from the floor plan.
   - Seen: the sleepers, doors and ribbons come back, but float on plain blue, with no walls, corridor or porch. It stays so through moves, the knock and "Another storm". Choosing another night brought the house back.
3. **On a slow phone, a double tap on "On to Sunday" or "Another storm" swings a door in the new night.**
   - Input: at 360 by 740 with touch, knock on `/?night=saturday&storm=2`. Scroll until the middle of "On to Sunday" is 225 or 380 pixels down, or that of "Another storm" is 320 or 440. Tap it twice, 0.2 s apart.
   - Right: the new night begins at 12:00 with every door open. The player hadn't yet seen that door, and a minute can cost the third star.
   - Seen: it begins at 12:01 with a door shut (5, 7, 2 and 3, for those four places), and that's saved. It happened in 9 of 12 tries with the processor slowed four times, and 1 of 12 at full speed.
4. **On a small upright phone, the broken link's message covers the looking back notice, or the house.**
   - Input: on `/?night=sunday&storm=77`, hang a ribbon on A and shut door 1. Open `/?night=sunday`, leave its message showing, and press the row "none".
   - Right: the notice can be read and pressed, and "with the notice showing … no label is covered" (TICKET.md).
   - Seen: at 375 by 553, the message hides "Looking back: no door shut." and most of "Back to now". At 320 by 450, it hides Finn, Lena and hook D. Both are among README.md's eight screens. It can be dismissed.

### For the owner to decide

- **Should a damaged diary be announced?** With the saved text cut short, the page opens a fresh Monday with no stars on any night, and says nothing. A test expects the fresh Monday. Full storage does get a warning.
- **Should a puzzle whose answer has been shown still earn stars?** Knock wrongly on Monday's storm 2, follow a link to storm 3 and then one to storm 2, and knock on Basil: three stars at 12:00. It only cheats the player who does it.

## 2027-01-09, at 87a1226

Two more bugs, and another way to see bug 3. None gives a wrong reading or loses a saved move. The code hasn't changed, so the four above still stand, and the numbers go on from them.

**What I tried,** on the release build in Chromium, where the last review didn't look:

- 488 random nights played by doing just what the cat's words say, half of them after some stray moves. She was asked about 2,400 times, always had advice, and every night ended with the right sleepers and "Your notes had settled it."
- The canvas's pixels against the tags and buttons, in 280 states of all seven houses, upright and turned, now and looking back. Each of 190 streaming ribbons pointed as its tag did, and each of 1,360 doors was drawn as its button said.
- High contrast, larger default and minimum fonts, zoomed and split screens, and finger-sized taps on the labels and bedrooms of the four largest houses.
- Blocked storage, a refused clipboard, a frozen tab, a page restored by Back, and double presses on the dialogs' buttons.
- Tab and Shift+Tab through a long notebook on five screens, where the focus stayed in view, and a held Enter.
- 90 seconds of flakes and 420 changes of night, which didn't slow the page.

Touch, high contrast and the slow processor were emulated, and zoom and split screens by the window's size. I tried no real phone, other browser or screen reader.

### Bugs, worst first

5. **In high contrast, no stars look just like three.**
   - Input: turn on forced colors, as a Windows contrast theme does (DevTools can emulate `forced-colors: active`). Open `/?night=monday&storm=2`, chalk Ada and knock.
   - Right: the outcome shows that no star was earned, and the week shows each night's best.
   - Seen: "Still snowing indoors" is under three solid stars, the same as "A perfect round". Every night in the week but the chosen one has three too, even if it has never been played. It's so in both the light and the dark theme. The stars' spoken labels are right.
6. **In a small window that's a little wider than tall, the house is squeezed into a strip, and its labels pile up.** A phone's split screen is such a window, and so is a page that's zoomed far in.
   - Input: at 360 by 330, open `/?night=sunday&storm=77`, hang a ribbon on A, shut door 1 and press the row "none". Then try a fresh Sunday at 320 by 256, which is 1280 by 1024 zoomed to 400%, and click the middle of door 6's label and of Cleo's name.
   - Right: "each house is still whole on every screen, and no label is covered" (TICKET.md), and a press goes to its own door or bedroom. README.md's eight screens don't include these, but at 360 by 361 the picture gets the whole width.
   - Seen: at 360 by 330 the picture is 120 pixels wide. The wind's two labels lie over the bedrooms, with all twelve names printed across their words, and door 8 covers part of 6 and 7. The names are on the wind's labels at 412 by 380 too. At 320 by 256 the picture is 65 pixels wide and the plan can't be read. The two clicks shut doors 8 and 1, and it's 12:02.

**Bug 3 also happens with "Start the new storm".** At 360 by 740 with touch, make a move on `/?night=sunday&storm=77`, and open `/?night=sunday&storm=3`. Tap that button twice, 0.2 s apart, near its top edge where hook B lies behind it. The new night should begin with no move, but it's saved with a ribbon on B, which costs a minute. It happened in 10 of 10 tries with the processor slowed four or six times, and 0 of 5 at full speed.

### For the owner to decide

- **Should a link outlast a reload while its question is showing?** With Monday's storm 2 half played, open `/?night=monday&storm=3`, and reload without answering. The question is gone, the address is `/`, and storm 2 shows with no word that it isn't the shared puzzle. Following the link again works.
- **Is the game meant to be solvable with a screen reader?** README.md says that the buttons are there for one, and each is named. But all that the page says of the plan is "A plan of The Lodge, with the wind in the north". Nothing says which bedrooms lie between which doors and hooks, or on which side. So that player has only the cat, or trying chalk after chalk in What if.
