# Snow in the Dormitory

A puzzle about drafts. It's midnight at a boarding school, and some of the locked bedrooms have a window open to the blizzard. Work out which, and wake nobody else.

1. **Hang ribbons** on the lettered hooks, to see which way the air moves and how hard.
2. **Shut and open** the numbered doors, to steer it. A notebook keeps the readings.
3. **Chalk** the bedrooms that you suspect, and **knock**. Every corridor door then opens, and flakes show the whole flow.

There are seven nights, each in another house. You earn a star for finding every window, a second if you woke nobody else, and a third if you also knocked by Matron's round. Swinging a door or hanging a ribbon takes a minute, and asking the cat for a hint takes two. Thinking is free.

The browser keeps each night's moves and best stars. If two tabs play the same night, it keeps the attempt that moved last. The link button copies the address of the very puzzle that you're on, and following such a link replaces any other attempt at that night.

    stet run --watch    # serves the page
    stet test           # runs the tests, which need Chromium
    stet prove          # proves the claims
    stet release        # writes the site to site/dist

It's written in Stet, whose pages are experimental. It has only been tried in Chromium.

## The rules that it keeps

These are proved, for calls that return:

- **Air balances.** Exactly as much enters each bedroom, porch and stretch of corridor as leaves it. None passes a shut corridor door or a shut window, comes in on the sheltered side or goes out on the windy side. That any air moves at all, and how much, is only tested.
- **Ribbons have five fixed levels.** More air never gives a lower level, and a reading has a direction just when it isn't still. Where the levels begin, and that the direction is the right one, are only tested.
- **The same door settings always give the same readings,** and no move changes the house or its windows. Copying those readings to the notebook and the screen is only tested.
- **The open windows can always be worked out.** For every other choice of as many windows, and so for a swap with any neighbor, some setting of the doors makes a ribbon on some hook read differently. That each house has such a placement to offer is only tested.
- **Only the right answer earns two stars,** and it earns three just when it's in time. After the knock, the chalk and the clock can't change. No more ribbons hang than the night allows.

These are only tested:

- Each draft is within a ten-thousandth of a window's worth of a second solver's answer. Both take the flow through a gap to be proportional to the difference in pressure, which is simpler than real air.
- A placement doesn't rest on two nearly equal drafts that fall on either side of a level's edge.
- On every night, any sleeper may be a culprit.
- The cat, who sees only the notebook, finds the answer before Matron's round.
- Nothing shows which windows are open until the knock. After it, air passes through all of them, and flakes keep out of the other bedrooms.
- Reading the floor plans, saving, links, and all that the page draws and says.

## The code

| In site/src | |
|-|-|
| rules/ | The game, with no vars or views. Start at houses.stet for the floor plans, air.stet for the drafts and round.stet for the moves |
| picture/ | The canvas. scene.stet draws each frame |
| game.stet | The page's state, and saving it |
| The rest | The views. controls.stet lays real buttons over the canvas, for keyboards and screen readers |

Saves and links hold a storm's number, and not its windows. So changing a floor plan or the way that windows are chosen changes which puzzle they name.

The page uses Stet's look, data_table, tabs, dialog, toasts, tooltips and icons. It leaves out these parts:

- **zoomable,** since each house fits the screen whole, and is turned on its side on a phone.
- **shortcuts,** since every move is a button that Tab and Enter reach, and a stray key would cost a minute.
