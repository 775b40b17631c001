# Shadows on the Seabed

A game in a web page. You tow a side-scan sonar over an unknown seabed, and read the shadows to tell a wreck's gold from ordinary rocks. It's written in Stet, whose pages are experimental.

    stet run --watch    # serves the page, and needs Node 22.15 or later
    stet test           # the page tests need Chromium, and --scripts adds those in test/
    stet prove

## How to play

1. **Drag across the sea** to tow a pass, or press "Tow a search line". A high tow sees further, and a low one is sharper. The boat tows 150 m of each wreck's allowance as it arrives.
2. **Follow the trail.** The current has sorted the cargo by weight, in the order of the manifest.
3. **Pick a bright spot,** and drag the ruler over its shadow to get its height. The ruler's midpoint has to be in that contact's own shadow. Silver, crates and squared rocks all look like a gold chest from above, but none of them is 0.9 m tall. If it says "at least", tow past again from another side or range.
4. **Dive on the best contacts,** and draw the chart, which also shows what you missed. It can be saved as a picture.
5. **Sail on,** with what's in your purse, to the next wreck or to one whose number you type.

Search lines follow a pattern for each height. If one was cut short, the next press at that height tows the rest of it, even after a reload. A pass that she drags exactly along a line, on its heading and leaving no gap, counts toward it too.

Scroll or pinch to zoom. The voyage is kept in the browser, with a reading for each pass of each contact, and a number gives everyone the same wreck.

Without a pointer, press Enter on the map to bring up a cross. The arrows move it by 5 m, or by 1 m with Shift. Press Enter at each end of a line to tow it, or twice on an echo to pick it. The ruler has sliders.

Scrolling the page never changes the voyage. A swipe that scrolls leaves the ruler and its reading as they were, even if it starts on a thumb of the slider. A drag that starts on the map tows, and a touch that starts outside it never does. The page fits a phone down to 320 pixels wide. Held sideways, the whole map fits in the window's height, with at least 44 pixels beside it to scroll by.

## The voyage

**Wrecks differ.** Each one after the first has its own manifest. Every kind is aboard, no two weigh the same, and there are two to four chests. At least three squared rocks lie among the gold, each within 12 m of a chest and within 3 m of that chest's distance from the hull. The possible haul is the wreck's five most valuable pieces.

**The purse** starts empty, and a find is paid in as it's raised. Wreck 1 comes with 1,200 m and five dives, and each later one with 600 m and three. While the search is open, 200 m costs 1,000 doubloons and a dive 2,500, up to 1,200 m and five dives in all. There's no credit, and what's unused is neither refunded nor carried on. A double click buys once.

**The atlas** gains a wreck when its chart is drawn, and keeps the last 50, newest first, whatever their numbers. It never has the wreck that's still being searched.

**Sailing** is free, and is offered only once the chart is drawn. She arrives with the wreck's usual seabed, towing and dives, and the purse and the atlas carry on.

- "Sail there" takes a whole number from 1 to 9,999. Spaces around it are ignored, and so is a thousands comma, but not a comma elsewhere, as in "2,5".
- Once she has drawn a wreck's chart, that wreck is closed to her for good, whether or not it's still in the atlas. That includes the one that she's on.
- A trip that's refused changes nothing. The page says why beside the field, and leaves her text there. In a tab that's behind, a toast says so, and the tab catches up.
- "Sail to the next wreck" goes up the numbers to the first that she hasn't charted, and the ending says so if that passes over any. Wreck 1 follows wreck 9,999.
- With all 9,999 charted, the ending says so and offers no trip.

On the map, the label "The wreck" is kept inside the search area. If the "Current" legend or the scale would cover it, that one moves to the other's corner.

## Saving

Tabs share one voyage. A logbook from before there were voyages opens on the seabed that it had, with its old manifest, 1,200 m and five dives. Its haul starts the purse, and the atlas keeps that seabed for it.

If the saved voyage can't be read, the page starts again at wreck 1, with an empty purse and atlas. A notice stays until it's dismissed, even through a reload. Before the first save replaces the unreadable text, it's copied from the storage key `logbook` to `logbook.unread`. If that key is taken, the next goes to `logbook.unread.2`. All this is only tested.

Saving has these limits:

- A browser that's killed can lose its last minute of saves, and so give dives back.
- A browser has no lock on its storage, so of two saves in the same instant one may be lost. A find and its payment are saved together, as are a purchase and its price, so they're kept or lost together.
- A tab that still runs the page from before there were voyages can't read one. If it's played in, it starts again at wreck 1, with the notice and the copy above. So does one from before she could sail by number, once the atlas is out of numerical order.
- Earlier pages kept no record of a wreck beyond the last 50 that she had left. In a voyage that one of them saved, every charted wreck that it still names is closed. Any other is open to her once more, and pays again. The same goes if a tab that still runs such a page is played in, since its save drops the longer record.
- Apart from "Sail there", a tab that's behind goes by the wreck's number. So if it misses the voyage starting again and reaching the wreck that it shows, it acts on the new search.

## The rules

Each rule says which of its parts are proved, and which are only tested. Three gaps are common to them all:

- All that the page draws, and what its controls do, is only tested.
- The rules for towing, marking, measuring, diving and ending the search are proved for the logbook, which is the record of one wreck. That each of her moves reaches the logbook, and stays there, is only tested.
- The proofs don't rule out a panic or a hang.

**Shadows come from the true shape of the bottom and the sonar's position, so height can be read from them.**

- Proved (shadows.stet): given the bottom's profile along a beam, a point is dark just when nearer ground rises above the line from it to the sonar. A shadow that ends on level ground gives the height of the point that casts it, as closely as one pixel of its length allows.
- Proved (ruler.stet), for a well-laid ruler, whose ends are on the 10 cm notches nearest to the ends of the drawn shadow. The true height here is that of the point that casts the shadow, which may be below the thing's top:
  - A height that's given with "at least" is never more than 7 cm too tall, even if the shadow is cut short.
  - For a whole shadow, one without "at least" is within 10 cm, or 15 cm once it's rounded for the page.
  - If the shadow ends higher or lower than the sand that the thing is on, both bounds widen by that much.
  - A shadow that's judged to be cut short always gets "at least". One that's judged whole never does if its tip is at least 8 m from a low tow's track, or 17 m from a high one's. That takes the sand to roll by at most 15 cm.
- Only tested: that the profile is the true bottom's, against a slow ray tracer; that the mosaic and the close-ups draw those shadows in the right place; finding the altitude; running the dotted line over a thing's summit; and judging that a shadow is cut short. It's judged so if it ends on something or within 25 cm of the picture's edge, or if it's cast from over 10 cm below the summit. From a low tow, a piece of cargo also gets "at least" if it reads over 15 cm short and even a well-laid ruler could do so.
- Only tested, since real sand has ripples and a rounded thing casts its shadow from its shoulder: how a well-laid ruler compares with a thing's full height.
  - From a low tow 8 to 17 m off, a lone piece reads within 15 cm, or says "at least". A cannon says so about one time in eight, and a chest or the bell under one in a thousand.
  - On real sites, from either tow at any range, no contact reads 15 cm too tall before rounding. Without "at least", none reads 25 cm too short, or 35 cm for a boulder. A chest then reads 0.7 to 1.0 m, and silver, crates and squared rocks never do.

A reading has these limits:

- **Near the track it comes out low,** because one pixel there is a lot of height. From a high tow, a chest 3 to 4 m off can read 0.6 m, and the 1.1 m bell 9 m off reads 0.9 m. The page says "at least".
- **A shadow that ends on a neighbor is too short,** so a crate or a tall rock can read 0.9 m. The page says "at least", if the ruler ends within 25 cm of where the shadow does.
- The bell's top is round, so about one in a hundred of its readings without "at least" is 0.9 m.
- A boulder often casts its shadow from its shoulder, and then the page says "at least" however well the ruler is laid.
- Over a hollow, a least height can rarely show up to 10 cm too much.
- Finding the shadow's ends is the player's skill. A ruler that overshoots both still counts, and reads too tall.
- The sonar is simpler than a real one. It flies dead straight at one depth, and each echo is drawn at its true place on the bottom, so tall things don't lean toward the track.

**A ruler counts just when its midpoint lies, on the dotted line, in a shadow that this contact casts.**

A shadow includes its two edges. Where two overlap, the dark belongs to whatever was last lit before it. A ruler that doesn't count stays where it's laid, gives no height and isn't saved.

- Proved (look.stet): given the echoes along the dotted line, a ruler gives a height just when its midpoint is in dark that runs unbroken from an echo of the contact. Unswept ground and the blind strip beneath the sonar don't count. The height is that of the ruler as it was laid.
- Proved (ruler.stet): a well-laid ruler of a notch or more has its midpoint on its shadow, however short that is.
- Only tested: that an echo names the right thing, against a slow model; and that a ruler that doesn't count gets the message and leaves the saved reading alone.

**The table shows, and sorts by, the best of a contact's readings that count.**

A plain reading is one without "at least". Of those, a low tow's comes before a high tow's, and then a later pass's before an earlier one's. The greatest "at least" is taken if there's no plain reading, or if it's 0.3 m or more above the chosen one, both as shown.

- Proved (heights.stet, contacts.stet): given each pass's height for the contact, one of them is chosen by that rule, whichever was measured last. There's no height only if no pass gives one.
- Only tested: that each pass's height comes from the ruler that she laid on that pass, that the table shows the chosen height and sorts by it, and that each close-up shows its own pass's.

**Heavier debris settles nearer the sinking point.**

- Proved (cargo.stet): every manifest lists each kind once, from heaviest to lightest, with no two of a weight, and has two to four chests.
- Proved (trail.stet): whatever the manifest, the current and the luck, the trail has exactly what's on the manifest. Every piece lies down the current, and a heavier one is always nearer than a lighter one.
- Only tested, on all 9,999 sites as they are and as they were before voyages: that the whole cargo is placed on the seabed in that order, inside the search area and clear of everything else. On each later wreck, so is having three squared rocks among the gold.
- Only tested: that the briefing, the divers' hints and the chart are true of the wreck, and that each arc on the chart runs through its pieces.

**An object that's seen on several passes is one find, and can be raised once.**

- Proved (voyage.stet): a wreck is charted from when its chart is drawn, for good, and no other wreck is. She leaves only a wreck that she has charted, and only for one that she hasn't. So no wreck is searched twice, however long the voyage is. "Saving" gives the limit for a voyage that an earlier page saved.
- Proved (logbook.stet):
  - The logbook never has two contacts or two dives for one thing, nor more dives or towing than the wreck came with and what was bought for it. That's never over five dives or 1,200 m.
  - A dive is accepted just when the search is open, a dive is left, and the thing is a contact that hasn't had one. A refused dive changes nothing.
  - During a search, no pass, contact or dive is lost, and no ruler is taken off a close-up. Only buying adds to the towing or the dives that are left.
  - Once the chart is drawn, there's no more towing, diving or buying on that wreck.
  - Measuring sets that contact's reading on that pass, and changes no other reading, nor any pass or dive.
- Proved (contacts.stet): of the things that the sonar has heard, pointing picks the nearest that's under or just beside the pointer, and picks nothing only if there's none. "Next echo" picks the nearest small one that isn't a contact yet. Each contact is listed once, with its own number, place and readings. It's named for what it is after a dive on it, and never before.
- Proved (finds.stet): the haul counts each thing that has had a dive once, and nothing else. Raising a piece takes it off the seabed for later passes, and changes nothing else. Earlier passes still have it.
- Checked at run time: a saved logbook isn't read if it has two contacts or two dives for one thing, or is over an allowance.
- Only tested: which things the sonar has heard, what a pass costs, that each pass is swept over its own seabed, that a reload gives the same survey, that a click on any part of a piece picks it, and the best possible haul and the verdict.
- Only tested: that two tabs that dive on one chest raise it once, and that a tab that's behind doesn't change a later wreck's logbook.

**The purse is exactly all that she has raised less all that she has bought, and is never negative.**

- Proved (voyage.stet):
  - The purse starts at 0, or at an old logbook's haul. On a wreck, it changes by exactly what she raises less what she buys. Sailing, in order or by number, leaves it alone, and the new wreck begins with no profit or loss and only its own allowances.
  - Until she sails, no dive is forgotten, and a thing that has had one isn't paid for again. She can never return to the wreck.
  - A purchase is made just when it's for the wreck that she's on, the search is open, the limit allows it and the purse covers it. It takes its price and adds 200 m or one dive. One that's refused changes nothing.
- Checked at run time: the purse's type has no negative values, and a saved voyage that's in debt isn't read.
- Only tested: what each kind is worth; that a voyage reads back as it was saved; that a reload or a second tab neither pays a find twice nor spends a doubloon twice; and that a tab that's behind names its own wreck when it buys.

**The atlas has the last 50 charts, and never the wreck that she's still searching.**

- Proved (voyage.stet): it has the present wreck just if its chart is drawn, and then those that she has left, newest first, up to 50, with no wreck twice. Sailing leaves it as it is, and nothing that's done on one wreck changes the record of an earlier one.
- Only tested: that a wreck keeps its passes, finds and spending as it goes into the atlas; the figures in the table; that an old chart is drawn on its own seabed; and that looking saves nothing.

**A search line never goes over a stretch that a search line at that height has already towed.**

- Only tested, on drawn runs of presses and drags, and from a tab that's behind.

**Scrolling the page never changes the voyage.**

- Only tested, by Chromium's emulation of touch: swipes from every control of the search page, and from all round the map.
- The browser gives the map a touch that lands within about 16 pixels of it, so that one neither tows nor scrolls.
- The ruler jumps to a finger that lands on its slider, and goes back as soon as the page starts to scroll. It also goes back if the finger only stopped the page coasting. On the map, such a finger is still a tap, so it picks an echo that's under it, which costs nothing.

**If the browser resets its graphics, every picture comes back by itself, and a blank chart is never saved.**

The voyage doesn't change. A chart is painted afresh to be saved, so that works even before the browser has recovered. If the browser can't paint it, a toast says so.

- Only tested, by the scripts in test/, which crash Chromium's GPU process on each screen that has a canvas. The toast isn't tested.

**A number gives every player the same wreck, and a trip that's refused changes nothing.**

The exception is a search that was begun before there were voyages, which keeps its old seabed (see "Saving").

- Proved (voyage.stet):
  - A trip to a number is made just when the chart is drawn and she hasn't charted that wreck. One that's refused leaves the voyage as it was.
  - Sailing on goes to the first wreck up the numbers that she hasn't charted, and goes nowhere if she has charted them all.
  - Either way, the seabed, towing and dives that she arrives with depend only on the number.
- Only tested: reading the number that she types, the reasons that the page gives, that a refusal saves nothing, that a tab that's behind doesn't sail, and that voyages that were saved earlier still open.

## The code

It's in site/src, with each file's tests beside it.

| | |
|-|-|
| The world | cargo, trail, shapes, seabed, ship, plane |
| The sonar | pass, search, shadows, sonar, mosaic, survey, look, ruler |
| The player's record | voyage, logbook, contacts, heights, finds, wreck_number |
| State | expedition, sweep, helm, desk |
| Drawing | map_drawing, map_layout, lens, chart, chart_layout, chart_paper, portrait, surfaces, picture, canvas |
| Views | app, map, inspector, close_up, side_view, contact_list, manifest, briefing, diving, shop, ending, atlas, chart_sheet, pixels |

Only the voyage is saved, under `logbook`, and the state of its notice under `restart`. It has the purse, the present wreck's logbook, those of the last 50 wrecks without their contacts, and the numbers of the wrecks before those. An old chart is drawn again from its logbook.

A canvas on the page is painted through `canvas.keep_painted`, which paints it again after a reset.

A logbook names a thing by its place in the seabed's list, so a site has to stay as it is. To lay sites out in a new way, keep the old way too, and have the logbook say which it's on, as `is_original` does. To catch a change, seabed.tests has a checksum of all the sites in each layout, and expedition.tests opens logbooks that are written out in full.

The page uses Stet's data table, range slider, tabs, dialogs, toasts and tooltips, and the chart is in a `Zoomable`. The slider is restyled to put the middle of each thumb under its end of the ruler. These parts were left:

- The map isn't in a `Zoomable`, where a drag always pans, because here a drag tows. It uses that package's rules and buttons, with extra/gestures.
- The notice of an unreadable logbook is the look's alert and not a toast, since it has to close when another tab dismisses it.
- widgets/shortcuts isn't used, because the only key that works across the page is Escape.
