# Shadows on the Seabed

This is a game in a web page, about finding a wreck's gold before anyone can raise it. You tow a side-scan sonar over an unknown seabed, and read the shadows to tell scattered cargo from ordinary rocks. You have only a few dives, and what they raise pays for searching the next wreck. It's written in Stet, whose pages are experimental.

## Run it, and raise a first chest

You need Stet, and Node 22.15 or later. Run this in the project's folder, and open http://127.0.0.1:8080.

    stet run --watch

The browser keeps your voyage, so use a private window if you've played before. The map has a grid of 20 m squares, 12 across and 8 down.

1. Wait a few seconds, while the boat tows its first pass and paints a strip of seabed.
2. Start three quarters of a square below the middle of the map, and drag two squares to the right. The boat tows along your line.
3. Click the bright spot that's one square to the right of the map's middle. It becomes Contact 1, and its close-up opens.
4. In the close-up, drag along the dotted line from the start of the black shadow to its tip. The page says that it stands **0.9 m tall**, as a gold chest does.
5. Press "Dive on it". The diver finds a gold chest. Press "Back aboard", and your purse holds 10,000 doubloons.

## How to play

- **Tow** by dragging across the sea, or press "Tow a search line". A high tow sees further, and a low one is sharper. Scroll or pinch to zoom.
- **Follow the trail.** The current has sorted the cargo by weight, in the order of the manifest that's under the map.
- **Measure before you dive.** Silver, crates and squared rocks all look like a gold chest from above, but none of them is 0.9 m tall. If the page says "at least", tow past again from another side or range.
- **Draw the chart** when you've finished. It shows what you raised and what you missed, and you can save it as a picture.
- **Sail on** with your purse, to the next wreck or to one whose number you type.

Without a pointer, press Enter on the map to bring up a cross. The arrows move it by 5 m, or by 1 m with Shift. Press Enter at each end of a line to tow it, or twice on an echo to pick it. The ruler has sliders.

## The rules, and what is proved

A rule that's *proved* holds for every input. One that's *tested* has only been tried on examples. All that the page draws, and all that its controls do, is only tested, in Chromium. The proofs don't rule out a panic or a hang.

### The wreck

- It's proved (cargo.stet, trail.stet) that heavier debris always settles nearer the sinking point. A manifest lists every kind once, from heaviest to lightest, with no two of a weight and with two to four chests. The trail has exactly those pieces, all down the current.
- It's only tested, on all 9,999 wrecks, that the cargo lies on the seabed in that order, inside the search area and clear of everything else. Each wreck after the first has its own manifest, and at least three squared rocks that are each within 12 m of a chest, and within 3 m of that chest's distance from the hull.
- It's only tested that the possible haul is the five most valuable pieces, and that the briefing, the divers' hints, the verdict and the chart, with its arcs through the pieces, are true of the wreck.

### Towing, contacts and dives

Wreck 1 comes with 1,200 m of towing and five dives, and each later one with 600 m and three. The boat tows 150 m of that as it arrives.

- These are proved of the logbook, which is the record of one wreck (logbook.stet):
  - A thing is one contact however many passes see it, and has at most one dive.
  - You never use more towing or dives than the wreck came with and you bought, which is at most 1,200 m and five. Only buying adds to what's left.
  - A dive is accepted just when the search is open, a dive is left, and the thing is a contact that hasn't had one. A refused dive changes nothing.
  - No pass, contact or dive is lost during a search, and no ruler is taken off a close-up. Measuring sets that contact's reading on that pass, and changes no other reading, pass or dive.
  - Once the chart is drawn, there's no more towing, diving or buying on that wreck.
- It's proved (contacts.stet) that pointing picks the nearest heard thing that's under or just beside the pointer, and picks nothing only if there's none. "Next echo" picks the nearest small one that isn't a contact yet. Each contact is listed once, with its own number, place and readings, and is named for what it is only after a dive on it.
- It's proved (finds.stet) that the haul counts each thing that has had a dive once, and nothing else. Raising a piece takes it off the seabed for later passes, and changes nothing else.
- It's only tested that each of your moves reaches the logbook and stays there. So are which things the sonar has heard, what a pass costs, that each pass is swept over its own seabed, that a reload gives the same survey, and that a click on any part of a piece picks it.

Search lines follow a pattern for each height, and never go over a stretch that one at that height has already towed. If a line was cut short, the next press at that height tows the rest, even after a reload. A pass that you drag exactly along a line, on its heading and leaving no gap, counts toward it too. All this is only tested.

### Shadows and heights

Shadows come from the true shape of the bottom and the sonar's position, so height can be read from them. A ruler is *well laid* if its ends are on the 10 cm notches nearest to the ends of the drawn shadow. A *plain* height is one without "at least".

A shadow is judged to be cut short if it ends on something or within 25 cm of the picture's edge, or is cast from over 10 cm below the thing's summit. From a low tow, a piece of cargo also gets "at least" if it reads over 15 cm short and even a well-laid ruler could do so.

- It's proved (shadows.stet) that, given the bottom's profile along a beam, a point is dark just when nearer ground rises above the line from it to the sonar. A shadow that ends on level ground gives the height of the point that casts it, as closely as one pixel of its length allows.
- These are proved of a well-laid ruler (ruler.stet). They compare it with the point that casts the shadow, which may be below the thing's top.
  - A height with "at least" is never more than 7 cm too tall. A plain one from a whole shadow is within 10 cm, or 15 cm once it's rounded for the page. If the shadow ends higher or lower than the sand that the thing is on, both bounds widen by that much.
  - A shadow that's judged to be cut short always gets "at least". One that's judged whole never does if its tip is at least 8 m from a low tow's track, or 17 m from a high one's. That takes the sand to roll by at most 15 cm.
- It's only tested that the profile is the true bottom's, and that the mosaic and the close-ups draw the shadows in the right place. So are finding the altitude, running the dotted line over a thing's summit, and judging that a shadow is cut short.
- It's only tested how a well-laid ruler compares with a thing's full height, since real sand has ripples and a rounded thing casts its shadow from its shoulder.
  - From a low tow 8 to 17 m off, a lone piece reads within 15 cm, or says "at least". A cannon says so about one time in eight, and a chest or the bell under one in a thousand.
  - On real wrecks, from either tow at any range, no contact reads 15 cm too tall before rounding. No plain height is 25 cm too short, or 35 cm for a boulder. A chest's plain height is 0.7 to 1.0 m, and that of silver, a crate or a squared rock never is.

A reading has these limits:

- Near the track it comes out low, because one pixel there is a lot of height. From a high tow, a chest 3 to 4 m off can read "at least 0.6 m", and the 1.1 m bell 9 m off "at least 0.9 m".
- A shadow that ends on a neighbor is too short, so a crate or a tall rock can read 0.9 m. The page says "at least" if the ruler ends within 25 cm of where the shadow does.
- The bell's top is round, so about one in a hundred of its plain heights is 0.9 m. A boulder often says "at least" however well the ruler is laid.
- Over a hollow, a height with "at least" can rarely show up to 10 cm too much.
- Finding the shadow's ends is your skill. A ruler that overshoots both still counts, and reads too tall.
- The sonar is simpler than a real one. It flies dead straight at one depth, and each echo is drawn at its true place, so tall things don't lean toward the track.

### Which reading counts

A ruler counts just when its midpoint lies, on the dotted line, in a shadow that this contact casts. A shadow includes its two edges, and where two overlap, the dark belongs to whatever was last lit before it. Unswept ground and the blind strip beneath the sonar don't count. A ruler that doesn't count stays where it's laid, gives no height and isn't saved.

- It's proved (look.stet, ruler.stet) that, given the echoes along the dotted line, a ruler gives a height by just that rule, and that it's the height of the ruler as it was laid. A well-laid ruler of a notch or more has its midpoint on its shadow.
- It's only tested that an echo names the right thing, and that a ruler that doesn't count gets its message and leaves the saved reading alone.

A contact keeps a reading for each pass, and the table shows and sorts by the best. Of the plain ones, a low tow's comes before a high tow's, and then a later pass's before an earlier one's. The greatest "at least" is taken if there's no plain one, or if it's 0.3 m or more above the chosen one, both as shown.

- It's proved (heights.stet, contacts.stet) that, given each pass's height, one is chosen by that rule, whichever was measured last. There's no height only if no pass gives one.
- It's only tested that each pass's height comes from the ruler that you laid on it, and that the table and each close-up show the right one.

### The purse

- It's proved (voyage.stet) that the purse starts empty, and changes by exactly what you raise less what you buy. Nothing is paid for twice.
- It's proved that you can buy 200 m for 1,000 doubloons, or a dive for 2,500, just when the search is open, the wreck's limit allows it and the purse covers it. A refused purchase changes nothing.
- It's checked at run time that the purse is never negative.
- It's only tested what each kind is worth, that a double click buys once, and that a reload neither pays nor spends anything twice.

### Sailing and the atlas

- These are proved (voyage.stet):
  - You can sail just when the chart is drawn, and only to a wreck that you haven't charted. Drawing its chart closes a wreck for good, and nothing else does, so none is searched twice. A refused trip changes nothing.
  - "Sail to the next wreck" goes up the numbers to the first that you haven't charted, if there is one. Wreck 1 follows wreck 9,999.
  - The seabed, towing and dives that you arrive with depend only on the number, so everyone gets the same wreck. Sailing is free, and what's unused is neither refunded nor carried on.
  - The atlas has the last 50 charts that you drew, newest first, with none twice, and never the wreck that you're still searching. Sailing leaves it alone, and nothing that's done on one wreck changes the record of an earlier one.
- These are only tested:
  - "Sail there" takes a whole number from 1 to 9,999. It ignores spaces around it and a thousands comma, but not a comma elsewhere, as in "2,5". If it refuses, it saves nothing, says why beside the field, and leaves your text there.
  - The ending says so if the next wreck passes over any. With all of them charted, it says that, and offers no trip.
  - The atlas's figures are right, an old chart keeps its own seabed, passes, finds and spending, and looking saves nothing.

### Phones and pictures

All of this is only tested, and touch only by Chromium's emulation.

- The page fits a phone down to 320 pixels wide. Held sideways, it has the whole map in the window's height, with at least 44 pixels beside it to scroll by.
- A drag that starts on the map tows, and a touch that starts outside it never does. One that lands within about 16 pixels of the map doesn't scroll either, since the browser gives it to the map.
- Scrolling doesn't change the voyage, with one exception. A finger that stops the page coasting is still a tap on the map, so it picks an echo that's under it, which costs nothing. On the ruler's slider, even on a thumb, the ruler jumps to the finger. It goes back unsaved if the page then scrolls, or if the finger only stopped it.
- The map's label "The wreck" stays inside the search area. If the "Current" legend or the scale would cover it, that one moves to the other's corner.
- If the browser resets its graphics, every picture comes back by itself, and the voyage doesn't change. A blank chart is never saved, even before the browser has recovered. If the browser can't paint it, a toast says so, and that toast isn't tested.

### Saving, and several tabs

Tabs share one voyage, so one of them may be behind.

- It's proved (voyage.stet) that a move, such as a purchase, goes ahead just when the voyage is on the wreck that the move names. Otherwise it changes nothing.
- It's only tested that a tab names the wreck that it showed, acts on the newest save and catches up, and that two tabs never raise one chest or spend one doubloon twice. "Sail there" is stricter: if the tab has missed anything, it only catches up, and a toast says so.
- It's checked at run time that a save isn't read if it's damaged, has two contacts or two dives for one thing, is over an allowance or is in debt.
- It's only tested that any other voyage reads back as it was saved. If one can't be read, the page starts again at wreck 1, with an empty purse and atlas, and a notice stays until it's dismissed, even through a reload. Before the first save replaces the text, it's copied to the storage key `logbook.unread`, or to `logbook.unread.2` if that's taken.

Saving has these limits:

- A browser that's killed can lose its last minute of saves, and so give dives back.
- Of two saves in the same instant, one may be lost. A find and its payment, or a purchase and its price, are kept or lost together.
- If a tab misses the voyage starting again and reaching the wreck that it shows, it acts on the new search.

### Saves from earlier pages

It's only tested that earlier saves still open. They bend the rules above in these ways:

- A logbook from before there were voyages keeps the seabed that it had, with its old manifest, 1,200 m and five dives, even in the atlas. So it isn't the wreck that others get for that number. Its haul starts the purse, which is proved. The test of where the cargo lies covers those seabeds too.
- Earlier pages kept no record of a wreck beyond the last 50 that you had left. In a voyage that one of them saved, each charted wreck that it still names is closed. Any other is open again, and pays again. The same goes if a tab that still runs such a page is played in, since its save drops the longer record.
- A tab that still runs the page from before there were voyages can't read one. If it's played in, it starts again at wreck 1, with the notice and the copy. So does one from before you could sail by number, once the atlas is out of numerical order.

## The code

    stet test     # needs Chromium, and --scripts adds the graphics resets in test/
    stet prove

The code is in site/src.

| Job | Modules |
|-|-|
| The world | cargo, trail, shapes, seabed, ship, plane |
| The sonar | pass, search, shadows, sonar, mosaic, survey, look, ruler |
| The player's record | voyage, logbook, contacts, heights, finds, wreck_number |
| State | saving, expedition, sweep, helm, desk |
| Drawing | mosaic_sheet, map_drawing, map_layout, lens, chart, chart_layout, chart_paper, portrait, surfaces, picture, canvas |
| Views | app, map, inspector, close_up, scroll_guard, side_view, contact_list, manifest, briefing, diving, shop, ending, atlas, chart_sheet, pixels |

A control calls expedition.stet, which makes the move on the voyage that saving.stet keeps under the key `logbook`. That has the purse, the present wreck's logbook, those of the last 50 wrecks without their contacts, and the numbers of the wrecks before those. The only other thing that's saved is the notice's state, under `restart`.

Every picture is worked out again from a logbook. sweep.stet plays its passes out over time, and mosaic_sheet.stet holds what they've painted. Paint any canvas that lasts through `canvas.keep_painted`, which paints it again after a reset.

A logbook names a thing by its place in the seabed's list, so a wreck has to stay as it is, and seabed.tests has a checksum of each `Layout`. To lay wrecks out in a new way, add a layout, and have the logbook say which it's on.

A module's tests are beside it. Those that cross modules are filed by subject, in sailing, closed_wrecks, earlier_saves, scrolling and page_fit. They share the steps in playing.tests, the saves in saves.tests and the seabeds in helpers.tests. Keep spec functions and slow models apart from the code that they check.

The page uses Stet's data table, range slider, tabs, dialogs, toasts and tooltips, and the chart is in a `Zoomable`. The slider is restyled to put the middle of each thumb under its end of the ruler. These parts were left:

- The map isn't in a `Zoomable`, where a drag always pans, because here a drag tows. It uses that package's rules and buttons, with extra/gestures.
- The notice of an unreadable save is the look's alert and not a toast, since it has to close when another tab dismisses it.
- widgets/shortcuts isn't used, because the only key that works across the page is Escape.
