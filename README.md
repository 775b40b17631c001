# Shadows on the Seabed

A game in a web page. You tow a side-scan sonar over an unknown seabed, and read the shadows to tell a wreck's gold from ordinary rocks. It's written in Stet, whose pages are experimental.

    stet run --watch    # serves the page, and needs Node 22.15 or later
    stet test           # the page tests need Chromium
    stet prove

## How to play

1. **Drag across the sea** to tow a pass, or press "Tow a search line". A high tow sees further, and a low one is sharper. Each wreck allows 1,200 m, of which the boat tows 150 m as it arrives.
2. **Follow the trail.** The current has sorted the cargo by weight, in the order of the manifest.
3. **Pick a bright spot,** and drag the ruler over its shadow to get its height. Silver, crates and squared rocks all look like a gold chest from above, but none of them is 0.9 m tall. If it says "at least", tow past again from another side or range.
4. **Make five dives,** and draw the chart, which also shows what you missed. It can be saved as a picture.

Scroll or pinch to zoom. The expedition is kept in the browser, with a reading for each pass of each contact, and everyone gets the same wrecks in the same order.

Without a pointer, press Enter on the map to bring up a cross. The arrows move it by 5 m, or by 1 m with Shift. Press Enter at each end of a line to tow it, or twice on an echo to pick it. The ruler has sliders.

## Questions for the owner

- Should old charts be kept? "Sail to the next wreck" erases the logbook without asking, so only a saved picture lasts.
- Should the page say when a saved logbook can't be read? It just starts again at wreck 1.
- Should the table prefer a plain height to a later "at least"? It shows the latest reading.
- Should saving be safer? A browser that's killed can lose its last minute of saves, and so give dives back. Preventing that means moving the logbook to another kind of storage.

## The rules

**Shadows come from the true shape of the bottom and the sonar's position, so height can be read from them.**

- Proved (shadows.stet): given the bottom's profile along a beam, a point is dark just when nearer ground rises above the line from it to the sonar. When a shadow ends on level ground, the height formula, taken from the last lit step, gives the height of the point that casts it, to within one step of the beam.
- Proved (ruler.stet), for a ruler whose ends are on the 10 cm notches nearest to the ends of the drawn shadow. Each is about the point that casts the shadow, and its height above the level that the sonar's altitude is measured from:
  - A height that's given with "at least" is never more than 7 cm too tall, even if the shadow is cut short.
  - For a whole shadow, one without "at least" is within 10 cm, or 15 cm once it's rounded for the page.
  - Both bounds widen by however far off that level the ground is, where the shadow ends.
  - A shadow that's judged to be cut short always gets "at least". One that's judged whole never does if its tip is 8 m or more from a low tow, or 17 m from a high one, given that the sand rolls by at most 15 cm.
- Only tested: that the profile is the true bottom's, against a slow ray tracer; that the mosaic and the close-ups draw those shadows in the right place; finding the altitude; running the dotted line over a thing's summit; and judging that a shadow is cut short. It's judged so if it ends on something or within 25 cm of the picture's edge, if it's cast from over 10 cm below the summit, or if the pass didn't sweep the dotted line.
- Only tested, since real sand has ripples and a rounded thing casts its shadow from its shoulder: how a well-laid ruler compares with a thing's full height.
  - From a low tow 8 to 17 m off, a lone piece reads within 15 cm, though a cannon may say "at least".
  - On real sites, from either tow at any range, no contact reads 15 cm too tall before rounding. Without "at least", none reads 25 cm too short, or 35 cm for a boulder. A chest then reads 0.7 to 1.0 m, and silver, crates and squared rocks never do.

A reading has these limits:

- **Near the track it comes out low,** because one pixel there is a lot of height. From a high tow, a chest 3 to 4 m off can read 0.6 m, and the 1.1 m bell 9 m off reads 0.9 m. The page says "at least".
- **A shadow that ends on a neighbor is too short,** so a crate or a tall rock can read 0.9 m. The page says "at least", if the ruler ends within 25 cm of where the shadow does.
- The bell's top is round, so about one in a hundred of its readings without "at least" is 0.9 m.
- A boulder often casts its shadow from its shoulder, and then the page says "at least" however well the ruler is laid.
- The page doesn't check that the ruler is on the contact's own shadow.

**Heavier debris settles nearer the sinking point.**

- Proved (trail.stet): whatever the current and the luck, the trail has exactly what's on the manifest, the heavier of any two pieces is strictly nearer, and every piece lies down the current.
- Only tested, on all 9,999 sites: that the whole cargo is placed on the seabed in that order, inside the search area and clear of everything else.

**An object that's seen on several passes is one find, and can be raised once.**

- Proved (logbook.stet):
  - The logbook never has two contacts or two dives for one thing, nor more than five dives or 1,200 m of towing.
  - A dive is accepted just when the search is open, a dive is left, and the thing is a contact that hasn't had one. A refused dive changes nothing.
  - None of its methods loses a pass, a contact or a dive, takes a ruler off a close-up, gives back an allowance, or tows or dives once the search is closed.
  - Measuring sets that contact's reading on that pass, and changes no other reading, nor any pass or dive.
- Proved (contacts.stet): pointing picks the nearest sighted thing that's under the pointer, give or take the slack, and picks nothing only if there's none. "Next echo" picks the nearest small, sighted thing that isn't a contact. Each contact is listed once, with its own number, place and readings, and is named for what it is just if it has had a dive.
- Proved (finds.stet): the haul counts each thing that has had a dive once, and nothing else. Raised cargo is gone from the seabed that's worked out for each later pass. That for each earlier pass is unchanged, and so is everything else on it.
- Checked at run time: a saved logbook isn't read if it has two contacts or two dives for one thing, or is over an allowance.
- Only tested: making the list of sightings, what a pass costs, that each pass is swept over its own seabed, that a reload gives the same survey, that a click on any part of a piece picks it, and the best possible haul and the verdict.
- Only tested: that two tabs that dive on one chest raise it once, and that a tab that's behind doesn't change a later wreck's logbook. A browser has no lock on its storage, so of two saves in the same instant one may be lost.

The proofs are about calls that return, and don't rule out a panic. All that the page draws, and what its controls do, is only tested.

The sonar is simpler than a real one. It flies dead straight at one depth, and each echo is drawn at its true place on the bottom, so tall things don't lean toward the track.

## The code

It's in site/src, with each file's tests beside it.

| | |
|-|-|
| The world | cargo, trail, shapes, seabed, ship, plane |
| The sonar | pass, search, shadows, sonar, mosaic, survey, look, ruler |
| The player's record | logbook, contacts, finds |
| State | expedition, sweep, helm, desk |
| Drawing | map_drawing, lens, chart, chart_paper, portrait, surfaces, picture, canvas |
| Views | app, map, inspector, close_up, side_view, contact_list, manifest, briefing, diving, ending, pixels |

Only the logbook is saved. It names a thing by its place in the seabed's list, so a change to how sites are made needs a new storage key. To catch one, seabed.tests has a checksum of all 9,999 sites, and expedition.tests opens a logbook that's written out in full.

The page uses Stet's data table, range slider, tabs, dialogs, toasts and tooltips, and the chart is in a `Zoomable`. Two parts were left:

- The map isn't in a `Zoomable`, where a drag always pans, because here a drag tows. It uses that package's rules and buttons, with extra/gestures.
- widgets/shortcuts isn't used, because the only key that works across the page is Escape.
