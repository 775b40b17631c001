# Shadows on the Seabed

A game in a web page. You tow a side-scan sonar over an unknown seabed, and read the shadows to tell a wreck's gold from ordinary rocks. It's written in Stet, whose pages are experimental.

    stet run --watch    # serves the page, and needs Node 22.15 or later
    stet test           # the page tests need Chromium
    stet prove

## How to play

1. **Drag across the sea** to tow a pass, or press "Tow a search line". A high tow sees further, and a low one is sharper. Each wreck allows 1,200 m, of which the boat tows 150 m as it arrives.
2. **Follow the trail.** The current has sorted the cargo by weight, in the order of the manifest.
3. **Pick a bright spot,** and drag the ruler over its shadow to get its height. Silver, crates and squared rocks all look like a gold chest from above, but none of them is 0.9 m tall.
4. **Make five dives,** and draw the chart, which also shows what you missed. It can be saved as a picture.

Scroll or pinch to zoom. Without a pointer, use the search lines, "Next echo" and the ruler's sliders. The expedition is kept in the browser, and everyone gets the same wrecks in the same order.

## The rules

**Shadows come from the true shape of the bottom and the sonar's position, so height can be read from them.**

- Proved (shadows.stet): given the bottom's profile along a beam, a point is dark just when nearer ground rises above the line from it to the sonar. When a shadow ends on level ground, the ruler's formula gives the height of the point that casts it, to within one step of the beam.
- Only tested: that the profile is the true bottom's, against a slow ray tracer, and that the mosaic and the close-ups draw those shadows in the right place. From a low tow 8 to 17 m off, a ruler laid on a lone piece's picture reads within 15 cm. On an anchor or a cannon it may measure a part that isn't the tallest, and an anchor's shadow may end on the anchor itself.

**Heavier debris settles nearer the sinking point.**

- Proved (trail.stet): whatever the current and the luck, the heavier of any two pieces is strictly nearer, and every piece lies down the current.
- Only tested, on all 9,999 sites: that the whole cargo is placed on the seabed in that order, inside the search area and clear of everything else.

**An object that's seen on several passes is one find, and can be raised once.**

- Proved (logbook.stet): the logbook never has two contacts or two dives for one thing, nor more than five dives or 1,200 m of towing. A dive is accepted just when the search is open, a dive is left, and the thing is a contact that hasn't had one. A refused dive changes nothing.
- Proved (contacts.stet): pointing picks only a thing that's in the list of sightings.
- Only tested: making that list, measuring a pass, that clicks on one object after different passes pick the same thing, that later passes find raised cargo gone, and the totals. Two tabs that dive on one chest are tested to raise it once, but a browser has no lock on its storage, so of two saves in the same instant one may be lost.

All that the page draws, and what its controls do, is only tested.

The sonar is simpler than a real one. It flies dead straight at one depth, and each echo is drawn at its true place on the bottom, so tall things don't lean toward the track.

## The code

It's in site/src, with each file's tests beside it.

| | |
|-|-|
| The world | cargo, trail, shapes, seabed, ship, plane |
| The sonar | pass, search, shadows, sonar, mosaic, survey, look |
| The player's record | logbook, contacts, finds |
| State | expedition, sweep, helm, desk |
| Drawing | map_drawing, lens, chart, chart_paper, portrait, surfaces, picture, canvas |
| Views | app, map, inspector, close_up, side_view, contact_list, manifest, briefing, diving, ending, pixels |

Only the logbook is saved. It names a thing by its place in the seabed's list, so a change to how sites are made needs a new storage key.

The page uses Stet's data table, range slider, tabs, dialogs, toasts and tooltips, and the chart is in a `Zoomable`. Two parts were left:

- The map isn't in a `Zoomable`, where a drag always pans, because here a drag tows. It uses that package's rules and buttons, with extra/gestures.
- widgets/shortcuts isn't used, because the only key that works across the page is Escape.
