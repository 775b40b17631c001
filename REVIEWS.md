# Reviews

## 2027-01-08, of commit 4bcb8f9

Places are in meters east and south of the map's corner.

### Bug: "Tow a search line" spends bought towing on a line that she has already towed

**Input.** As a new player, tow from (125, 95) to (155, 95), raise the chest at (139, 80), draw the chart and sail to wreck 2, with 450 m and 10,000. Press "Tow a search line" twice, which uses up the towing. Then, three times over, press "Buy 200 m for 1,000" and "Tow a search line".

**The right answer.** Each line sweeps some seabed that the search lines haven't, as it does before she buys. She's paying to search further, the page offers the towing right beside this button, and the north of the area is still blank. search.stet also says that the pattern doesn't repeat itself.

**What it did.** The second free line ran from (0, 80) to (210, 80). All three bought lines ran from (0, 80) to (200, 80), on the same heading and at the same height, so they swept nothing new. With no warning, she's left with 7,000 and no towing, and can buy no more for this wreck.

"High and wide" does the same, along y = 40. If she buys all 600 m before towing any of it, the first bought line still repeats those 210 m.

### For the owner to decide

README.md names each of these gaps, and I tried them.

- **A chest can be paid for twice,** though SPEC.md says that an object can be raised once. I raised the chest at (139, 80) on wreck 1, drew the charts of wrecks 1 to 51 with no more dives, and sailed to wreck 1. The same chest took the purse from 10,000 to 20,000. Each of those charts is free, and takes three clicks.
- **A player with an old logbook can't try that wreck as her friends have it.** One from before there were voyages, on wreck 500, has three chests of 600 kg, where everyone else has four of 190 kg. Once she has drawn its chart, "Sail there" refuses 500 until that leaves the atlas.
- **Rolling the site back resets a voyage.** With wreck 1 charted and 20,000 on wreck 500, the page of commit b3f466d began again at wreck 1 with 0. It gave its notice and kept the copy, but the page has no way to bring that back. A tab of that page that was merely left open saved nothing and did no harm, which is better than README.md says.
- **A tab that misses 50 charts and a return to its wreck acts on the new search.** I set this up in the storage, and it bought a dive there. It's unlikely in play.

One small thing in the looks: on a phone that's 360 pixels wide, the search page scrolls sideways by 6 pixels. It fits at 375.

### What else I tried, and found right

I played the built page in Chromium, by mouse, keys and touch, in windows from 320 to 1,920 pixels wide.

- **Doing it twice:** double clicks and a held Enter on the buttons that dive, end a search or sail, and two tabs diving on one chest.
- **Interruptions:** a reload during a dive, and another tab drawing the chart during one.
- **Readings:** measuring again, a ruler on bare sand, a poor look beside a good one, sorting the table, and a pass over a raised chest. Outside the page, 558,727 well-laid rulers on 9,600 wrecks all kept to README.md's bounds for real sites, and no chest read like its look-alikes.
- **Wreck numbers:** odd commas, spaces and digits, and a wreck that's in the atlas.
- **Saving:** a save that's cut short, and storage that fills up and is then freed.
- **The largest voyage:** 1,050 passes of 1 m, 70 contacts and 50 charts. A pick or the atlas took under 0.2 s.

I didn't try another browser, a browser that's killed, or two saves in the same instant.
