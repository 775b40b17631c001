# Reviews

## 2027-01-08, of commit 4bcb8f9

Places are in meters east and south of the map's corner.

### Bug: "Tow a search line" spends bought towing on a line that she has already towed

**Input.** As a new player, tow from (125, 95) to (155, 95), raise the chest at (139, 80), draw the chart and sail to wreck 2, with 450 m and 10,000. Press "Tow a search line" twice, which uses up the towing. Then, three times over, press "Buy 200 m for 1,000" and "Tow a search line".

**The right answer.** Each line sweeps some seabed that the search lines haven't, as it does before she buys. She's paying to search further, the page offers the towing right beside this button, and the north of the area is still blank. search.stet also says that the pattern doesn't repeat itself.

**What it did.** The second free line ran from (0, 80) to (210, 80). All three bought lines ran from (0, 80) to (200, 80), on the same heading and at the same height, so they swept nothing new. With no warning, she's left with 7,000 and no towing, and can buy no more for this wreck.

"High and wide" does the same, along y = 40. If she buys all 600 m before towing any of it, the first bought line still repeats those 210 m.

### For the owner to decide

README.md names each of these gaps, and I tried them.

- **A chest can be paid for twice,** though SPEC.md says that an object can be raised once. I raised the chest at (139, 80) on wreck 1, drew the charts of wrecks 1 to 51 with no more dives, and sailed to wreck 1. The same chest took the purse from 10,000 to 20,000. Each of those charts is free, and takes three clicks.
- **A player with an old logbook can't try that wreck as her friends have it.** One from before there were voyages, on wreck 500, has three chests of 600 kg, where everyone else has four of 190 kg. Once she has drawn its chart, "Sail there" refuses 500 until that leaves the atlas.
- **Rolling the site back resets a voyage.** With wreck 1 charted and 20,000 on wreck 500, the page of commit b3f466d began again at wreck 1 with 0. It gave its notice and kept the copy, but the page has no way to bring that back. A tab of that page that was merely left open saved nothing and did no harm, which is better than README.md says.
- **A tab that misses 50 charts and a return to its wreck acts on the new search.** I set this up in the storage, and it bought a dive there. It's unlikely in play.

One small thing in the looks: on a phone that's 360 pixels wide, the search page scrolls sideways by 6 pixels. It fits at 375.

### What else I tried, and found right

I played the built page in Chromium, by mouse, keys and touch, in windows from 320 to 1,920 pixels wide.

- **Doing it twice:** double clicks and a held Enter on the buttons that dive, end a search or sail, and two tabs diving on one chest.
- **Interruptions:** a reload during a dive, and another tab drawing the chart during one.
- **Readings:** measuring again, a ruler on bare sand, a poor look beside a good one, sorting the table, and a pass over a raised chest. Outside the page, 558,727 well-laid rulers on 9,600 wrecks all kept to README.md's bounds for real sites, and no chest read like its look-alikes.
- **Wreck numbers:** odd commas, spaces and digits, and a wreck that's in the atlas.
- **Saving:** a save that's cut short, and storage that fills up and is then freed.
- **The largest voyage:** 1,050 passes of 1 m, 70 contacts and 50 charts. A pick or the atlas took under 0.2 s.

I didn't try another browser, a browser that's killed, or two saves in the same instant.

## 2027-01-08, a second review, of commit 61a6693

This looks where the review above didn't. The code hasn't changed since then, so its bug still stands. I played the built page in Chromium, and the phones are Chromium's emulation of a touch screen.

### Bug 1: on a phone, scrolling the page replaces a saved reading with a wrong height

**Input.** As a new player on a phone of 390 by 800, tow from (125, 95) to (155, 95), and tap the chest at (139, 80). Drag the ruler over its shadow, from 30% to 54.5% of the way across the close-up, which saves 0.9 m. That answer and "Dive on it" are below the bottom of the window, so scroll to them: put a finger down at pixel (250, 753), and swipe straight up by 200 pixels. That spot is on the slider's track, well clear of both thumbs.

**The right answer.** The page scrolls and the chest still reads 0.9 m, as it does if the swipe starts on the close-up just above. She laid the ruler well and hasn't measured again. README.md says that a well-laid ruler gives a chest 0.7 to 1.0 m, and that a pass's height comes from the ruler that she laid.

**What it did.** The page scrolled, and the ruler's tip also jumped from 19.6 m to 21.4 m. So the first height that she sees is "1.2 m tall", with no "at least", which tells her that the gold isn't a chest. The table says 1.2 m too, even after a reload, and her own reading is gone.

Swipes that started at x = 60, 100 and 160 saved 1.7, 1.2 and 0.5 m. It happens from anywhere within 18 pixels above or below the track, which crosses the page just where a thumb starts to scroll.

### Bug 2: if the browser resets its graphics, the mosaic is wiped and the chart is saved blank

**Input.** Start Chromium with its canvases on the GPU, by `--use-gl=angle --use-angle=swiftshader --enable-unsafe-swiftshader --ignore-gpu-blocklist --enable-gpu-rasterization`. As a new player, press "Tow a search line" and let it finish. Send the DevTools command `Browser.crashGpuProcess`, which stands in for a graphics driver that restarts. The browser recovers, and the tab stays open. Press "Next echo".

**The right answer.** The map shows the 390 m that she has towed, which are still in her logbook.

**What it did.** The map went empty. After the click it came back as unswept blue sea, with her contact on it and none of the mosaic. In another run, a later pass painted only its own strip, so nothing says that the rest was ever swept, and she could spend her towing on it again. The manifest's pictures went too, and so did an open close-up.

After the same reset on the ending, the chart was blank, and "Save the chart as a picture" downloaded a wholly transparent picture with no warning. The voyage is unharmed, and a reload brings the mosaic back, but the page doesn't tell her so.

### For the owner to decide

- **On a phone that's held sideways, trying to reach the controls spends towing.** At 844 by 390, the map is taller than the window, and "Pan", the contact and the dives are all beneath it. Each swipe of 200 pixels towed 59 m and didn't scroll, even from the middle of the margin beside the map. Two fingers don't scroll either. Only the header and the screen's outermost few pixels do. Held upright, a swipe in that margin towed 133 m. A drag on the map is meant to tow, so I haven't counted this as a bug.

README.md names the next three gaps.

- **A killed browser takes back a find.** I raised the chest at (139, 80), drew the chart, sailed to wreck 2 and killed Chromium 8 seconds later. It reopened on wreck 1 with an empty purse, five dives and no notice, though she has now seen the chart. `stet doc PAGES.Saving` gives a kind of storage that outlasts this.
- **Of two saves in the same instant, one is lost.** Two windows bought towing and a dive in the same millisecond, and one purchase vanished in all 8 tries. Its price went back too, so the purse added up. One player could hardly do this.
- **The bell can read just like a chest.** On wreck 180, tow a high search line, pick (172, 106), and lay the ruler exactly on its shadow, from 14.8 to 16.8 m. It says "0.9 m tall", with no "at least", and the dive raises the bell. On wrecks 2 to 9,999, that line gave 0.9 m in 144 of the bell's 15,072 plain readings, as README.md says. The low arrival pass never did.

### What else I tried, and found right

- **Random play:** about 1,450 moves by mouse, touch and keys on 10 wrecks, with resizes and reloads among them. Nothing panicked, the purse matched the saved one, and a lone pass's height matched the table's.
- **Coming back:** a hidden tab that missed a chart and a trip, and a page that Back restored after another tab had dived.
- **Storage that's blocked:** the game plays and sails, and says that it can't save.
- **A double tap on "Back aboard",** with "No dives left: draw the chart" or "Buy a dive" beneath it.
- **Charts:** sorting the atlas by each column, with losses in it, and saving the present chart and an old one. On all 9,999 wrecks, no chest is near enough to the compass rose or another dive's medal to be hidden by it.

I didn't try a real phone or another browser. As the issue asked, I didn't go over what README.md calls proved.
