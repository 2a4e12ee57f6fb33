# Reviews

## 2027-01-08, of 28f1cdc: one bug, in zooming on a phone

I looked where the review below didn't, with the release build in Chromium. Touch was emulated.

- **Following the suggestions' words on the page,** with all 161 jobs: by mouse, by keyboard, and with a finger 24 px wide. I set the dial before placing red. Every fault was proved, and none over par.
- **The replay of all 161 jobs,** his checks and the coach's, 1,600 steps in all. Each suspect's meter reading and the current's dots agreed with a solver of my own. The markers, and the check that's blamed for a wrong answer, agreed with the list of suspects. The field guide's figures for breaks, corrosion and touching wires fit that solver too.
- **Saves made by five earlier versions,** 60 hunts and their replays. All came back the same, with a par. A tab left open from before Advanced says that it can't save, and harms nothing.
- **Also:** the Back button, the meter's keys wherever the focus is, dragging a probe in windows from 400 to 3,440 px wide, tablets and phones held sideways, sorting the logbook, and a processor slowed six times (under 2 s for a suggestion or a replay).

### Bug: a pinch doesn't zoom if a finger lands on a control, and can cost a check

- **Input:** Basic trailer 2, on a touch screen of 390 × 844. Put one finger on the Frame test point and another on the bare diagram, and spread them.
- **Right answer:** the diagram zooms, as it does when both fingers miss every control, and no reading is taken. A test point is 5 px wide there, so he needs to zoom, and the points are just what he pinches on.
- **What it did:** nothing. It's the same with a finger on a switch or a connector. Of 50 pinches at random places on the diagram, 32 had a finger on a control, and none of those zoomed. The other 18 all did. Once it's zoomed in, a drag that starts on a test point doesn't pan it either. The + button works.
- **With a finger on the red probe, it takes a reading.** Tap Frame. Put one finger on the probe's handle and one to its left, and spread them until the first has gone 55 px right and 16 px down. Nothing zooms, and the notebook gains check 2, "5.69 V, Left ground lug → Battery −", which counts against par.

### For the owner to decide

The questions in the review below still stand. These are new:

1. **Should a click on the black probe pick it up?** On Basic trailer 6, click its handle and then Tongue. The red probe goes there, and 7.80 V is check 1. That happens even if he pressed the meter's Black button before the handle.
2. **Should a zoomed diagram follow the keyboard?** On Basic trailer 1, zoom in once and Tab to Battery +. It stays out of sight, and Enter takes a reading there.
3. **Does high contrast matter?** With a light forced-colors theme, the white ground wires are almost invisible, and the meter's chosen buttons are black on dark brown.

## 2027-01-08, of 8599817: no bug found

What I tried:

- **All 161 jobs in Chromium,** with random switching, probing, reloads and answers, against a model of my own that shares only the wiring table. The digits, lamps, number of checks, suspects, verdict and standing against par all agreed.
- **Par, with all 161 jobs, through the rules alone.** I followed the suggestions as listed, with a sentence's switches and connectors in every order, and asking again partway. None ended over par, and "Coach needs" was always the count from following them.
- **Suggestions from all 64 settings of the switches and connectors, and after random readings.** There was always one, it cost one check, and it left as many suspects as it said. They took three checks at most in Basic, and four in Advanced.
- **Doing things twice, and at once:** double clicks on the buttons that change the screen, a held Enter, shortcuts with a dialog open, two tabs on one hunt, and changing course or trailer in the middle of a replay.
- **Saves:** one cut short, storage that's full or blocked (the page says so, and plays on), a logbook of 500 trailers, and a hunt of 1,000 moves (about 0.4 s a click).
- **Phones and fingers, in Chromium's emulation:** widths of 320 and 390, a tap on every point, switch and connector, and dragging a probe while zoomed in.

### For the owner to decide

None of these breaks a stated rule, but each could cost a trainee something.

1. **Should a suggestion list turning the dial as a step?** On Advanced trailer 2, the last step is "Read ohms with red on Junction, brown and black on Junction, yellow", while the dial is still on volts. If he places red and then turns the dial, the meter has already counted 0.00 V as a check, and he finishes 1 over par. Moving the black probe is listed as a step for this same reason. The first suggestion for any short or touching wires is an ohms reading like this.
2. **Should a click on the red probe's handle take a reading?** On Basic trailer 2, click Frame, turn Tail off, and click the red probe without moving it, as if to pick it up. That's check 2, 0.10 V, and it counts against par.
3. **Is it right that the coach can beat par?** Par is his worst case for the complaint, as README.md says. On Basic trailer 3, pressing "Do it for me" twice proves the fault against a par of 3, and the replay says "1 under par".
4. **Should a look that he didn't mean to take count against par?** On Advanced trailer 1, unplug Left lamp, turn Left turn off and turn Tail on. "Every bulb as it should be" is check 1, and following the suggestions from there ends 1 over par. The suggestions alone never took more than par, from any bench.

These two were kept after the last review, and still stand:

- **A save that can't be read restarts its course without a word.** The logbook is gone from the page, though its text is kept in the browser as "course.unread".
- **The fixed order gives some faults away.** With the logbook and the complaint, he can know the last trailer of each complaint in a round: 12 of Basic's 50, and 23 of Advanced's 111. That now helps him to beat par too.
