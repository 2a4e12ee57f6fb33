# Reviews

## 2027-01-08, of 8599817: no bug found

What I tried:

- **All 161 jobs in Chromium,** with random switching, probing, reloads and answers, against a model of my own that shares only the wiring table. The digits, lamps, number of checks, suspects, verdict and standing against par all agreed.
- **Par, with all 161 jobs, through the rules alone.** I followed the suggestions as listed, with a sentence's switches and connectors in every order, and asking again partway. None ended over par, and "Coach needs" was always the count from following them.
- **Suggestions from all 64 settings of the switches and connectors, and after random readings.** There was always one, it cost one check, and it left as many suspects as it said. They took three checks at most in Basic, and four in Advanced.
- **Doing things twice, and at once:** double clicks on the buttons that change the screen, a held Enter, shortcuts with a dialog open, two tabs on one hunt, and changing course or trailer in the middle of a replay.
- **Saves:** one cut short, storage that's full or blocked (the page says so, and plays on), a logbook of 500 trailers, and a hunt of 1,000 moves (about 0.4 s a click).
- **Phones and fingers, in Chromium's emulation:** widths of 320 and 390, a tap on every point, switch and connector, and dragging a probe while zoomed in.

### For the owner to decide

None of these breaks a stated rule, but each could cost a trainee something.

1. **Should a suggestion list turning the dial as a step?** On Advanced trailer 2, the last step is "Read ohms with red on Junction, brown and black on Junction, yellow", while the dial is still on volts. If he places red and then turns the dial, the meter has already counted 0.00 V as a check, and he finishes 1 over par. Moving the black probe is listed as a step for this same reason. The first suggestion for any short or touching wires is an ohms reading like this.
2. **Should a click on the red probe's handle take a reading?** On Basic trailer 2, click Frame, turn Tail off, and click the red probe without moving it, as if to pick it up. That's check 2, 0.10 V, and it counts against par.
3. **Is it right that the coach can beat par?** Par is his worst case for the complaint, as README.md says. On Basic trailer 3, pressing "Do it for me" twice proves the fault against a par of 3, and the replay says "1 under par".
4. **Should a look that he didn't mean to take count against par?** On Advanced trailer 1, unplug Left lamp, turn Left turn off and turn Tail on. "Every bulb as it should be" is check 1, and following the suggestions from there ends 1 over par. The suggestions alone never took more than par, from any bench.

These two were kept after the last review, and still stand:

- **A save that can't be read restarts its course without a word.** The logbook is gone from the page, though its text is kept in the browser as "course.unread".
- **The fixed order gives some faults away.** With the logbook and the complaint, he can know the last trailer of each complaint in a round: 12 of Basic's 50, and 23 of Advanced's 111. That now helps him to beat par too.
