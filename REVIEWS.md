# Reviews

## 2027-01-09, after the effort ticket (f80bd46)

**No bug found.**

### What I tried
All but the tour ran from another project, which added this one as README.md says.
- 75,000 random calls on cells around a corner where four tiles meet, against a new model written from README.md and NOTES.md. They changed the mode, effort, leads, nodes, blocks and cells, and caused 320 races. Every mark and lamp agreed.
- 28,224 shows of the sample heart, across modes, efforts, maximum rates, sinus rates, blocks and touches. No lead was paced above the maximum rate, and no effort left the ventricle slower than with none.
- Five hours each of DDD, DDI and VVI, with a new effort about every 100 ms, amid touches and blocks. The ventricle was never paced within 500 ms of its last beat, and never waited more than 1155 ms.
- 2,352 touches on the ventricle with no sinus node, at efforts on base rates from 40 to 118. The heart always recovered.
- Empty and very thin grids, empty strips, the largest and smallest Ints as settings, a million nodes, both README examples, and the whole played tour, which fits its screen.

### For the owner to decide
Each follows the written rules, so none counts as a bug. They use the sample heart with its AV node blocked, and the default settings except as given. A still heart also has no nodes.

1. **Pedaling past the maximum rate can stretch the AV delay for good.** This is a cost of the open question in NOTES.md. Take a still heart with `max_rate` 80 and an effort of 100, and touch the ventricle's lead at 1200. It gives `AP` 1500, `VP` 1951, `AP` 2250, `VP` 2701: 451 ms apart where the AV delay is 160, and still so ten minutes later. An effort of 20 gives the same rate, and keeps to 160. On the default maximum rate, an effort of 100 and a touch at 1450 leave it at 219. Should the working beat stop at one beat at the maximum rate?
2. **With a fast atrium, pedaling does nothing for the ventricle.** In DDD with an effort of 60, the ventricle is paced 120 times a minute if the sinus node is at 72, but 87 times if it's at 130, and 80 times at 160. A visitor may expect the base rate plus the effort to be a floor.
3. **Pedaling can start pulses in an atrium that's already faster.** In DDI with the sinus node at 100, the atrium gets no pulses with an effort of 0, and 34 a minute with an effort of 10. README.md's "A heart that's already beating faster by itself is left alone" doesn't hold of the atrium alone.
4. **Pedals that report often flood the plot.** Every report is marked `set`, even if nothing changed. Three seconds plotted at the tour's 50 by 8 take 13 rows with a report every 100 ms, 46 rows every 10 ms, and 370 every millisecond.
5. **Moving a lead makes a pause.** In a still heart, moving the atrium's lead at 1999 gives `VP` 1160 and then `VP` 3159. Moving it every 900 ms gave no pulse in 90 s.
6. **In VVI, a race outlasts the racing.** With a racing rate of 180, set the sinus node to 300 and then remove it. Ten silent minutes later, `is_racing()` is still true.

## 2027-01-09, a second look, where the first didn't (4eaad36)

**No bug found.**

### What I tried
- The ticket's seven cases, from another project. All gave the ticket's answers.
- An effort of 0 against the package as it was before the ticket (0b6c701), through 180,000 random calls and 5,534 races. Marks, levels, lamps, countdowns and refusals were the same, and so were the tour's first twelve strips.
- 400 random hearts, each also drawn moved, mirrored or turned on a larger grid. Both copies gave the same show. Each squeeze matched a model fed by `phase`, and never jumped by more than 32 in a millisecond. A development build and one without AVX-512 passed too.
- 60,000 steps of scrolling against one long strip, and 3,000 plots read back dot by dot. No level or label was missing or misplaced.
- The sample heart with its AV node open: 663,016 touches, on every cell that could fire at every 7 ms of a beat, with either bundle or neither blocked, and with and without the pacer. It always settled. A healthy heart also got its own beat back after pedaling, in every mode.
- A Pacer outside a Heart, at rates into the tens of thousands. It kept to the maximum rate, and 119,911 pairs of countdowns said when their pulses came.
- Drawings with CR LF, a byte order mark, tabs, accents and emoji. The tour with bad arguments, a full disk, a pause and Ctrl-C.
- Times for a small heart on a 4096 by 4096 grid, a million nodes set and removed, scrolling an hour's strip and plotting a day's. None took more than seconds, and the benchmark beat README.md's figures.

### For the owner to decide
These follow the written rules too. They use the sample heart, and the default settings except as given.

7. **The ventricle's rate can halve well below the maximum rate.** Block the AV node, and set `max_rate` to 180. With the sinus node at 136 the ventricle follows, but at 137 it's paced 69 times a minute, since every other beat is taken for an echo. README.md says that DDD "has the bottom follow, up to the maximum rate", and doesn't say that the AV delay and the echo time set a limit too.
8. **A short echo time lets one touch start an endless loop.** In a healthy heart with `echo_ms` 150, touch the ventricle's lead at 1400. Ten minutes later it's still paced 120 times a minute, though its sinus node is at 72. With 200 it recovers. README.md gives no warning, which matters if visitors get that knob.
9. **A race only eases the ventricles down if the way to them is blocked.** With the AV node open, the sinus node at 200 and a racing rate of 180, a race is on and the ventricles keep beating 200 times a minute. README.md's "eases the ventricles down to the base rate" doesn't say so.
10. **An emoji in a drawing can take two cells.** `spots_of` counts code points, so `spots_of("❤️❤️❤️", '❤')` gives x = 0, 2 and 4, and a wave doesn't cross that row. An accent that's typed as a separate mark also shifts the rest of its row.
