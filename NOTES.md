# Notes

## Open questions
None.

## Rules that must always hold
1. A resting cell never fires until its countdown ends, whatever is drawn, blocked or paced meanwhile.
2. A pulse only moves from a cell to one beside it, and never through a blocked cell or a gap.
3. No pulse comes before it's due or after, by the mode and settings in force, however often they change. So sending the same settings again moves no pulse. In particular:
   - The atrium is never paced sooner than one working beat after its last beat that wasn't an echo. It's never paced in VVI, and except in AAI it gets at most one pulse in a heartbeat.
   - The ventricle is never paced in AAI. In DDI and VVI, it's never paced sooner than one working beat after its last beat.
   - When both are paced in one heartbeat, with no change of settings in between, the two pulses are exactly the AV delay apart, whatever the effort.
4. Neither lead's pulses ever exceed the maximum rate that's in force, whatever the effort.
5. While the settings stay the same and the mode isn't AAI, the ventricle never waits longer than the AV delay plus the longer of these: the working beat, or the echo time and one beat at the maximum rate.
6. No effort from 0 to 100 is ever refused, or changes whether the other settings are. With an effort of 0 the working beat is one beat at the base rate, and at any moment, raising the effort never makes either lead's countdown longer.
7. A race is never on once the atrium has been silent for four beats at the base rate, except until the next millisecond after a change of settings.
8. Lamps, chambers, pacer and strip share one clock, so the show is the same however its time is cut into calls.
9. The strip's marks are true: a pulse is marked as lost just when its cell couldn't fire.
10. A plot hides nothing: each mark in the strip's time has its label, or is a `set` or `touch` with the same word over its place or right beside it.

## Other rules
### Cells and nodes
- Blocks and nodes belong to spots, so they stay when a cell is erased or redrawn.
- A cell that's blocked or erased while it fires doesn't pass its pulse on, unless it's back in time. A blocked cell still squeezes its chamber until its countdown ends.
- A new node waits one whole beat before it first fires. Changing a node's rate leaves the running wait alone, unless that's longer than a whole new beat, which it's then cut to. A node whose cell can't fire loses that beat.
- A rate's beat, a node's or the pacer's, is rounded up to a whole millisecond, so rounding may slow it by a hair, and never speeds it up.

### The pacer
- In every mode, the two leads must be on different spots, the maximum rate must be above the base rate, the AV delay must be at least 1, the echo time can't be negative, and those two must add up to less than a beat at the base rate. If several things are wrong, the refusal gives the first reason in this order: a lead that's off the grid, the rules just listed, the racing rate and the effort.
- In DDD and DDI, a beat in the ventricle calls off both pulses. A beat sensed in the atrium calls off only the atrium's, and an echo calls off neither.
- If both leads beat in the same millisecond, the ventricle has answered the atrium, so no AV delay starts.
- A beat that's sensed in the very millisecond that a wait runs out is in time.
- A pulse that's lost still counts as a beat for the pacer's timers, and isn't tried again.
- A change of settings doesn't alter what a beat was marked as: an echo stays an echo, and a sensed beat is still followed. Of several changes in one millisecond, each is marked and the last one counts.
- Beginning afresh counts as the beat before the atrium's first, so that one can be quick.

### Marks
- `race` and `calm` are the atrium's marks. They come before a mark for the ventricle in the same millisecond, and a plot puts them with the atrium's labels.
- What the caller does is marked on the strip at the next millisecond. A touch, a block or an unblock is marked even if it changes nothing.
