# Notes

## Open questions
- SPEC.md doesn't say whether the maximum rate counts each lead's pulses or both together. It's taken per lead, as on a real pacer, where one heartbeat may need a pulse in the atrium and then one in the ventricle.
- Nor does it say which sensed beats call off which pulse. A beat in the ventricle restarts both waits. A beat in the atrium calls off only the atrium's pulse, since the ventricle may still miss its beat. One that's taken for an echo calls off neither.
- **Should a change of settings keep the pacer's timers?** The only way to change one is `start_pacer`, which starts full waits and drops a pulse that was on its way. On the sample heart with its AV node blocked and no escape node, one change left the ventricle still for 1.7 s at a base rate of 60. A knob that sent a change every 200 ms stopped it for the whole 10 s, and every beat of the atrium was marked as an echo. The alternative is to keep counting from the last beats whenever the leads stay put.

## Rules that must always hold
1. A resting cell never fires until its countdown ends, whatever is drawn, blocked or paced meanwhile.
2. A pulse only moves from a cell to one beside it, and never through a blocked cell or a gap.
3. No pulse comes before it's due or after, by the settings in force, however often they change. So sending the same settings again moves no pulse. The atrium gets at most one in a heartbeat.
4. Neither lead's pulses ever exceed the maximum rate that's in force.
5. While the settings stay the same, the ventricle never waits longer than the AV delay plus the longer of these: one beat at the base rate, or the echo time and one beat at the maximum rate.
6. The atrium is never paced sooner than one beat at the base rate after its last beat that wasn't an echo.
7. Lamps, chambers, pacer and strip share one clock, so the show is the same however its time is cut into calls.
8. The strip's marks are true: a pulse is marked as lost just when its cell couldn't fire.

## Other rules
- A rate's beat is rounded up to a whole millisecond, so rounding may slow it by a hair, and never speeds it up.
- A beat that's sensed in the very millisecond that a wait runs out is in time. The pacer doesn't hear its own pulses, but each lead hears the waves that the other starts.
- A pulse that's lost still counts as a beat for the pacer's timers, and isn't tried again.
- The maximum rate must be above the base rate, the AV delay and the echo time must add up to less than a beat at the base rate, and the two leads must be on different spots.
- Blocks and nodes belong to spots, so they stay when a cell is erased or redrawn. So does a running countdown. A cell that's redrawn while it fires takes the new cell's rest.
- A cell that's blocked or erased while it fires doesn't pass its pulse on, unless it's back in time. A blocked cell still squeezes its chamber until its countdown ends.
- A new node waits one whole beat before it first fires. Changing a node's rate leaves the running wait alone, unless that's longer than a whole new beat, which it's then cut to. A node whose cell can't fire loses that beat.
- What the caller does is marked on the strip at the next millisecond. A touch, a block or an unblock is marked even if it changes nothing, and each gets its own label in a plot.
