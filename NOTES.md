# Notes

## Open questions
- SPEC.md doesn't say whether the maximum rate counts each lead's pulses or both together. It's taken per lead, as on a real pacer, where one heartbeat may need a pulse in the atrium and then one in the ventricle.
- Nor does it say which sensed beats call off which pulse. A beat in the ventricle restarts both waits. A beat in the atrium calls off only the atrium's pulse, since the ventricle may still miss its beat.

## Rules that must always hold
1. A resting cell never fires until its countdown ends, whatever is drawn, blocked or paced meanwhile.
2. A pulse only moves from a cell to one beside it, and never through a blocked cell or a gap.
3. The pacer sends a pulse only when its waiting period has run out without a sensed beat, and the atrium gets at most one in a heartbeat.
4. The pacer never exceeds its maximum rate.
5. The pacer never leaves a missing beat unanswered: the ventricle waits no longer than one beat at the base rate, and only the maximum rate can hold a pulse back once its wait has run out.
6. Lamps, chambers, pacer and strip share one clock, so the show is the same however its time is cut into calls.
7. The strip's marks are true: a pulse is marked as lost just when its cell couldn't fire.

## Other rules
- A rate's beat is rounded up to a whole millisecond, so the toy may run a hair below a set rate, and never above it.
- A beat that's sensed in the very millisecond that a wait runs out is in time. The pacer doesn't hear its own pulses, but each lead hears the waves that the other starts.
- Holding the atrium's pulse back for the maximum rate doesn't delay the ventricle's. So the two may be closer than the AV delay, or the atrium's may be left out of that beat.
- A pulse that's lost still counts as a beat for the pacer's timers, and isn't tried again.
- Starting a pacer, even over a running one, starts full waits, as if both leads had just heard a beat. So a caller who keeps restarting it keeps it from pacing.
- The maximum rate must be above the base rate, the AV delay and the echo time must add up to less than a beat at the base rate, and the two leads must be on different spots.
- Blocks and nodes belong to spots, so they stay when a cell is erased or redrawn. So does a running countdown. A cell that's redrawn while it fires takes the new cell's rest.
- A cell that's blocked or erased while it fires doesn't pass its pulse on, unless it's back in time. A blocked cell still squeezes its chamber until its countdown ends.
- A new node waits one whole beat before it first fires. Changing a node's rate never lengthens the wait that's running. A node whose cell can't fire loses that beat.
- What the caller does is marked on the strip at the next millisecond.
