# Notes

## Open questions
- SPEC.md doesn't say whether the maximum rate counts each lead's pulses or both together. It's taken per lead, as on a real pacer, where one heartbeat may need a pulse in the atrium and then one in the ventricle.
- Nor does it say which sensed beats call off which pulse. A beat in the ventricle restarts both waits. A beat in the atrium calls off only the atrium's pulse, since the ventricle may still miss its beat.

## Rules that must always hold
1. A resting cell never fires until its countdown ends, whatever is drawn, blocked or paced meanwhile.
2. A pulse only moves from a cell to one beside it, and never through a blocked cell or a gap.
3. The pacer sends a pulse only when its waiting period has run out without a sensed beat.
4. The pacer never exceeds its maximum rate.
5. The pacer never leaves a missing beat unanswered: the ventricle waits no longer than one beat at the base rate.
6. Lamps, chambers, pacer and strip share one clock, so the show is the same however its time is cut into calls.
