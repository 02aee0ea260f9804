# glowheart

A toy heart of light-up cells, as a Stet package. You draw cells that fire, pass on a pulse and then rest, and you can block pathways while it runs. A pacer listens at two points and supplies missing beats. You get back lamp frames, chamber movements and an annotated pulse strip, all on one clock that ticks each millisecond.

**It's for illustration only.** It isn't a model of a real heart or of any real pacemaker.

## See it

    stet build demo/main.stet -o tmp/demo
    tmp/demo            # an 84-second tour, for a color terminal of 100 by 24
    tmp/demo --strips   # just the pulse strips

## Use it

Add this folder to your project with `stet add DIR exhibit/glowheart`. This program blocks the sample heart's AV node, and lets the pacer bridge the gap:

```stet
import exhibit/glowheart { plot }
import exhibit/glowheart/sample

fn main() {
  var heart = sample.heart()
  heart.block(sample.av_node)
  heart.start_pacer(sample.leads)

  strip = heart.advance(2800)  // milliseconds
  for row in plot(strip, 60, 5) { Console.print(row) }
  Console.print("{heart.frame().brightness.size} lamps, squeeze {heart.squeeze(:left_ventricle)}")
}
```
```text

                      ⣶                 ⣶                 ⣶
                     ⢰⠻⡄    ⣀⣀         ⢰⠻⡄    ⣀⣀         ⢸⢹
⠒⠒⠒⠒⠒⠒⠒⠒⠒⠒⠒⠒⠒⠒⠒⠒⠒⠒⠋⠉⠓⠚ ⣇⡤⠖⠒⠚⠁⠈⠓⠒⠒⠒⠒⠒⠋⠙⠒⠚ ⣇⡤⠖⠒⠚⠁⠈⠓⠒⠒⠒⠒⠚⠉⠙⠒⠋⠈⣇
                       ⠙                 ⠙                 ⠋
                 AP                AS                AS
                     VP                VP                VP
block
on
1880 lamps, squeeze 868
```

This one draws its own cells, in a ring. A wave that can only start off one way chases its tail for good:

```stet
import exhibit/glowheart { Cell, Heart, Spot, spots_of }

const ring = """
  #####
  #   #
  #####
  """

fn main() {
  var heart = Heart.new(5, 3)
  heart.draw(spots_of(ring, '#'), Cell { delay_ms: 20, rest_ms: 100 })
  gate = [Spot { x: 0, y: 1 }]
  heart.block(gate)
  heart.touch(Spot { x: 0, y: 0 })
  _ = heart.advance(50)
  heart.unblock(gate)
  _ = heart.advance(60_000)
  Console.print("{heart.frame().brightness[..5].map(b => Int(b))}")  // [81, 86, 255, 32, 32]
}
```

| Call on a Heart | What it does |
|-|-|
| `draw(spots, cell)`, `erase(spots)` | A cell fires for 1 to 31 ms, passes the pulse to the four cells beside it, and rests for 1 to 511 ms. It may belong to one of the four chambers. |
| `block(spots)`, `unblock(spots)` | Closes or opens a pathway. |
| `touch(spot)` | Fires a cell in the next millisecond, if it's ready. |
| `set_node(spot, rate)`, `remove_node(spot)` | Has a cell fire by itself, unless a faster wave keeps reaching it. |
| `start_pacer(leads, settings)`, `stop_pacer()` | Switches the pacer. `pacer()` shows its countdowns. |
| `advance(ms)` | Runs the toy, and returns a Strip with a level for each millisecond and a list of marks. To scroll one, use its `extend` and `keep_last`. |
| `frame()` | Returns a byte of brightness for each spot: 0 with no cell, 8 blocked, 32 ready, 255 firing, and from up to 191 down to 64 as it rests. |
| `squeeze(chamber)` | Says how far a chamber has squeezed, from 0 to 1000. |
| `phase(spot)` | Says what one cell is doing, and how long it has left. |

A call with a spot that's off the grid, or with settings that contradict each other, fails and changes nothing. Only `phase` and `remove_node` accept any spot.

## The pacer

| Setting | Default | Meaning |
|-|-|-|
| `base_rate` | 60 | The ventricle is paced after one beat at this rate with nothing sensed. The atrium is paced `av_delay_ms` earlier, unless it has beaten. |
| `max_rate` | 120 | A pulse is held back until one beat at this rate has passed since that lead's last beat. |
| `av_delay_ms` | 160 | After a beat is sensed in the atrium, the ventricle has this long to follow before it's paced. |
| `echo_ms` | 280 | For this long after the ventricle beats, a beat in the atrium is taken for an echo and isn't followed. The atrium's waiting period starts after that. |

The strip marks `AS` and `VS` for a beat sensed in the atrium or the ventricle, `AP` and `VP` for a pulse, `AE` for an echo, and `AP?` and `VP?` for a pulse whose cell couldn't fire. It also marks each touch, each change to a block, and each switch of the pacer.

## Speed

The countdowns are bit-sliced, so a word updates 64 cells and a vector up to 512, and patches where nothing is happening are skipped. These are bench/main.stet's times on one core of a Xeon with AVX-512. With AVX2 alone, running takes about 40% longer.

| Grid | Running | One frame |
|-|-|-|
| The sample heart, 47 by 40 | 24 hours in 7.5 s | 0.6 µs |
| 1024 by 1024, never still | 1 minute in 9.5 s | 0.3 ms |

## What's proved

Of the counters, for every cell in a patch (src/counters.stet):
- A stimulated cell fires exactly when its countdown is 0, and a stimulus never changes a running countdown.
- A step takes exactly 1 from each running countdown. Firing starts it at the cell's delay, and passing on starts it at the cell's rest.

Of a pacer, for all settings and anything that its leads may hear, from the time it's switched on (proved.stet):
- It paces the atrium only after a full wait since the ventricle's last beat, with nothing sensed in that time but echoes.
- It paces the ventricle only after that has been silent for one beat at the base rate, or for the AV delay since a beat sensed in the atrium.
- No pulse follows a sensed or paced beat on the same lead faster than the maximum rate.
- The ventricle never goes longer than one beat at the base rate without a sensed beat or a pulse.
- It reports each beat that it hears, and sends no pulse on top of one.

## What's only tested

- Waves, blocks, redrawing and lamps are compared with a plain model that handles one cell at a time. That includes the code that drives the proved counters, so that a whole Heart's cells keep their rest is tested.
- The pacer's wiring to the cells, its marks, which beats count as echoes, and that the atrium does get its pulse, are compared with a plain model of the pacer. The maximum rate is also tested while pacers are swapped.
- Nodes, chamber movements, the strip's line, its plot and the sample heart have example tests, and the show is tested to be the same however its time is cut into calls.

Indexes and sums that aren't proved are checked at run time. It's a panic to read a frame off its grid, or to extend a strip with one that doesn't come right after it.
