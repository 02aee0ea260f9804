# glowheart

glowheart is a toy heart of light-up cells, for programs that run a teaching exhibit. It's a package in the Stet language. Your program draws cells that fire, pass on a pulse and then rest, and it can block pathways while they run. A simulated pacemaker, the *pacer*, listens at two points and supplies missing beats. You get back the brightness of each lamp, the movement of each chamber and an annotated pulse strip, all on one clock that ticks each millisecond.

**It's for illustration only.** It isn't a model of a real heart or of any real pacemaker.

The main rules are proved: a resting cell can't fire, and the pacer sends a pulse only when it's due and never above its maximum rate. [What's proved](#whats-proved) and [What's only tested](#whats-only-tested) say just how far that goes.

## The sample heart

The package comes with a heart that's ready to show, which `sample.heart()` returns. Like a real one, it has four chambers. A beat starts in the two upper ones, the *atria*, and a moment later the two lower ones, the *ventricles*, do the pumping. The wave of firing cells takes this way:

1. It starts at the *sinus node* (`sample.sinus_node`), a cell in the right atrium that fires by itself 72 times a minute, and spreads over both atria.
2. It passes slowly through the *AV node* (`sample.av_node`), which is the only way between the atria and the ventricles. AV stands for atrioventricular.
3. It runs down two fast pathways, the *right and left bundle branches* (`sample.right_bundle` and `sample.left_bundle`), and spreads over the ventricles.

Just below the AV node is the *escape node* (`sample.escape_node`), a backup that fires by itself 32 times a minute if no wave reaches it. In the package's calls, a *node* is a cell that fires by itself, as the sinus node and the escape node do. Despite its name, the AV node is only a pathway.

The pacer's two points are its *leads*, and `sample.leads` puts one in the right atrium and one in the right ventricle. Where this page says "the atrium" or "the ventricle", it means the cell under that lead. The pacer *senses* a beat when that cell fires without its help, and *paces* the cell by sending it a pulse.

## Run a first program

This program blocks the sample heart's AV node, and lets the pacer bridge the gap. You need `stet` on your PATH. Run these commands in an empty folder. They expect this package's folder to be at `../glowheart`, so change that path if it's somewhere else.

```sh
stet new . tool empty
stet add ../glowheart exhibit/glowheart
cat > src/main.stet <<'EOF'
import exhibit/glowheart { plot }
import exhibit/glowheart/sample

fn main() {
  var heart = sample.heart()
  heart.block(sample.av_node)
  heart.start_pacer(sample.leads)

  strip = heart.advance(2800)  // milliseconds
  for row in plot(strip, 60, 5) { Console.print(row) }
  Console.print("{heart.frame().brightness.size} lamps, squeeze {heart.squeeze(:left_ventricle)}")
}
EOF
stet run
```

The last command prints this:

```text

                      ⣴⡀                ⣶                 ⣶
                     ⢠⠇⡇    ⣀⣀         ⢰⠻⡄    ⣀⣀         ⢸⢹
⠒⠒⠒⠒⠒⠒⠒⠒⠒⠒⠒⠒⠒⠒⠒⠒⠒⠒⠋⠉⠓⠚ ⣇⡤⠖⠒⠚⠁⠈⠓⠒⠒⠒⠒⠒⠋⠙⠒⠚ ⣇⡤⠖⠒⠚⠁⠈⠓⠒⠒⠒⠒⠚⠉⠙⠒⠋⠈⣇
                       ⠘                 ⠙                 ⠋
                  AS               AS                AS
                     VP                VP                VP
block
on
1880 lamps, squeeze 868
```

The line is the pulse strip for those 2.8 seconds, and the labels below it are its *marks*. At each `AS` the pacer sensed a beat in the atrium, and at each `VP` it paced the ventricle, since the wave couldn't get there. `block` and `on` mark the program's own two calls. The last row says that a frame has 1880 lamps, and that the left ventricle has squeezed 868 thousandths of the way.

## Watch the tour

The tour shows the sample heart in thirteen scenes. It takes 156 seconds, and needs a color terminal of at least 100 by 24 characters. Run these commands in this package's own folder:

    stet build demo/main.stet -o tmp/demo
    tmp/demo

To print just each scene's pulse strip, run `tmp/demo --strips`.

## Draw your own cells

This program draws a ring of cells. A wave that can only start off one way chases its tail for good. To run it, put it in src/main.stet in place of the first program, and run `stet run` again.

```stet
import exhibit/glowheart { Cell, Heart, Spot, spots_of }

const ring = """
  #####
  #   #
  #####
  """

fn main() {
  var heart = Heart.new(5, 3)
  heart.draw(spots_of(ring, '#'), Cell { delay_ms: 20, rest_ms: 100 })
  gate = [Spot { x: 0, y: 1 }]
  heart.block(gate)
  heart.touch(Spot { x: 0, y: 0 })
  _ = heart.advance(50)
  heart.unblock(gate)
  _ = heart.advance(60_000)
  Console.print("{heart.frame().brightness[..5].map(b => Int(b))}")
}
```

It prints the brightness of the top row's lamps, a minute later:

```text
[81, 86, 255, 32, 32]
```

`spots_of(drawing, symbol)` takes each character, as a reader sees it, for one cell, even an emoji, a flag or a letter with an accent. One that's made of several code points counts as the first of them. So the symbol for ❤️ is `'\u{2764}'`, and a drawing can't tell 👍 from 👍🏽, 🇨🇭 from 🇨🇦, or `e` from an `e` whose accent is typed as a separate mark.

| Call on a Heart | What it does |
|-|-|
| `draw(spots, cell)`, `erase(spots)` | These add and remove cells. A cell fires for 1 to 31 ms, passes the pulse to the four cells beside it, and rests for 1 to 511 ms. It may belong to one of the four chambers. |
| `block(spots)`, `unblock(spots)` | These close and open a pathway. |
| `touch(spot)` | This fires a cell in the next millisecond, if it's ready. |
| `set_node(spot, rate)`, `remove_node(spot)` | These add and remove a node. Its cell fires by itself at that rate, unless a faster wave keeps reaching it. |
| `start_pacer(leads, settings)`, `stop_pacer()` | These switch the pacer on and off, and the first also changes its settings. `pacer()` returns it, so that you can show its countdowns. |
| `advance(ms)` | This runs the toy, and returns a Strip with a level for each millisecond and a list of marks. To scroll one, use its `extend` and `keep_last`. |
| `frame()` | This returns a byte of brightness for each spot: 0 with no cell, 8 blocked, 32 ready, 255 firing, and from up to 191 down to 64 as it rests. |
| `squeeze(chamber)` | This says how far a chamber has squeezed, from 0 to 1000. |
| `phase(spot)` | This says what one cell is doing, and how long it has left. |

A call with a spot that's off the grid, or with settings that contradict each other, fails and changes nothing. Only `phase` and `remove_node` accept any spot.

## The pacer

`start_pacer` takes a `Settings` with these fields. Every rate is in beats a minute.

| Setting | Default | Meaning |
|-|-|-|
| `base_rate` | 60 | A heart that doesn't beat by itself is paced at this rate, plus the effort. |
| `max_rate` | 120 | A pulse is held back until one beat at this rate has passed since that lead's last beat, whatever the effort. |
| `av_delay_ms` | 160 | This is the *AV delay*. After the atrium is sensed or paced, the ventricle has this long to follow before it's paced. |
| `echo_ms` | 280 | This is the *echo time*. For this long after the ventricle beats, a beat in the atrium is taken for an *echo*, which is that wave running backward, and isn't followed. |
| `mode` | `:ddd` | The mode says which leads are paced, and what they wait for. It's `:ddd`, `:ddi`, `:vvi` or `:aai`. |
| `racing_rate` | none | An atrium that keeps beating faster than this is racing. It must be above `max_rate`, or it's refused as `racing_rate_too_low`. |
| `effort` | 0 | Exercise adds this many beats a minute to the base rate, up to the maximum rate. It must be from 0 to 100, or it's refused as `effort_out_of_range`. |

### Why two leads?

With a lead at the top of the heart and one at the bottom, the pacer can help either part, or keep the two in step. Both leads always listen, and the mode says what the pacer does about what they hear. The modes have the names that pacemaker makers use.

| Mode | What a visitor sees |
|-|-|
| **AAI** | The pacer only starts beats at the top, and trusts the heart to pass them down. If the way is blocked, the ventricles get no help. |
| **VVI** | The pacer only looks after the bottom. That keeps a blocked heart going, but its top and bottom beat out of step. |
| **DDD** | The pacer looks after both, and keeps them in step. When the top speeds up, it has the bottom follow, but only so far: the maximum rate sets one limit, and the AV delay and the echo time set another. |
| **DDI** | The pacer looks after both, but never paces the bottom faster than the base rate plus any effort, however fast the top goes. |

DDD can lose the top well below its maximum rate. After each beat at the top, it waits the AV delay and paces the bottom, and then for the echo time it takes any beat at the top for an echo. So it can only follow every beat while a beat lasts longer than those two together. By default that's 440 ms, or up to 136 beats a minute, however high the maximum rate is.

Beyond that, if the way down is blocked, a visitor sees the bottom suddenly slow to half speed while the top hurries on, and every other beat at the top is marked `AE`. With a maximum rate of 180, the bottom keeps up with a top at 136, but at 137 it beats only 69 times a minute. A much faster top has only every third beat followed, or fewer. A shorter AV delay or echo time raises this limit.

Following the top has another catch: if the atrium races, DDD chases it. Give the pacer a racing rate, and it notices after four quick beats, and eases its pulses to the ventricle down to the base rate plus any effort. Once the atrium has calmed, or has been silent for a few seconds, the race is over and DDD follows again.

**A race eases only the pacer's own pulses.** The pacer can't stop a beat, so the ventricles only slow down if the way to them is blocked. With the AV node open, the sinus node at 200 and a racing rate of 180, a race is on and the ventricles still beat 200 times a minute.

**A short echo time lets one touch start an endless loop.** A wave that starts in a ventricle runs backward through an open AV node. If it reaches the atrium after the echo time, DDD takes it for a new beat and paces the ventricle, which sends another wave backward. In the healthy sample heart, the wave from a touch on the ventricle's lead takes 151 ms to reach the atrium's. With an echo time of 150, such a touch 1400 ms after the start leaves the heart paced 120 times a minute for good, and with 151 it recovers. The pacer doesn't refuse a short echo time, so take care if visitors get that knob.

### Why pedal?

When you climb the stairs, your heart speeds up. A heart that relies on a pacer can't, unless the pacer notices that you're working. Here the bicycle tells it, as an *effort*: the harder you pedal, the more beats a minute it adds. A pacer that rests at 60 goes at 100 with an effort of 40, and is back at 60 when you stop.

Pedaling only speeds up the pacer, and however hard you pedal, the pacer never goes above its maximum rate. The healthy sample heart beats 72 times a minute, so on the default settings an effort of 10 leaves it alone. But a fast atrium can give two surprises. Both examples have the AV node blocked.

- **The base rate plus the effort isn't a floor for the ventricle.** In DDD the ventricle's pulse waits for the atrium, and a beat that's taken for an echo isn't followed. With an effort of 60, the ventricle is paced 120 times a minute while the sinus node is at 72, but only 87 times when it's at 130.
- **In DDI, an atrium that's already faster may still be paced.** DDI holds the ventricle back, so some of the atrium's beats fall in the echo time, and the pacer may then supply a beat that it takes to be missing. With the sinus node at 100, the atrium gets no pulses with no effort, but 35 a minute with an effort of 10.

The pedals send their effort as any knob does, with `start_pacer(leads, Settings { ..settings, effort })`. Every effort from 0 to 100 is accepted at any time, and a pacer's `settings` keep the base rate and the effort apart, each as it was set.

### When a pulse is due

The waits go by the *working beat*, which is one beat at the base rate plus the effort, or one at the maximum rate if that's longer. If the AV delay and the echo time don't add up to less than that, it's 1 ms longer than their sum instead. A pacer gives it as `working_ms`.

In DDD, the atrium's pulse is due at the latest of these:
- one working beat after the atrium's last beat, sensed or paced, leaving out echoes;
- one working beat, less the AV delay, after the ventricle's last beat;
- one beat at the maximum rate after the atrium's last beat, counting echoes.

Once the atrium has been sensed or paced, it gets no pulse until the ventricle has beaten. The ventricle's pulse always waits for the atrium. It's due the AV delay after the first atrial beat that follows the ventricle's last and isn't an echo, unless the maximum rate holds it back. So a single beat may be longer than the working beat.

The other modes differ like this:
- DDI also holds the ventricle's pulse back until one working beat after its last beat.
- VVI never paces the atrium. The ventricle's pulse is due one working beat after its last beat, whatever the atrium does.
- AAI never paces the ventricle. The atrium's pulse is due one working beat after its last beat, counting echoes, whatever the ventricle does.

A pacer's `atrium_wait` and `ventricle_wait` say in how many milliseconds each lead's next pulse is due, if nothing more is heard. A lead that the mode never paces has `none`. Neither is ever 0, or more than one working beat plus the longer of the AV delay and one beat at the maximum rate, except that in DDI or a race the atrium's may be up to two working beats.

### A racing atrium

A beat in the atrium is *quick* if it comes sooner than one beat at the racing rate after the one before. Sensed beats, echoes and pulses, even lost ones, all count. With no racing rate, none is quick. In every mode, the fourth quick beat in a row begins a race, and the fourth in a row that isn't quick ends it.

A race also ends, in every mode, in the millisecond when the atrium has had no beat for four times one beat at the base rate, whatever the effort. A beat in that very millisecond is in time. If new settings make that end overdue, it comes in the next millisecond, unless a beat does. The count of quick beats then starts again.

Each beginning and end takes effect from the next millisecond, and a pacer's `is_racing()` says whether a race is on.

A race moves pulses only in DDD. There the ventricle's pulse is also held back until this long after its last beat: one beat at the maximum rate, plus 100 ms for each of its beats after the millisecond in which the race began, up to one working beat.

### Marks and changes

The strip marks `AS` and `VS` for a beat sensed in the atrium or the ventricle, `AP` and `VP` for a pulse, `AE` for an echo, and `AP?` and `VP?` for a pulse whose cell couldn't fire. `race` and `calm` mark where a race begins and ends, right after any beat in the atrium in that millisecond, and a Pacer that's outside a Heart gives them as its response's `turn`. The strip also marks each call of `touch`, `block` and `unblock`, and the pacer's `on`, `off` and `set`.

Pedals or a dragged finger can make hundreds of marks a second. So `plot`, which takes the marks in order, leaves out a `set` or `touch` label that would overlap one of the same word that's already shown in any row, or have no space between them. No other label is ever left out, and the strip itself keeps every mark.

Starting the pacer while it's running, with both leads where they are, only changes its settings, so a knob can send them as often as it likes. That's marked `set`, and doesn't count as a beat. From the next millisecond, every wait and the echo time go by the new settings, counted from the beats that have already happened. A pulse that's then overdue is sent in that millisecond, unless a beat calls it off. That goes for the mode, the racing rate and the effort too. A change keeps a race and the counts so far, and doesn't judge old beats again. For a Pacer that's outside a Heart, `set(settings)` does the same.

Starting a pacer that's off, or moving a lead, begins afresh and is marked `on`. **That counts as a beat on both leads,** so a beat in the atrium within `echo_ms` is taken for an echo, and a pacer whose leads move more often than it beats never paces. It has no race and no quick beats, and no `calm` is marked for that or for stopping.

## Speed

The countdowns are bit-sliced, so a word updates 64 cells and a vector up to 512, and patches where nothing is happening are skipped. These are bench/main.stet's times on one core of a Xeon with AVX-512. With AVX2 alone, running takes about 40% longer.

| Grid | Running | One frame |
|-|-|-|
| The sample heart, 47 by 40 | 24 hours in 7.5 s | 0.6 µs |
| 1024 by 1024, never still | 1 minute in 9.5 s | 0.3 ms |

Nodes are updated one at a time, so more than about 100,000 of them can't keep up with real time.

## What's proved

Stet's compiler proves the rules below for every input, and `stet prove` in this package's folder checks them. The proofs cover calls that return, and say nothing of one that panics.

These rules are proved of a Heart's cells, on a grid of any size (glowheart.stet, in the terms of src/terms.stet and src/state.stet):
- A resting cell can't fire until its countdown ends. No call on a Heart changes a running countdown, except that it loses 1 each millisecond. A cell that fires goes on to its full rest, which is the new cell's if it's redrawn before that begins.
- A pulse never crosses a block or a gap. If nothing in a region is firing, and it has only blocks and gaps around it and no touch, node or lead inside, it stays quiet through an `advance` of any length.
- In each millisecond, a cell fires exactly when it's drawn, open and ready, and something reaches it. That can be a touch, a node that's due, the pacer, or a drawn and open cell beside it that has just finished firing.
- Drawing, erasing, blocking and unblocking change just the spots that they're given, and fail only for a spot that's off the grid. No other call but `advance` changes a cell, and `phase` reports each cell truly.
- `set_node` and `remove_node` add or drop the node on just their spot, and `touch` adds just its own touch. Apart from those, only `advance` changes the nodes or the touches that are waiting.
- A call that fails has changed nothing.

These are proved of a pacer, from the time it's switched on, for anything that its leads may hear and however often its mode and other settings change (proved.stet, src/play.stet and src/pacer.stet). A lost pulse counts as a beat here, so these rules don't promise that a chamber moves:
- No pulse comes before it's due or after, by the rules above and the settings in force. Each is sent in just that millisecond, unless a beat calls it off.
- No pulse follows a sensed or paced beat on the same lead faster than the maximum rate, whatever the effort.
- The atrium is never paced sooner than one working beat after its last beat that wasn't an echo.
- Except in AAI, the atrium is paced at most once between two beats of the ventricle.
- If the atrium and then the ventricle are paced in one heartbeat, with no change of settings in between, the two pulses are exactly the AV delay apart, whatever the effort.
- In DDI and VVI, the ventricle is never paced sooner than one working beat after its last beat.
- The working beat is never shorter than one beat at the maximum rate, and with an effort of 0 it's one beat at the base rate.
- Changing just the effort is refused exactly when it's outside 0 to 100, and raising it never makes either lead's countdown longer.
- A race begins and ends with just the beats or the silence that the rules above say, and `is_racing()` is true from the one until the other.
- No millisecond ends with a race on once the atrium has been silent for four beats at the base rate that's in force.
- Except in AAI, the ventricle is sensed or paced within the AV delay plus the longer of these: the working beat, or the echo time and one beat at the maximum rate. That limit is proved only from the last change of settings, so it doesn't cover a pause during which the effort keeps changing.
- It reports each beat that it hears, and never paces a lead in a millisecond when it hears a beat there. It calls a beat an echo exactly when that's in the atrium, within `echo_ms` after the ventricle's.
- Sending the same settings again leaves the pacer just as it was, and so do settings that it refuses.
- `atrium_wait` and `ventricle_wait` say when each pulse comes if nothing more is heard, and keep to the limits above. Each is `none` just when the mode never paces its lead.

These are proved of the pacer in a Heart (glowheart.stet):
- In each millisecond, it takes one step. It hears a lead's cell just when that fires, unless its own pulse fired it, and it sends pulses to those two cells alone.
- In each millisecond, the marks say just what it sensed and sent, and whether a race began or ended. A pulse is marked `AP?` or `VP?` exactly when its cell couldn't fire.
- `start_pacer` accepts all valid leads and settings, and on a running pacer's own leads it only changes the settings. Otherwise it puts a new pacer in place of any other. Only that call, `stop_pacer` and `advance` change the pacer.

It's also proved that `advance(ms)` moves the clock on by `ms`, and returns a level for each of them.

## What's only tested

A test tries some inputs, and not all of them. `stet test --scripts` in this package's folder runs the tests.

- The rules above that begin "in each millisecond" are proved of one tick of the clock. That `advance` runs those ticks and does nothing else is tested, against a plain model of a whole Heart. The pacer's rules, the maximum rate among them, rely on that when it's in a Heart.
- That the show is the same however its time is cut into calls is tested, and so is that `pacer()` returns the running pacer.
- The pacer's proofs are about one pacer, so they don't limit a pause that spans a moved lead or a time when it's off. The maximum rate is tested while pacers are swapped.
- The proofs about cells leave out which chamber a cell belongs to, and the rate at which a node fires. When a node is due, the marks for what the caller does, the lamps' brightness and each chamber's count of busy cells are compared with plain models.
- Where a plot puts its labels, and which it leaves out, is tested on generated marks. Chamber movements, the strip's line, scrolling, the rest of the plot, reading a drawing and the sample heart have example tests.
- With no sinus node, the sample heart is tested at generated base rates: it's paced at that rate whatever the AV delay, and on the other default settings it recovers from a touch on either lead. That recovery is also tested at generated efforts, on the default base rate.
- The figures above for the sample heart have example tests. They include the endless loop, DDD's limit, a race with the AV node open, and pedaling with a fast atrium.
- Which reason a refusal gives has example tests.
- That the tour's scenes match their captions, and that its bars and labels fit the screen, is tested.
- test/readme.sh runs this page's two programs, by the commands given, and compares what they print.
- test/wall.stet checks that a million calls, or a plot of two million marks, take seconds and not minutes.

Indexes and sums that aren't proved are checked at run time. It's a panic to pass a rate outside 1 to 60,000 or a cell's time outside its range, to read a frame off its grid, or to extend a strip with one that doesn't come right after it.
