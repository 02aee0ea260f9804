// A heart that's ready to show, and an example of how to draw one.

pub module

import unicode
import ./glowheart { Cell, Heart, Leads, Spot, spots_of }

// This is the visitor's view, so the heart's right side is on the left.
//
//   a A  right and left atrium       S  sinus node      n    AV node, which delays the wave
//   v V  right and left ventricle    E  escape node     h    bundle of His
//   1 2  the pacer's leads           =  fast fibers     r l  right and left bundle branch
const drawing = """
          aaaaaaaa               AAAAAAAA
        aaaaaaaaaaaa           AAAAAAAAAAAA
      aaaaaaaaaaaaaaaa       AAAAAAAAAAAAAAAA
     aaaaaSaaaaaaaaaaaa     AAAAAAAAAAAAAAAAAA
     aaaaaaaaaaaaaaaaaa     AAAAAAAAAAAAAAAAAA
    aaaaaaaaaaaaaaaaaaaa   AAAAAAAAAAAAAAAAAAAA
   aaaaaaaaaaaaaaaaaaaaaa AAAAAAAAAAAAAAAAAAAAAA
   aaaaa1aaaaaaaaaaaaaaaa AAAAAAAAAAAAAAAAAAAAAA
   aaaaaaaaaaaaaaaaaaaaaaaAAAAAAAAAAAAAAAAAAAAAA
  aaaaaaaaaaaaaaaaaaaaaaaaAAAAAAAAAAAAAAAAAAAAAAA
  aaaaaaaaaaaaaaaaaaaaaaaaAAAAAAAAAAAAAAAAAAAAAAA
  aaaaaaaaaaaaaaaaaaaaaaaaAAAAAAAAAAAAAAAAAAAAAAA
  aaaaaaaaaaaaaaaaaaaaaaaaAAAAAAAAAAAAAAAAAAAAAAA
                         n
  vvvvvvvvvvvvvvvvvvvvvv n VVVVVVVVVVVVVVVVVVVVVV
  vvvvvvvvvvvvvvvvvvvvvv n VVVVVVVVVVVVVVVVVVVVVV
   vvvvvvvvvvvvvvvvvvvvv n VVVVVVVVVVVVVVVVVVVVV
   vvvvvvvvvvvvvvvvvvvv  n  VVVVVVVVVVVVVVVVVVVV
   vvvvvvvvvvvvvvvvvvvv hEh VVVVVVVVVVVVVVVVVVVV
    vvvvv=vvvvvvvvvvvvv r l VVVVVVVVVVVVV=VVVVV
    vvvvv==vvvvvvvvvvvv r l VVVVVVVVVVVV==VVVVV
     vvvvv=vvvvvvvvvvvv r l VVVVVVVVVVVV=VVVVV
      vvvv==vvvvvvvvvvv r l VVVVVVVVVVV==VVVV
      vvvvv==vvvvvvvvvv r l VVVVVVVVVV==VVVVV
       vvvvv==vvvvvvvvv r l VVVVVVVVV==VVVVV
        vvvvv==vvvvvvvv r l VVVVVVVV==VVVVV
         vvvvv==vvvvvvv r l VVVVVVV==VVVVV
          vvvvv==vvvvvv r l VVVVVV==VVVVV
           vvvvv==vvvvv r l VVVVV==VVVVV
            vvvvv==vvvv r l VVVV==VVVVV
             vvvvv==vvv r l VVV==VVVVV
              vvvvv====== ======VVVVV
               vvvvvvvvvv VVVVVVVVVV
                vvvvvvvvv VVVVVVVVV
                 vvvvvvvv VVVVVVVV
                  vvvvvvv VVVVVVV
                    vv2vv VVVVV
                     vvvvvVVVV
                      vvvvVVV
                        vvV
  """

pub const sinus_node: Spot = spots_of(drawing, 'S')[0]
pub const escape_node: Spot = spots_of(drawing, 'E')[0]

pub const leads: Leads = Leads {
  atrium: spots_of(drawing, '1')[0],
  ventricle: spots_of(drawing, '2')[0],
}

// The pathways that are worth blocking.
pub const av_node: List<Spot> = spots_of(drawing, 'n')
pub const right_bundle: List<Spot> = spots_of(drawing, 'r')
pub const left_bundle: List<Spot> = spots_of(drawing, 'l')

// Returns a healthy heart with no pacer. It beats 72 times a minute, and if its AV node is blocked,
// its ventricles beat 32 times a minute by themselves. With both bundles blocked, they stop.
pub fn heart() -> Heart {
  lines = drawing.lines()
  var heart = Heart.new(lines.map(line => unicode.grapheme_count(line)).max() else 0, lines.size)
  build(edit heart) catch error { panic("the grid is as large as the drawing, but {error}") }
  heart
}

fn build(edit heart: Heart) {
  draw(edit heart, "aS1", Cell { delay_ms: 2, rest_ms: 150, chamber: :right_atrium })
  draw(edit heart, "A", Cell { delay_ms: 2, rest_ms: 150, chamber: :left_atrium })
  draw(edit heart, "v2", Cell { delay_ms: 3, rest_ms: 250, chamber: :right_ventricle })
  draw(edit heart, "V", Cell { delay_ms: 3, rest_ms: 250, chamber: :left_ventricle })
  draw(edit heart, "n", Cell { delay_ms: 15, rest_ms: 280 })
  draw(edit heart, "hErl=", Cell { delay_ms: 1, rest_ms: 270 })
  heart.set_node(sinus_node, 72)
  heart.set_node(escape_node, 32)
}

fn draw(edit heart: Heart, symbols: Str, cell: Cell) {
  for symbol in symbols.chars { heart.draw(spots_of(drawing, symbol), cell) }
}
