// Draws a pressed plant. Its leaves and flowers are the evidence that a botanist groups by.
import random
import ./rules/specimens { Flower, Leaf }

// Each leaf grows upward from the origin.
table outline(leaf: Leaf) -> Literal {
  :narrow  => "M0 0C-2.6-7-2.4-16 0-24C2.4-16 2.6-7 0 0Z"
  :oval    => "M0-2C-7-6-6-15 0-21C6-15 7-6 0-2Z"
  :round   => "M0-5C-9-5-9-18 0-18C9-18 9-5 0-5Z"
  :heart   => "M0-6C-5 0-13-9 0-21C13-9 5 0 0-6Z"
  :toothed => "M0-2L-4.5-6-3-7-6-10-3.5-11-5.5-15-2.5-15-3.5-19-1.5-18.5 0-23 1.5-18.5 3.5-19 2.5-15 5.5-15 3.5-11 6-10 3-7 4.5-6Z"
  :lobed   => "M0-4C-10-2-11-11-3-10C-10-14-6-19-2-15C-4-24 4-24 2-15C6-19 10-14 3-10C11-11 10-2 0-4Z"
}

const five_petals: Literal =
  "M0 0C-8-11 8-11 0 0C8-11 13 5 0 0C13 4-1 14 0 0C1 14-13 4 0 0C-13 5-8-11 0 0"

table petal_color(flower: Flower) -> Literal {
  :yellow => "#e6b422"
  :white  => "#ffffff"
  :pink   => "#e389a5"
  :violet => "#8d5fb8"
  :blue   => "#5187cf"
}

data Sprig { x: F64, y: F64, angle: F64, scale: F64 }
data Pose { lean: F64, leaves: List<Sprig>, flowers: List<Sprig> }

// A point of the stem, which is a parabola from the root at 0 to the tip at 1.
fn on_stem(lean: F64, height: F64) -> (F64, F64) {
  (32.0 + lean * height * height, 68.0 - 55.0 * height)
}

// No two plants lie alike, but a seed always gives the same one.
fn pose(seed: Int) -> Pose {
  var dice = random.new(u32.wrap(seed))
  lean = dice.float() * 18.0 - 9.0
  first_side = dice.below(2)
  leaves = List.filled_by(4, at => {
    (x, y) = on_stem(lean, 0.14 + 0.14 * F64(at))
    side = if at % 2 == first_side { 1.0 } else { -1.0 }
    Sprig { x, y, angle: side * (52.0 + dice.float() * 26.0), scale: 1.2 - 0.11 * F64(at) }
  })

  (x, y) = on_stem(lean, 1.0)
  top = Sprig { x, y, angle: dice.float() * 72.0, scale: 1.0 }
  beside = Sprig {
    x: x + (if lean > 0.0 { -14.0 } else { 14.0 }),
    y: y + 2.0 + dice.float() * 4.0,
    angle: 30.0,
    scale: 0.72,
  }

  Pose { lean, leaves, flowers: [top, beside] }
}

pub view Plant(seed: Int, leaf: Leaf, flower: Flower) {
  live shape = pose(seed)
  live fork = on_stem(@shape.lean, 0.68)

  <svg viewBox="0 0 64 76" aria-hidden="true" stroke-linecap="round">
    <g fill="none" stroke="#5a6136" stroke-width="1.1">
      <path d="M32 68Q32 40.5 {32.0 + @shape.lean} 13"/>
      <path
        d="M{@fork.0} {@fork.1}L{@shape.flowers[1].x} {@shape.flowers[1].y}"
        stroke-width="0.7"
      />
      <path d="M32 68q-2 3-7 4M32 68q0 3-1 6M32 68q3 2 6 5" stroke="#85693f" stroke-width="0.7"/>
    </g>
    for at, sprig in @shape.leaves key at {
      <Posed sprig={sprig}>
        <path d={outline(leaf)} fill={if at % 2 == 0 { "#6f8a4d" } else { "#869a58" }}/>
        <path d="M0 0V-16" stroke="#4a5a30" stroke-width="0.6"/>
      </Posed>
    }
    for at, sprig in @shape.flowers key at {
      <Posed sprig={sprig}>
        <path d={five_petals} fill={petal_color(flower)} stroke="#3b352688" stroke-width="0.4"/>
        <circle r="1.7" fill="#7a5a1c"/>
      </Posed>
    }
    <rect x="26" y="63" width="12" height="2.6" fill="#dccfa6" transform="rotate(-8 32 64)"/>
  </svg>
}

view Posed(sprig: Sprig, children: view()) {
  <g transform="translate({sprig.x} {sprig.y}) rotate({sprig.angle}) scale({sprig.scale})">
    children()
  </g>
}
