// The banks, the water and all that grows there.
import ./chart { Chart, Direction, Ground, columns, rows }
import ./shapes { center_x, center_y, centered_on, outline, scatter }
import ./square { Square, column_name }

// The chart's squares and a margin, so that the river runs off the edges of the picture.
const landscape: List<Square> = List.filled_by((columns + 2) * (rows + 2), i => Square {
  x: i % (columns + 2) - 1,
  y: i / (columns + 2) - 1,
})

// Past its ends, the river is drawn as going straight on.
fn drawn_ground(chart: Chart, square: Square) -> Ground {
  chart.at(Square { x: square.x.clamp(0, columns - 1), y: square.y })
}

pub view Scenery(chart: Chart) {
  live water = landscape.filter(square => drawn_ground(chart, square) != :bank)
  live stream = landscape.filter(square => drawn_ground(chart, square) is :current(_))
  live shore = outline(@water)

  <clipPath id="water"><path d={@shore}/></clipPath>
  <rect class="meadow" x="-100" y="-100" width="1200" height="800"/>
  <path class="verge" d={@shore}/>
  <path class="mud" d={@shore}/>
  <path class="water" d={@shore}/>
  <g clip-path="url(#water)">
    <path class="stream" d={outline(@stream)}/>
    <path class="shade" d={@shore} transform="translate(0 4)"/>
    for square in @water key (square.x, square.y) {
      <rect class="grid" x={square.x * 100} y={square.y * 100} width="100" height="100"/>
    }
  </g>
  for i, square in landscape key i {
    <g transform={centered_on(square)}><Patch chart={chart} square={square}/></g>
  }
  for x in 0..columns {
    <text class="coordinate" x={x * 100 + 50} y="-26">{column_name(x)}</text>
  }
  for y in 0..rows {
    <text
      class="coordinate"
      class.afloat={chart.is_water(Square { x: 0, y })}
      x="-22"
      y={y * 100 + 56}
    >
      "{y + 1}"
    </text>
  }
}

view Patch(chart: Chart, square: Square) {
  live luck = scatter(square.x, square.y, 360)

  match chart.at(square) {
    :current(direction) => <Ripples direction={direction} luck={@luck}/>
    :still => if @luck % 3 == 0 { <Lilies luck={@luck}/> }
    :beyond if drawn_ground(chart, square) != :bank => <Boom
      x={if square.x < 0 { 46 } else { -46 }}
    />
    :beyond => {}
    // The top margin is kept clear for the columns' letters.
    :bank if square.y < 0 => {}
    :bank => {
      is_by_water = square.neighbors().any(next => chart.is_water(next))
      if @luck % 5 < (if is_by_water { 1 } else { 3 }) {
        <Tree luck={@luck}/>
      } else if is_by_water and @luck % 2 == 0 {
        <Reeds/>
      } else {
        <Flowers luck={@luck}/>
      }
    }
  }
}

view Ripples(direction: Direction, luck: Int) {
  <g transform="rotate({direction.degrees})">
    <path
      class="ripple"
      d="M-13 -13q4 9 12 13q-8 4 -12 13M3 -9q3 6 9 9q-6 3 -9 9"
      style.animation-delay="{-luck * 10}ms"
    />
  </g>
}

view Lilies(luck: Int) {
  <g transform="rotate({luck}) translate(24 6)">
    <path class="pad" d="M0 0L11 -4A12 12 0 1 0 11 4Z"/>
    <path class="pad" d="M-8 19l-7 3A8 8 0 1 0 -15 16Z"/>
    if luck % 2 == 0 {
      <circle class="lily" cx="-2" r="4"/>
    }
  </g>
}

// A line of floats marks each end of the reach.
view Boom(x: Int) {
  <path class="rope" d="M{x} -50v100"/>
  <path class="floats" d="M{x} -40v90"/>
}

view Tree(luck: Int) {
  <g class="tree" class.willow={luck % 3 == 0} transform="scale({0.85 + F64(luck % 7) * 0.04})">
    <circle class="shadow" cx="6" cy="9" r="39"/>
    <path
      class="crown"
      transform="rotate({luck})"
      d="M33 0a17 17 0 0 1 -12 26a17 17 0 0 1 -28 6a17 17 0 0 1 -23 -18a17 17 0 0 1 0 -28a17 17 0 0 1 23 -18a17 17 0 0 1 28 6a17 17 0 0 1 12 26"
    />
    <path
      class="sunlit"
      d="M-26 0a12 12 0 0 1 9 -20a13 13 0 0 1 24 -2a12 12 0 0 1 6 22a12 12 0 0 1 -19 9a12 12 0 0 1 -20 -9"
    />
    <path class="leaves" d="M-16 -6q5 5 10 0M0 -14q4 4 9 0M8 20q6 4 11 -2"/>
  </g>
}

view Reeds() {
  <path
    class="reeds"
    d="M-8 24q0 -22 -14 -36M-3 24v-42M3 24q1 -20 9 -34M9 24q4 -14 17 -20M-13 24q-4 -10 -14 -13"
  />
  <path class="bulrushes" d="M-3 -16v-11M11 -8l5 -10"/>
}

view Flowers(luck: Int) {
  <g transform="translate({luck % 30 - 15} {luck % 17 + 4})">
    <path class="tuft" d="M-18 12l-4 -8m4 8v-11m0 11l5 -8"/>
    <path class="blossoms" class.yellow={luck % 3 == 0} d="M12 -4h0M22 4h0M10 9h0"/>
  </g>
}
