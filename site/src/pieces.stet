// The drawings of the boats and the birds. Each is drawn at the origin.
import ./river { Bird }

pub view Swan(bird: Bird, faces_left: Bool, is_counted: Bool) {
  <g class="facing" class.left={faces_left}>
    <g class="bobbing" style.animation-delay="{-700 * bird.number}ms">
      if bird.is_adult { <Adult/> } else { <Cygnet/> }
    </g>
  </g>
  <g class="tag" class.counted={is_counted} transform="translate(-20 33)">
    <rect
      x={if is_counted { -27 } else { -19 }}
      y="-11"
      width={if is_counted { 54 } else { 38 }}
      height="22"
      rx="11"
    />
    <text y="6">
      if is_counted { "✓{bird.tag()}" } else { "{bird.tag()}" }
    </text>
  </g>
}

pub view Adult() {
  <ellipse class="wake" cx="-2" cy="21" rx="42" ry="10"/>
  <path
    class="plumage"
    d="M-41 -6Q-30 2 -16 0L14 3C19 -6 7 -16 7 -30C7 -45 27 -46 30 -33L28 -28C24 -29 21 -31 19 -33C12 -26 32 -10 32 7C32 19 23 24 10 24H-14C-30 24 -38 10 -41 -6Z"
  />
  <path
    class="plumage"
    d="M15 10C11 -12 -12 -8 -29 -19Q-30 -12 -26 -8Q-30 -8 -33 -10Q-32 -1 -26 2C-20 18 6 21 15 10Z"
  />
  <path class="feathers" d="M-19 -3Q-9 3 1 3M-15 6Q-7 11 3 10"/>
  <path class="bill" d="M29 -35L41 -25Q34 -24 27 -28Z"/>
  <path class="mask" d="M22 -37L30 -38Q33 -36 31 -33L27 -28Z"/>
}

view Cygnet() {
  <ellipse class="wake" cy="19" rx="29" ry="8"/>
  <path
    class="down"
    d="M-25 -2Q-18 2 -12 -1Q-3 -4 6 0C7 -5 2 -8 2 -15C2 -28 22 -28 22 -15C22 -10 18 -8 17 -6C26 8 20 21 4 21H-6C-18 21 -24 11 -25 -2Z"
  />
  <path class="winglet" d="M-14 5Q-2 0 7 8Q-4 18 -14 5Z"/>
  <path class="mask" d="M21 -18L31 -12Q25 -9 20 -11Z"/>
  <circle class="mask" cx="15" cy="-17" r="2"/>
}

// The oars swing each time that `strokes` changes.
pub view Skiff(number: Int, degrees: Int, strokes: Int, is_chosen: Bool) {
  <g class="turning" style.rotate="{degrees}deg">
    <path class="halo" class.chosen={is_chosen} d={hull}/>
    <path class="hull" d={hull}/>
    <path class="boards" d="M-80 0C-50 -31 50 -31 80 0C50 31 -50 31 -80 0Z"/>
    <path class="seams" d="M-76 0H76M-62 -7Q0 -16 62 -7M-62 7Q0 16 62 7"/>
    <path class="thwarts" d="M-44 -19V19M44 -19V19M0 -25V25"/>
    for side in [1, -1] {
      <g transform="scale(1 {side})">
        <g class="oar" key={strokes}>
          <path class="loom" d="M12 12L24 50"/>
          <path class="blade" d="M23 47L27 60"/>
        </g>
      </g>
    }
    <ellipse class="blazer" rx="18" ry="28"/>
  </g>
  <circle class="boater" r="17"/>
  <text class="boat-number" y="8">"{number}"</text>
}

pub const hull = "M-96 0C-62 -42 62 -42 96 0C62 42 -62 42 -96 0Z"
