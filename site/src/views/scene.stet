// The bakery, buried in a desert of sugar. The dunes sink as typos are ruled out, and its sign gets
// its missing S back when the case is solved.
import ../rules/game { Game }

// How far the dunes have sunk once only one typo is left, and once the case is solved.
const nearly_gone = 66.0
const gone = 150.0

pub view Scene(played: Game) {
  live is_solved = played.outcome == :solved
  live left = played.puzzle.sheet.formula_cells().sum(cell => played.suspicion(cell).left.size)
  live drop = if @is_solved { gone } else { sunk_by(@left, played.puzzle.allowed.size) }

  <div class="scene" class.solved={@is_solved}>
    <svg
      viewBox="0 0 900 200"
      preserveAspectRatio="xMaxYMax slice"
      role="img"
      aria-label={
        if @is_solved {
          "The bakery, swept clean of sugar"
        } else {
          "The bakery, in dunes of sugar"
        }
      }
    >
      <Doughnut/>
      <path class="far" d="M0 165Q110 118 230 150T470 138T700 150T900 122V200H0Z"/>
      <rect class="street" y="184" width="900" height="16"/>
      <Bakery/>
      <g class="dunes" style.translate="0 {@drop.round()}px">
        <Caravan/>
        <path
          class="dune"
          d="M0 200C120 185 220 128 350 124S520 128 590 108S700 82 760 92S860 84 900 70V260H0Z"
        />
        <path
          class="shade"
          d="M700 88C690 120 640 130 655 160S600 230 560 260H900V70C860 84 820 102 760 92Q730 87 700 88Z"
        />
        <Cactus/>
        <path class="dune near" d="M120 215C260 170 380 160 500 172S760 150 900 158V280H120Z"/>
        <Sprinkles/>
      </g>
    </svg>
    if not played.is_over() {
      <p class="tally"><b>"{@left}"</b> " of {played.puzzle.allowed.size} possible typos left"</p>
    }
  </div>
}

// Each halving of the typos sinks the dunes equally, so that late trials still show.
fn sunk_by(left: Int, allowed: Int) -> F64 {
  nearly_gone * (1.0 - F64(left).ln() / F64(allowed).ln())
}

expect sunk_by(256, 256) == 0.0 and sunk_by(1, 256) == nearly_gone
expect sunk_by(16, 256).round() == 33.0

view Doughnut() {
  <g transform="translate(560 48)">
    <circle r="44" fill="#ffd98a" opacity="0.3"/>
    <circle r="20" fill="none" stroke="#e9a957" stroke-width="22"/>
    <circle r="19.5" fill="none" stroke="#f58fb2" stroke-width="16"/>
    <path
      d="M-21-8l4-3M-6-21l5 1M12-18l3 4M21 0l-1 5M11 16l-4 3M-8 20l-4-2M-22 7l3 3"
      stroke="#fff"
      stroke-width="2.4"
      stroke-linecap="round"
    />
  </g>
}

view Bakery() {
  <g transform="translate(650 0)">
    <rect x="150" y="12" width="18" height="30" rx="2" fill="#a5523f"/>
    <rect y="36" width="200" height="150" fill="#f3cf9f"/>
    <rect x="-8" y="28" width="216" height="11" rx="3" fill="#7a4436"/>
    <rect x="22" y="46" width="156" height="30" rx="6" fill="#43313a"/>
    <g class="sign">
      <text class="start" x="90" y="68" text-anchor="end">"DES"</text>
      <text class="missing" x="97" y="68" text-anchor="middle">"S"</text>
      <text class="finish" x="104" y="68">"ERTS"</text>
    </g>
    <rect
      x="14"
      y="108"
      width="112"
      height="60"
      rx="3"
      fill="#fff6dc"
      stroke="#7a4436"
      stroke-width="4"
    />
    <path
      d="M28 166v-15h40v15zM35 151v-13h26v13z"
      fill="#f58fb2"
      stroke="#b8325e"
      stroke-width="1.5"
    />
    <circle cx="48" cy="134" r="3.5" fill="#d12f3f"/>
    for x in [88, 110] {
      <path d="M{x - 8} 154h16l-3 12h-10z" fill="#c98545"/>
      <path d="M{x - 9} 154a9 10 0 0 1 18 0z" fill="#8fd0bd"/>
    }
    <rect x="142" y="108" width="42" height="78" rx="3" fill="#4f9484"/>
    <rect x="150" y="118" width="26" height="28" rx="2" fill="#fff6dc"/>
    <circle cx="176" cy="156" r="2.5" fill="#f6c544"/>
    for stripe in 0..9 {
      <path
        d="M{stripe * 24 - 8} 84h24v16a12 10 0 0 1-24 0z"
        fill={if stripe % 2 == 0 { "#cf4574" } else { "#fffaf2" }}
      />
    }
  </g>
}

view Caravan() {
  for (x, y) in [(340, 127), (412, 127), (484, 125)] key x {
    <g transform="translate({x} {y})">
      <path d="M-17-20l-2 21M-11-20l1 21M7-20l-2 21M12-20l4 21M-21-28q-5 4-4 12" class="legs"/>
      <path
        d="M-22-24q0-9 7-12q5-12 13-7q7 1 10 10q9 4 11-4l1-11q1-5 7-4l8 3q2 4-3 5l-5 1q1 20-13 24q-14 4-31 0q-5-1-5-5z"
        class="camel"
      />
      <path d="M-15-40q9-8 18 0l1 15q-10 3-20 0z" fill="#cf4574"/>
      <rect x="-12" y="-38" width="12" height="14" rx="3" fill="#fffaf2"/>
    </g>
  }
}

// It's made of green icing, and has a cherry on top.
view Cactus() {
  <g transform="translate(600 142)">
    <path
      d="M0 0v-44M0-15q-14 1-14-16M0-22q13 1 13-14"
      fill="none"
      stroke="#6dbba5"
      stroke-width="9"
      stroke-linecap="round"
    />
    <circle cy="-51" r="4" fill="#d12f3f"/>
  </g>
}

const sprinkle_colors: List<Literal> = ["#f58fb2", "#8fd0bd", "#f6c544", "#a9a2ee"]

view Sprinkles() {
  // The multipliers only have to scatter them without an obvious pattern.
  for i in 0..44 {
    <rect
      width="7"
      height="2.6"
      rx="1.3"
      fill={sprinkle_colors[i % 4]}
      transform="translate({290 + i * 137 % 600} {142 + i * i * 7 % 54}) rotate({i * 67})"
    />
  }
}
