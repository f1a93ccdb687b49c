// The lane and its two cottages, drawn in pixels on a panel of 1200 by 800.
import ./cast { Speaker }
import ./colors { dark_leaf, ink, leaf, trim }
import ./copies { ArtworkCopy }

pub view Sky(which: ArtworkCopy) {
  <defs>
    <linearGradient id="sky-{which.number()}" x1="0" y1="0" x2="0" y2="1">
      <stop offset="0" stop-color="#8cc5cf"/>
      <stop offset="0.55" stop-color="#c4e0d6"/>
      <stop offset="0.78" stop-color="#fbe3b4"/>
    </linearGradient>
    <pattern
      id="halftone-{which.number()}"
      width="9"
      height="9"
      patternUnits="userSpaceOnUse"
      patternTransform="rotate(45)"
    >
      <circle cx="4.5" cy="4.5" r="1.5" fill="#fff" stroke="none" opacity="0.3"/>
    </pattern>
  </defs>
  <g stroke="none">
    <rect width="1200" height="800" fill="url(#sky-{which.number()})"/>
    <rect width="1200" height="800" fill="url(#halftone-{which.number()})"/>
    <circle cx="520" cy="585" r="62" fill="#fff3cf"/>
  </g>
}

pub view Lane() {
  <g stroke-width="2">
    <path d="M690 590 V548 L701 512 L712 548 V566 H738 L746 590 Z" fill="#c9c2cf" stroke="#8f8aa0"/>
    <path
      d="M340 610 Q470 560 600 606 Q730 548 860 590 V700 H340 Z"
      fill="#a9c79a"
      stroke="#7fa583"
    />
    <path d="M340 650 Q520 604 660 626 T860 622 V800 H340 Z" fill="#8fb878" stroke={dark_leaf}/>
  </g>
  <path d="M612 622 C560 660 480 700 380 800 H820 C740 720 630 670 634 623 Z" fill="#ead3a6"/>
  <g stroke="#b59a6b" stroke-width="2.5">
    <path d="M480 770 q14 -10 30 0 M700 776 q16 -10 32 0 M590 784 q14 -9 30 0 M660 742 q11 -8 24 0"/>
    <path d="M540 735 q10 -7 22 0 M560 700 q8 -6 17 0 M596 668 q6 -4 12 0"/>
  </g>
  <path
    d="M360 800 V670 q22 -34 52 -8 q36 -10 38 26 q30 14 8 44 q2 34 -36 34 q-14 34 -62 34 Z"
    fill={leaf}
  />
  <path
    d="M840 800 V660 q-26 -28 -52 0 q-38 -4 -34 34 q-26 22 2 44 q0 36 36 32 q12 30 48 30 Z"
    fill={dark_leaf}
  />
  <Cat/>
}

// The only neutral party.
view Cat() {
  <g transform="translate(606 762)" fill={ink}>
    <path d="M14 -2 q30 2 24 -24 q-3 -10 5 -13" fill="none" stroke-width="6"/>
    <path d="M-17 0 q-5 -28 8 -40 q-9 -8 -6 -18 l-1 -13 l11 7 h10 l11 -7 l-1 13 q3 10 -6 18 q13 12 8 40 Z"/>
    <path d="M-9 -54 h5 M4 -54 h5" stroke="#f6d667"/>
  </g>
}

// Each cottage is drawn about its owner's head, with the lane to the right.
fn facing_the_lane(speaker: Speaker) -> Text {
  head = speaker.head().vector() / 10.0
  "translate({head.x} {head.y}) scale({if speaker == :quince { 1 } else { -1 }} 1)"
}

table Paint | wall: Literal | roof: Literal | shutters: Literal | flowers: Literal {
  rose      | "#e9a598"     | "#7b6a8d"     | "#4f8f92"         | "#fff3cf"
  ochre     | "#ecc16f"     | "#b35a45"     | "#5d74a6"         | "#d9482f"
}

// `children` are whoever is at the window.
pub view Cottage(owner: Speaker, children: view()) {
  live paint = if owner == :quince { Paint.rose } else { Paint.ochre }

  <g transform={facing_the_lane(owner)}>
    <Building paint={@paint}/>
    <OpenWindow paint={@paint}/>
    children()
    <WindowBox paint={@paint}/>
  </g>
}

view Building(paint: Paint) {
  <path d="M-140 -215 v-56 h40 v56 M-146 -271 h52 v-12 h-52 Z" fill="#c98468"/>
  <path d="M-200 -150 H172 L176 220 H-200 Z" fill={paint.wall}/>
  <path d="M-200 -148 H172 V-124 H-200 Z" fill={ink} stroke="none" opacity="0.13"/>
  <path d="M-200 -232 Q-30 -224 128 -234 L200 -142 Q0 -136 -200 -142 Z" fill={paint.roof}/>
  <g stroke-width="2" opacity="0.4">
    for (x, y) in [(-200, -206), (-40, -206), (-130, -174), (50, -174)] key x {
      <path d="M{x} {y} q17 16 35 0 q17 16 35 0 q17 16 35 0"/>
    }
    <path d="M-180 150 h34 m-20 14 h36 M120 168 h36 m-22 14 h30 M-186 -60 h28"/>
  </g>
}

view OpenWindow(paint: Paint) {
  <rect x="-96" y="-100" width="192" height="226" rx="4" fill={trim}/>
  <rect x="-85" y="-89" width="170" height="210" fill="#54465e"/>
  for side in [-1, 1] {
    <g transform="scale({side} 1)">
      <path d="M85 -89 H40 Q52 -20 85 14 Z" fill="#8d7a99" stroke-width="2"/>
      <path d="M96 -96 L140 -106 V132 L96 122 Z" fill={paint.shutters}/>
      for y in [-70, -44, -18, 46, 72, 98] {
        <path d="M106 {y} l24 {y / 25}" stroke-width="2" opacity="0.5"/>
      }
    </g>
  }
}

view WindowBox(paint: Paint) {
  <path
    d="M-104 158 q6 -26 30 -16 q16 -20 36 -4 q20 -16 38 0 q22 -16 38 2 q24 -12 36 4 q24 -8 30 14 Z"
    fill={leaf}
  />
  for x in [-76, -38, 2, 40, 78] {
    <circle cx={x} cy={148 - x.abs() % 7} r="7" fill={paint.flowers} stroke-width="2"/>
  }
  <path d="M-110 156 H110 L102 194 H-102 Z" fill="#a9714b"/>
}
