// The two neighbors, who act out a temper. Each is drawn about the middle of the head, facing
// right.
import ./cast { Speaker }
import ./colors { ink, paper, trim }
import ./temper { Temper }

// `hand` and `gaze` are positions, and `tilt` is the head's, in degrees.
table Pose   | arm: Str                | hand: Str | gaze: Str | tilt: Int {
  listening  | "M48 84 Q78 124 18 116" | "10 114"  | "3 0"     | -3
  whispering | "M48 86 Q86 112 70 52"  | "68 42"   | "-3 1"    | 8
  speaking   | "M48 84 Q96 116 110 62" | "113 50"  | "3 0"     | -6
  thinking   | "M48 86 Q74 128 36 72"  | "30 62"   | "1 -4"    | -11
  shouting   | "M48 80 Q112 70 106 2"  | "105 -12" | "2 0"     | 5
}

table pose_for(temper: Temper?) -> Pose {
  none           => :listening
  some(:whisper) => :whispering
  some(:speech)  => :speaking
  some(:thought) => :thinking
  some(:shout)   => :shouting
}

table brows(pose: Pose) -> Str {
  :listening  => "M-12 -28 L10 -23 M26 -23 L44 -27"
  :whispering => "M-12 -24 L10 -24 M26 -28 Q36 -35 45 -27"
  :speaking   => "M-12 -27 Q0 -34 10 -27 M26 -27 Q36 -33 44 -26"
  :thinking   => "M-12 -28 Q0 -35 10 -29 M26 -23 L44 -25"
  :shouting   => "M-13 -31 L12 -17 M25 -17 L45 -31"
}

table mouth(pose: Pose) -> Str {
  :listening  => "M4 43 Q18 36 32 42 Q18 37 4 43"
  :whispering => "M20 40 a5 4 0 1 0 10 0 a5 4 0 1 0 -10 0"
  :speaking   => "M2 32 Q18 36 36 30 Q30 52 16 50 Q6 48 2 32"
  :thinking   => "M6 40 Q22 45 33 36 Q22 44 6 40"
  :shouting   => "M-2 27 Q18 20 40 25 Q40 58 18 58 Q0 56 -2 27"
}

table Outfit | coat: Literal | skin: Literal | flushed: Literal {
  cardigan   | "#a05c9b"     | "#f7d2b4"     | "#f4a08b"
  jersey     | "#5f9468"     | "#d9a276"     | "#dd7a5c"
}

pub view Neighbor(speaker: Speaker, temper: Temper?) {
  live pose = pose_for(temper)
  live outfit = if speaker == :quince { Outfit.cardigan } else { Outfit.jersey }
  live skin = if temper == :shout { @outfit.flushed } else { @outfit.skin }

  <g class="neighbor" role="img" aria-label="{speaker.label}, {@pose.name}">
    <path d="M-68 122 Q-70 52 -6 46 Q62 48 66 122 Z" fill={@outfit.coat}/>
    <path d="M-24 52 L0 82 L26 52 Z" fill={paper}/>
    <rect x="-106" y="118" width="212" height="14" rx="3" fill={trim}/>
    <Arm path="M-50 84 Q-76 126 -22 116" hand="-14 115" outfit={@outfit}/>
    <g transform="rotate({@pose.tilt} 0 40)">
      <path d="M-44 -8 Q-44 -54 4 -54 Q50 -54 50 -4 Q54 60 10 62 Q-42 58 -44 -8 Z" fill={@skin}/>
      <circle cx="-14" cy="18" r="10" fill="#e5604d" stroke="none" opacity="0.3"/>
      <path d={mouth(@pose)} fill="#7d2636"/>
      for x in [0, 34] {
        <ellipse cx={x} cy="-8" rx="8" ry="9" fill={paper} stroke-width="2"/>
        <circle cx={x} cy="-8" r="2" fill={ink} transform="translate({@pose.gaze})"/>
      }
      if speaker == :quince {
        <BunAndGlasses skin={@skin}/>
      } else {
        <CapAndMustache skin={@skin}/>
      }
      <path d={brows(@pose)} stroke-width="4.5"/>
    </g>
    <Arm path={@pose.arm} hand={@pose.hand} outfit={@outfit}/>
  </g>
}

view Arm(path: Str, hand: Str, outfit: Outfit) {
  <path d={path} stroke-width="27"/>
  <path d={path} stroke={outfit.coat} stroke-width="21"/>
  <g transform="translate({hand})">
    <path d="M-13 4 Q-16 -13 -3 -14 Q14 -16 14 -1 Q14 14 0 14 Q-10 14 -13 4 Z" fill={outfit.skin}/>
    <path d="M-3 -13 v8 M5 -13 v8" stroke-width="2"/>
  </g>
}

view BunAndGlasses(skin: Literal) {
  <path d="M-62 -74 L0 -62" stroke-width="4"/>
  <circle cx="-28" cy="-60" r="21" fill="#e4e1ea"/>
  <path d="M-44 14 Q-62 -50 -6 -60 Q44 -66 51 -26 Q30 -46 8 -42 Q-22 -40 -30 -2 Z" fill="#e4e1ea"/>
  <circle cx="-38" cy="8" r="9" fill={skin}/>
  <circle cx="-38" cy="23" r="4.5" fill={paper} stroke-width="2"/>
  <g stroke-width="2.5">
    <circle cy="-8" r="14"/>
    <circle cx="34" cy="-8" r="14"/>
    <path d="M-14 -8 L-32 -3 M14 -8 h6"/>
  </g>
  <path d="M19 -2 Q44 8 62 19 Q36 25 17 19" fill={skin}/>
}

view CapAndMustache(skin: Literal) {
  <path d="M-45 -30 L-26 -30 L-28 12 L-42 14 Z" fill="#cfc9c4"/>
  <circle cx="-41" cy="5" r="10" fill={skin}/>
  <path
    d="M-50 -26 Q-60 -72 -4 -72 Q40 -72 54 -48 Q74 -42 72 -34 Q20 -44 -50 -26 Z"
    fill="#8a6f55"
  />
  <path d="M-6 -42 Q24 -54 54 -48 M-30 -58 l8 10 M-10 -64 l8 10 M12 -64 l6 8" stroke-width="2"/>
  <path d="M22 14 Q-4 8 -16 34 Q8 36 22 25 Q38 36 60 30 Q48 8 22 14 Z" fill="#cfc9c4"/>
  <ellipse cx="25" cy="8" rx="15" ry="12" fill="#d98468"/>
}
