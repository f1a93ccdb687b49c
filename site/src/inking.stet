// Draws balloons, their tails and their words, in dots.
import unicode
import ./balloon { Balloon }
import ./chains { Chain }
import ./colors { ink, paper }
import ./copies { ArtworkCopy }
import ./direction { is_leftward }
import ./geometry { Point }
import ./outline { unevenness }
import ./temper { Temper }
import ./words { Word, hand_lettered, headroom, row_height, words_in }

// `outline` is that ink's weight in dots. `letters` is in tenths of a capital, and `slant` in
// degrees.
data Nib { outline: Int, letters: F64, slant: Int, color: Literal }

table nib_for(temper: Temper) -> Nib {
  :whisper => Nib { outline: 26, letters: 1.2, slant: 0, color: "#544a60" }
  :speech  => Nib { outline: 32, letters: 1.45, slant: 0, color: ink }
  :thought => Nib { outline: 28, letters: 1.25, slant: 9, color: "#34407a" }
  :shout   => Nib { outline: 46, letters: 2.15, slant: 6, color: "#b8231f" }
}

pub fn path_round(polygon: [Point]) -> Text {
  "M" + polygon.map(point => "{point.x} {point.y}").join(" ") + "Z"
}

pub fn translation(to: Point) -> Text { "translate({to.x} {to.y})" }

// A closed shape of a chain, and where its origin is in the panel.
data Cutout {
  kind: Literal,
  path: Text,
  at: Point = Point { x: 0, y: 0 },
  temper: Temper,
  is_masked: Bool = false,
}

fn Cutout.join(self) -> Literal {
  if @temper == :shout and @kind == "body" { "miter" } else { "round" }
}

// The width of the band of paper that a whisper's dashes lie on.
const halo = 110

fn body_of(balloon: Balloon) -> Cutout {
  path = path_round(balloon.lettering.outline)
  Cutout { kind: "body", path, at: balloon.center, temper: balloon.line.temper }
}

fn cutouts_of(chain: Chain) -> List<Cutout> {
  var cutouts = List<Cutout>()
  for balloon in chain.balloons {
    cutouts.push(body_of(balloon))
    if balloon.line.id == chain.id and chain.tail is some(tail) {
      path = tail.ink.polygons().map(polygon => path_round(polygon)).join("")
      cutouts.push(Cutout {
        kind: "tail",
        path,
        temper: balloon.line.temper,
        is_masked: tail.is_hemmed_in,
      })
    }
  }

  cutouts
}

// Every outline is inked at twice its weight before any is filled. The fills then wipe out the
// inner halves, and all the ink where shapes overlap, which leaves one outline round the whole
// chain.
pub view ChainShape(which: ArtworkCopy, chain: Chain, balloons: [Balloon]) {
  live cutouts = cutouts_of(chain)

  <g class="chain" data-line={chain.id}>
    if @cutouts.any(cutout => cutout.is_masked) {
      <Behind which={which} chain={chain} balloons={balloons}/>
    }
    for i, cutout in @cutouts key i {
      <g
        transform={translation(cutout.at)}
        mask={if cutout.is_masked { "url(#behind-{which.number()}-{chain.id})" } else { none }}
      >
        if cutout.temper == :whisper {
          <path d={cutout.path} stroke={paper} stroke-width={halo}/>
        }
        <path
          d={cutout.path}
          stroke={ink}
          stroke-width={nib_for(cutout.temper).outline * 2}
          stroke-linecap="butt"
          stroke-linejoin={cutout.join()}
          stroke-dasharray={if cutout.temper == :whisper { "130 95" } else { "none" }}
        />
      </g>
    }
    for i, cutout in @cutouts key i {
      <path
        class={cutout.kind}
        d={cutout.path}
        transform={translation(cutout.at)}
        fill={paper}
        mask={if cutout.is_masked { "url(#behind-{which.number()}-{chain.id})" } else { none }}
      />
    }
  </g>
}

// A mask with a hole for each balloon outside the chain. Two tails may each cross the other's
// balloon, so no order of painting would put both behind.
view Behind(which: ArtworkCopy, chain: Chain, balloons: [Balloon]) {
  live holes = balloons.filter(balloon => not chain.balloons.has(balloon)).map(body_of)

  <mask id="behind-{which.number()}-{chain.id}" maskUnits="userSpaceOnUse">
    <rect width="100%" height="100%" fill="white"/>
    for i, hole in @holes key i {
      <path
        d={hole.path}
        transform={translation(hole.at)}
        fill="black"
        stroke="black"
        stroke-width={if hole.temper == :whisper { halo } else { nib_for(hole.temper).outline * 2 }}
        stroke-linejoin={hole.join()}
      />
    }
  </mask>
}

pub view Words(balloon: Balloon) {
  live lettering = balloon.lettering
  live nib = nib_for(balloon.line.temper)

  <g
    class="words"
    data-line={balloon.line.id}
    transform={translation(balloon.center)}
    stroke={@nib.color}
    stroke-width={@nib.letters}
  >
    for i, box in @lettering.boxes key i {
      <g
        class="word"
        role="img"
        aria-label={@lettering.words[i].text}
        transform="translate({box.left} {box.top}) scale({@lettering.size})"
      >
        <Letters word={@lettering.words[i]} nib={@nib}/>
      </g>
    }
  </g>
}

// The usual fonts' capitals are over two thirds of their size, and the page's own are 10 tall.
const type_size = 15

// It's level with the foot of the page's own ink.
const type_baseline = F64(headroom) + 10.5

// The device's accents and descenders may reach this far out of a box, into the air round a row.
const type_overhang = 1.8

view Letters(word: Word, nib: Nib) {
  if hand_lettered(word.text) is some((letters, _)) {
    // The slant is about the capitals' waist, so that it takes as little room as it can.
    <g transform="translate(0 {headroom + 5}) skewX({-nib.slant}) translate(0 -5)">
      for i, letter in letters key i {
        bounce = unevenness(i + word.width) * 0.6 - 0.3
        <path d={letter.strokes} transform="translate({letter.x} {bounce.to_fixed(2)})"/>
      }
    </g>
  } else {
    // The device's type is stretched to the width that was allowed for it, and clipped near its
    // box.
    <svg y={-type_overhang} width={word.width} height={F64(row_height) + 2.0 * type_overhang}>
      <text
        x={F64(word.width) / 2.0}
        text-anchor="middle"
        direction={if is_leftward(word.text) == true { "rtl" } else { "ltr" }}
        y={type_overhang + type_baseline}
        textLength={max(word.width - 2, 1)}
        lengthAdjust="spacingAndGlyphs"
        font-family="'Comic Sans MS', 'Chalkboard SE', sans-serif"
        font-size={type_size}
        font-weight="bold"
        fill={nib.color}
        stroke="none"
      >
        {unicode.upper(word.text)}
      </text>
    </svg>
  }
}

// The page's name, in its own lettering. The last word loses its temper.
pub view Title(text: Str) {
  live words = words_in(text)

  for i, word in @words key i {
    nib = nib_for(if i == @words.size - 1 { :shout } else { :speech })
    <svg viewBox="0 2 {word.width} 14" aria-hidden="true" stroke={nib.color}>
      <Letters word={word} nib={nib}/>
    </svg>
  }
  <span class="sr-only">{text}</span>
}
