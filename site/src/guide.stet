// Shows how to draw each temper, and how the pen is being read.
import ./editing
import ./inking { path_round }
import ./outline { outline_of }
import ./pen
import ./shape { Radii, Shape }
import ./studio
import ./temper { Temper, brisk_speed, rough_jaggedness }

table manner_of(temper: Temper) -> Str {
  :whisper => "Slow, smooth"
  :speech  => "Quick, smooth"
  :thought => "Slow, bumpy"
  :shout   => "Quick, jagged"
}

pub view Guide() {
  live reading = pen.handling.map(handling => handling.temper())

  <section class="guide" aria-label="How to draw">
    <p>
      <b>"Loop a balloon"</b>
      " on the panel, and "
      <b>"flick a tail"</b>
      " from its edge. How you draw it is how it's said."
    </p>
    <div class="tempers">
      for temper in Temper.all {
        <TemperCard temper={temper} is_lit={@reading == temper}/>
      }
    </div>
    <div class="gauges" data-temper={@reading?.name}>
      <Gauge
        label="Speed"
        low="slow"
        high="quick"
        level={pen.handling.map(it => it.speed / brisk_speed)}
      />
      <Gauge
        label="Jaggedness"
        low="smooth"
        high="rough"
        level={pen.handling.map(it => it.jaggedness / rough_jaggedness)}
      />
    </div>
  </section>
}

// Its picture draws itself at the pace that it describes. Pressing it is the way to add a balloon
// without a pointer.
view TemperCard(temper: Temper, is_lit: Bool) {
  live picture = path_round(outline_of(Shape {}, Radii { across: 900, down: 600 }, temper))

  <button
    class="plain temper-card"
    class.lit={is_lit}
    data-temper={temper.name}
    aria-label="Add a ready-made {temper.name} balloon"
    data-tip="Add one without drawing"
    on.click={editing.add_ready_made(temper)}
  >
    <svg viewBox="-1400 -1100 2800 2200" aria-hidden="true">
      <path class="track" d={@picture}/>
      <path class="nib" d={@picture} pathLength="1"/>
    </svg>
    <span><b>{temper.label}</b><small>{manner_of(temper)}</small></span>
  </button>
}

// `level` is 1 at the notch in the middle, where the reading tips from `low` to `high`.
view Gauge(label: Str, low: Str, high: Str, level: F64?) {
  live percent = if level is some(amount) { 100.0 * amount / (amount + 1.0) } else { 0.0 }

  <div class="gauge">
    <span>
      "{label} "
      if level is some(amount) {
        <b>
          if amount < 1.0 { {low} } else { {high} }
        </b>
      }
    </span>
    <div class="groove"><div class="level" style.width="{@percent.round()}%"></div></div>
  </div>
}
