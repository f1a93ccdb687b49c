// The finished panel, with none of the editor's marks on it.
import ./cast { Speaker, panel_height, panel_width }
import ./chains { chains_of }
import ./colors { ink }
import ./geometry { dots_per_pixel }
import ./inking { ChainShape, Words }
import ./neighbors { Neighbor }
import ./panel { Panel }
import ./scenery { Cottage, Lane, Sky }
import ./temper { Temper }

pub view Artwork(panel: Panel) {
  live chains = chains_of(panel.balloons)

  <g id="artwork" fill="none" stroke-linecap="round" stroke-linejoin="round">
    <g transform="scale({dots_per_pixel})" stroke={ink} stroke-width="3">
      <Sky/>
      <Lane/>
      for speaker in Speaker.all {
        <Cottage owner={speaker}>
          <Neighbor speaker={speaker} temper={last_temper(panel, speaker)}/>
        </Cottage>
      }
    </g>
    for chain in @chains { <ChainShape chain={chain}/> }

    // The words go on last, so that nothing can cover them.
    for balloon in panel.balloons key balloon.line.id { <Words balloon={balloon}/> }
    <rect width={panel_width} height={panel_height} stroke={ink} stroke-width="100"/>
  </g>
}

fn last_temper(panel: Panel, speaker: Speaker) -> Temper? {
  panel.balloons.last_where(balloon => balloon.line.speaker == speaker)?.line.temper
}
