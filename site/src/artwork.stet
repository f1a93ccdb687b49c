// The finished panel, with none of the editor's marks on it.
import ./cast { Speaker, panel_height, panel_width }
import ./chains { Chain }
import ./colors { ink }
import ./copies { ArtworkCopy }
import ./geometry { dots_per_pixel }
import ./inking { ChainShape, Words }
import ./neighbors { Neighbor }
import ./panel { Panel }
import ./scenery { Cottage, Lane, Sky }
import ./temper { Temper }

// A neighbor acts out the `featured` line if it's theirs, and otherwise their last.
pub view Artwork(which: ArtworkCopy, panel: Panel, chains: [Chain], featured: Int?) {
  <g id={which.id()} fill="none" stroke-linecap="round" stroke-linejoin="round">
    <g transform="scale({dots_per_pixel})" stroke={ink} stroke-width="3">
      <Sky which={which}/>
      <Lane/>
      for speaker in Speaker.all {
        <Cottage owner={speaker}>
          <Neighbor speaker={speaker} temper={mood_of(speaker, panel, featured)}/>
        </Cottage>
      }
    </g>
    for chain in chains {
      <ChainShape which={which} chain={chain} balloons={panel.balloons}/>
    }

    // The words go on last, so that nothing can cover them.
    for balloon in panel.balloons key balloon.line.id { <Words balloon={balloon}/> }
    <rect width={panel_width} height={panel_height} stroke={ink} stroke-width="100"/>
  </g>
}

fn mood_of(speaker: Speaker, panel: Panel, featured: Int?) -> Temper? {
  lines = panel.lines().filter(line => line.speaker == speaker)
  (lines.first_where(line => line.id == featured) else try lines.last()).temper
}
