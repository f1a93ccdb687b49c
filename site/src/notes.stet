// An editor's notes on the panel: what a reader would trip over.
import icons { Icon }
import unicode
import ./balloon { Line }
import ./chains { Chain }
import ./editing
import ./lettering { readable_size }
import ./panel { Panel }
import ./reading { Mixup }
import ./studio

pub view Notes() {
  live remarks = remarks_on(studio.panel, studio.chains)

  <div class="notes" role="status">
    for mixup in studio.mixups { <MixupNote mixup={mixup}/> }
    for i, remark in @remarks key i {
      <RemarkNote remark={remark}/>
    }
    if studio.mixups.is_empty() and @remarks.is_empty() and studio.panel.balloons.size >= 2 {
      <p class="note all-clear">
        <Icon name={icons.check}/><span>"No retort is read too soon."</span>
      </p>
    }
  </div>
}

view MixupNote(mixup: Mixup) {
  retort = studio.panel.balloons.get(mixup.retort)?.line else return
  prompt = studio.panel.balloons.get(mixup.prompt)?.line else return
  number = studio.numbers[mixup.retort]

  <div class="note mixup">
    <Icon name={icons.triangle_alert}/>
    <span>
      <b>"The retort would be read first. "</b>
      "{described(retort, number)} comes before {described(prompt, studio.numbers[mixup.prompt])}."
    </span>
    <button
      class="small"
      aria-label="Fix the order of balloon {number}"
      on.click={editing.fix_order(mixup)}
    >
      "Fix it"
    </button>
  </div>
}

fn described(line: Line, number: Int) -> Text {
  owner = line.speaker?.label else "Nobody"
  if line.text.is_blank() { return "{owner}’s balloon {number}" }
  "{owner}’s “{unicode.truncate(unicode.trim(line.text), 22)}” ({number})"
}

view RemarkNote(remark: Remark) {
  number = studio.numbers.get(remark.index) else return

  <p class="note"><Icon name={icons.pencil}/><span>"Balloon {number} {remark.fault.text}"</span></p>
}

pub table Fault | text: Str {
  no_tail       | "has no tail. Flick from it toward a neighbor."
  hemmed_in     | "is hemmed in, so its tail can't go round the others."
  unreadable    | "can't grow any more, so its letters are hard to read."
}

// `index` is the line's place in the script.
pub data Remark { index: Int, fault: Fault }

pub fn remarks_on(panel: Panel, chains: [Chain]) -> List<Remark> {
  var remarks = List<Remark>()
  for index, balloon in panel.balloons {
    if balloon.line.speaker is none { remarks.push(Remark { index, fault: :no_tail }) }
    if chains.any(chain => chain.id == balloon.line.id and chain.tail?.is_hemmed_in == true) {
      remarks.push(Remark { index, fault: :hemmed_in })
    }

    if balloon.lettering.size < readable_size { remarks.push(Remark { index, fault: :unreadable }) }
  }

  remarks
}
