import ./panel { Refusal }
import ./panels { line_at, panel_of }
import ./shape { largest }

test "the others stand aside for a balloon that needs the whole sky, and the script keeps its order" {
  id = each(2, 4)
  var panel = panel_of([(2000, 1000, :quince), (6000, 2500, :bramble), (9000, 3000, :quince)])
  huge = Line { ..line_at(id, 6000, 2100, :bramble), drawn: largest }
  expect panel.put(huge) fails Refusal.no_room

  roomy = with_room_made_for(huge, panel) else panic("no room was made")
  expect roomy.lines().map(line => line.id) == List.filled_by(max(id, 3), i => i + 1)
  expect roomy.get(id)?.line == huge and roomy.lines().all(line => line.text == "Hello")
}

test "no balloon is dropped to make room" {
  var panel = Panel()
  huge = Line { ..line_at(1, 6000, 2100, :bramble), drawn: largest }
  panel.put(huge)
  expect with_room_made_for(Line { ..huge, id: 2 }, panel) is none
}
