// Builds every heap of every show, and checks what the tests only check for a sample. It takes a
// few minutes, so the gate leaves it out. Run it after a change to how heaps are made or scored.
import parallel
import /site/src/acts { Act }
import /site/src/cells { poster_height, poster_width }
import /site/src/light { Light }
import /site/src/puzzle { Puzzle, ShowNumber, last_show }
import /site/src/rail

// The stage keeps its buttons off the poster's frame. The mound's shadow is below the middle.
fn overtops_poster(heap: Puzzle) -> Bool {
  corners = heap.heap.flat_map(piece => Light.at(heap.answer).shadow_of(piece).corners)
  corners.any(at => at.y > poster_height / 2.0 or (at.y > 0.0 and at.x.abs() > poster_width / 2.0))
}

fn fault_in(heap: Puzzle) -> Text? {
  par = heap.par
  nearest_view = heap.act.peephole().nearest(heap.answer.along, heap.answer.height)
  if par.covered * 100 < (par.covered + par.missed) * 85 { return "misses too much of the dancer" }
  if par.spilled * 100 > par.covered * 20 { return "spills too much" }
  if heap.points_from(nearest_view) >= 70 { return "shows the dancer from the nearest view" }
  if heap.points_from(rail.middle) >= 20 { return "shows the dancer from the middle" }
  if overtops_poster(heap) { return "casts a shadow past the top of the poster" }
  none
}

fn faults_in(show: ShowNumber) -> List<Text> {
  Act.all.filter_map(act => "Show {show}'s {act.name} {try fault_in(Puzzle(show, act))}.")
}

fn main() -> u8 {
  shows = List.filled_by(last_show, i => i + 1)
  faults = parallel.map(shows, show => faults_in(show)).flat_map(found => found)
  for fault in faults { Console.print(fault) }
  Console.print("{faults.size} of {shows.size * Act.all.size} heaps have a fault.")
  if faults.is_empty() { 0 } else { 1 }
}
