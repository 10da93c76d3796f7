// What the panels and the keyboard do to whatever is selected.
import ./geometry/vector { Vector }
import ./pen/editing { knot_at, moved, shifted }
import ./pen/stroke { Knot, Nib, Shape, Stroke }
import ./samples/selection { Selection }
import ./studio

pub live selected_stroke: Stroke? = studio.selected_ink?.stroke
pub live selected_knot: Knot? = @selected_stroke?.knots.get(studio.selection?.knot else -1)

// These three leave the change open, so that a slider can go on with it.
fn preview_stroke(change: fn(edit Stroke)) {
  chosen = studio.selection else return
  studio.preview(sample => change(edit sample.strokes[chosen.stroke]))
}

pub fn preview_nib(change: fn(edit Nib)) { preview_stroke(stroke => change(edit stroke.nib)) }

pub fn preview_knot(change: fn(edit Knot)) {
  at = studio.selection?.knot else return
  preview_stroke(stroke => change(edit stroke.knots[at]))
}

pub fn choose_shape(shape: Shape) {
  preview_nib(nib => nib.shape = shape)
  studio.commit()
}

pub fn toggle_corner() {
  at = studio.selection?.knot else return
  studio.apply_to_stroke(stroke => stroke.knots[at].is_corner = not stroke.knots[at].is_corner)
}

pub fn spread_angle() {
  angle = @selected_knot?.angle else return
  studio.apply_to_stroke(stroke => for edit knot in stroke.knots { knot.angle = angle })
}

pub fn nudge(by: Vector, is_repeat: Bool) {
  chosen = studio.selection else return
  studio.apply_by_key(is_repeat, sample => {
    edit stroke = sample.strokes[chosen.stroke]
    if chosen.knot is some(at) {
      stroke.knots[at] = moved(stroke.knots[at], by)
    } else {
      stroke = shifted(stroke, by)
    }
  })
}

// The new knot goes halfway to the next one, or halfway back if this is the last.
pub fn add_knot() {
  (some(chosen), some(ink)) = (studio.selection, studio.selected_ink) else return
  span = min(chosen.knot else 0, ink.stroke.knots.size - 2)
  between = ink.stations.filter(station => station.span == span)
  knot = knot_at(between.get(between.size / 2) else return)
  studio.apply_to_stroke(stroke => stroke.knots.insert(span + 1, knot))
  studio.select(Selection { ..chosen, knot: span + 1 })
}

// A stroke goes with its last knot.
pub fn delete_selected() {
  (some(chosen), some(held)) = (studio.selection, @selected_stroke) else return
  at = chosen.knot else return delete_stroke()
  if held.knots.size == 1 { return delete_stroke() }
  studio.apply_to_stroke(stroke => _ = stroke.knots.remove(at))
  studio.select(Selection { ..chosen, knot: max(at - 1, 0) })
}

pub fn delete_stroke() {
  chosen = studio.selection else return
  studio.apply(sample => _ = sample.strokes.remove(chosen.stroke))
  studio.select(none)
}

pub fn select_whole_stroke() {
  chosen = studio.selection else return
  studio.select(Selection { stroke: chosen.stroke })
}

// Steps through all of the sample's knots, from one stroke on to the next.
pub fn select_neighbor(step: Int) {
  var all = List<Selection>()
  for stroke, it in studio.open_sample.strokes {
    for knot in 0..it.knots.size { all.push(Selection { stroke, knot }) }
  }

  if all.is_empty() { return }
  chosen = studio.selection else return studio.select(all[0])
  at = all.find(chosen) else return studio.select(Selection { ..chosen, knot: 0 })
  studio.select(all[(at + step).floor_mod(all.size)])
}
