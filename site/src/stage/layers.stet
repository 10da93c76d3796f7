// The three ways to look at the ink: as it is, how it was swept, and the points that store it.
import ../geometry/grid { Point }
import ../ink/ink { Ink }
import ../ink/sweep
import ../outline/outline { Outline }
import ../outline/segment { Segment }
import ../samples/tracing { Tracing }
import ./paper { Inks, from_grid }

pub table Layer | label: Str | tip: Str {
  ink           | "Ink"      | "The outline, as it’s exported"
  sweep         | "Sweep"    | "The nib’s footprints, and its folds before they’re resolved"
  points        | "Points"   | "Every point that the file stores"
}

// The sweep shows the nib at every this many stations.
const footprint_gap = 5

pub view Layers(tracing: Tracing, layer: Layer) {
  <g class="layer-{layer.name}" transform={from_grid}>
    <Inks tracing={tracing}/>
    for i, ink in tracing.inks key i {
      if layer == :sweep { <Sweep ink={ink}/> }
      if layer == :points { <Points outline={ink.outline}/> }
    }
  </g>
}

view Sweep(ink: Frozen<Ink>) {
  live nib = ink.stroke.nib
  live footprints = ink.stations.chunks(footprint_gap).map(run => sweep.footprint(@nib, run[0]))

  <path class="footprints" d={@footprints.map(ring => closed_path(ring)).join("")}/>
  <path
    class="track"
    d={sweep.track(@nib, ink.stations).map(it => line(it.start, it.end)).join("")}
  />
}

view Points(outline: Outline) {
  live segments = outline.segments()

  <path class="levers" d={@segments.map(levers).join("")}/>
  <path class="control-points" d={dots(@segments.flat_map(segment => segment.bend.controls()))}/>
  <path class="end-points" d={dots(@segments.map(segment => segment.end))}/>
}

// The lines that join a curve's control points to its ends.
fn levers(segment: Segment) -> Text {
  controls = segment.bend.controls()
  (some(first), some(last)) = (controls.first(), controls.last()) else return ""
  line(segment.start, first) + line(last, segment.end)
}

// A line of no length is drawn as its round cap, so one path can hold any number of dots.
fn dots(points: [Point]) -> Text { points.map(point => "M{pair(point)}h0").join("") }

pub fn closed_path(points: [Point]) -> Text { "M{points.map(pair).join("L")}Z" }

fn line(start: Point, end: Point) -> Text { "M{pair(start)}L{pair(end)}" }
fn pair(point: Point) -> Text { "{point.x},{point.y}" }
