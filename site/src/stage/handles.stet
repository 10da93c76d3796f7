// The selected stroke's spine and knots, and the selected knot's handles.
import ../geometry/vector { Vector }
import ../ink/ink { Ink }
import ../pen/stroke { Knot, Nib, nib_axis }
import ./camera
import ./grip { handle_arm }

pub fn line_through(places: [Vector]) -> Text {
  "M" + places.map(place => "{place.x.to_fixed(2)},{place.y.to_fixed(2)}").join("L")
}

// Things that are drawn under this transform are measured in screen pixels.
fn marker_at(place: Vector) -> Text { "translate({place.x} {place.y}) scale({camera.pixel})" }

pub view Handles(ink: Frozen<Ink>, selected_knot: Size?) {
  live nib = ink.stroke.nib

  <path class="spine" d={line_through(ink.stations.map(station => station.center))}/>
  for i, knot in ink.stroke.knots key i {
    tip = nib_axis(F64(knot.angle)) * (@nib.width_at(F64(knot.pressure)) / 2.0)
    <path class="nib-mark" d={line_through([knot.place() - tip, knot.place() + tip])}/>
  }
  for i, knot in ink.stroke.knots key i {
    <rect
      class="knot"
      class.selected={selected_knot == i}
      transform={marker_at(knot.place())}
      x="-4.5"
      y="-4.5"
      width="9"
      height="9"
      rx={if knot.is_corner { 0 } else { 5 }}
    />
  }
  if selected_knot is some(at) and ink.stroke.knots.get(at) is some(knot) {
    <NibHandles nib={@nib} knot={knot}/>
  }
}

view NibHandles(nib: Nib, knot: Knot) {
  live arm = handle_arm(nib, knot, camera.pixel)

  for side in [-1, 1] {
    // Each arm starts clear of the knot.
    start = knot.place() + @arm.unit() * (6.0 * camera.pixel * F64(side))
    <path class="nib-arm" d={line_through([start, knot.place() + @arm * F64(side)])}/>
  }
  <Handle place={knot.place() + @arm} angle={knot.angle} label="{knot.angle}°">
    <circle class="handle angle" r="8.5"/>
    <path class="handle-sign" d="M3.8,1.2A4,4 0 1 1 3,-2.6M3.6,-5v3h-3"/>
  </Handle>
  <Handle place={knot.place() - @arm} angle={knot.angle + 180} label="{knot.pressure}%">
    <rect class="handle pressure" x="-7.5" y="-7.5" width="15" height="15" rx="3"/>
    <path class="handle-sign" d="M-4.5,0h9M-2,-2.5l-2.5,2.5l2.5,2.5M2,-2.5l2.5,2.5l-2.5,2.5"/>
  </Handle>
}

// The handle turns with the nib, and its label stays upright beyond it.
view Handle(place: Vector, angle: Int, label: Str, children: view()) {
  live outward = nib_axis(F64(angle))

  <g transform={marker_at(place)}>
    <g transform="rotate({-angle})">children()</g>
    <text class="handle-label" x={@outward.x * 30.0} y={@outward.y * 21.0 + 4.0}>{label}</text>
  </g>
}
