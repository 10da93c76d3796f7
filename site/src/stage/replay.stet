// Writes the sample again, stroke by stroke, to show how the nib makes its thicks and thins.
import ../ink/ink { Ink }
import ../ink/sweep
import ../ink/edges { swept_edges }
import ../studio
import ./layers { closed_path }
import ./paper { InkPath, Inks, from_grid }

// Stations are closer together in turns, so an even rate slows down there as a hand does.
const stations_a_second = 170.0
const lift_time = 150ms

// The stroke that's being written, and how many of its stations have been.
var stroke_at = 0
var written = 1.0

// Any other work on the sample ends it.
pub action play() {
  restart if running

  studio.commit()
  interruptions = studio.interruptions
  for at, count in studio.tracing.inks.map(ink => F64(ink.stations.size)) {
    (@stroke_at, @written) = (at, 1.0)
    await sleep(lift_time)
    var last_frame = await Window.next_frame()
    while @written < count {
      if studio.interruptions != interruptions { return }
      now = await Window.next_frame()
      @written += min(now - last_frame, 100.0) / 1000.0 * stations_a_second
      last_frame = now
    }
  }
}

pub view Replay() {
  <g transform={from_grid}>
    <g class="unwritten"><Inks tracing={studio.tracing}/></g>
    for at, ink in studio.tracing.inks key at {
      if at < @stroke_at { <InkPath ink={ink}/> }
      if at == @stroke_at { <Writing ink={ink}/> }
    }
  </g>
}

view Writing(ink: Frozen<Ink>) {
  live done = ink.stations[..@written.to_int_clamped(1, ink.stations.size)]
  live edges = swept_edges(ink.stroke.nib, @done)

  <path class="ink" d={@edges.map(edge => closed_path(edge)).join("")}/>
  <path class="moving-nib" d={closed_path(sweep.footprint(ink.stroke.nib, @done[@done.size - 1]))}/>
}
