// The shelf's cards. Their pictures are traced in a worker, so that a long shelf holds nothing up.
import page
import ./background { in_background }
import ./samples/measures { Measured, Measures, Request }
import ./samples/pictures { Picture }
import ./samples/sample { Sample }
import ./studio

// The set keeps measures of its own, since it wants them only while its list is open.
var measures = Measures()

// The places of the samples that have no picture yet. The open one is among them, so that its
// picture is ready when she opens another.
live missing = {
  var places = List<Int>()
  for at, sample in studio.finished_samples {
    if not @measures.has(sample, none) { places.push(at) }
  }

  places
}

task make_pictures {
  loop {
    await until not @missing.is_empty()
    await next_draw()
    middle = place_in_view()
    at = @missing.min_by(place => (place - middle).abs()) else continue
    request = Request(studio.finished_samples[at], none)
    measured = await in_background(() => Measured(request))
    @measures.add(measured)
    @measures.keep_only(studio.finished_samples, none)
  }
}

// The place on the shelf of the card that's in the middle of the view. Cards are all one width.
fn place_in_view() -> Int {
  (some(shelf), some(first), some(end)) =
    (page.rect(".shelf"), page.rect(".card-button"), page.rect(".card-button.new")) else return 0
  count = studio.shelf.samples.size
  share = (shelf.x + shelf.width / 2.0 - first.x) / (end.x - first.x)
  (share * F64(count)).to_int_clamped(0, count)
}

pub view Card(sample: Sample, is_open: Bool, on.open) {
  live picture: Picture? = if is_open {
    Picture(studio.tracing)
  } else {
    @measures.figures_of(sample, none)?.picture
  }

  <button
    class="plain card-button"
    aria-label="Open {sample.shown_name()}"
    aria-current={is_open}
    on.click={on.open()}
  >
    if @picture is some(picture) { <Thumbnail picture={picture}/> }
    <span class="card-title">{sample.shown_name()}</span>
    if @picture is some(picture) {
      <small class="card-count">"{picture.point_count.with_commas()} pts"</small>
    }
  </button>
}

view Thumbnail(picture: Picture) {
  box = picture.box

  <svg viewBox="{box.left} {box.top} {box.width()} {box.height()}" aria-hidden="true">
    for i, path in picture.paths key i { <path class="ink" d={path}/> }
  </svg>
}
