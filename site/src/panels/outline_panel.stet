// The outline's figures, and the settings that it's fitted by.
import ../fit/search { Style }
import ../studio
import ./controls { Choice }
import ./sample_slider { SampleSlider }
import ./setting { pixels_to_two_places }

pub view OutlinePanel() {
  live fit = studio.open_sample.fit
  live is_blank = studio.open_sample.strokes.is_empty()

  <section aria-label="Outline">
    <p class="tally">
      <strong id="point-count">{studio.export.point_count.with_commas()}</strong>
      if @is_blank {
        "points so far"
      } else {
        "points, down from {studio.export.edge_point_count.with_commas()}"
      }
    </p>
    <dl class="figures">
      <div>
        <dt>"Measured deviation"</dt>
        <dd id="deviation">{pixels_to_two_places(studio.export.deviation)}</dd>
      </div>
      <div>
        <dt>"File size"</dt>
        <dd id="file-size">
          if @is_blank { "No file yet" } else { "{studio.export.file.size.with_commas()} bytes" }
        </dd>
      </div>
    </dl>
    <SampleSlider setting={:tolerance} at={@fit.tolerance}/>
    <div class="segmented" role="group" aria-label="Kind of outline">
      for style in Style.all {
        <Choice
          label={style.label}
          is_chosen={style == @fit.style}
          on.click={studio.apply(sample => sample.fit.style = style)}
        />
      }
    </div>
    <small>{@fit.style.hint}</small>
  </section>
}
