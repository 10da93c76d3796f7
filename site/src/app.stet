import ./outline/svg
import ./samples/sample { Tracing }
import ./samples/starters

view Page() {
  <main>
    for i, sample in starters.samples() key i {
      <svg viewBox="0 0 120000 70000" width="620" role="img" aria-label={sample.name}>
        for j, ink in Tracing(sample).inks key j { <path d={svg.path_data(ink.outline)}/> }
      </svg>
    }
  </main>
}
