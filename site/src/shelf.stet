// The row of samples under the sheet.
import icons { Icon }
import widgets/toasts
import ./outline/outline { bounds }
import ./panels/controls { IconButton }
import ./samples/sample { Sample, Tracing }
import ./stage/paper { Inks }
import ./stage/pointer
import ./studio

fn add_blank() {
  like = studio.open_sample
  studio.add_sample(Sample { name: "sample", fit: like.fit, letter_size: like.letter_size })
  pointer.choose_tool(true)
}

fn delete() {
  toasts.show("Deleted “{studio.open_sample.title()}”. Undo brings it back.")
  studio.remove_sample()
}

pub view Shelf() {
  <nav class="shelf" aria-label="Samples">
    for i, sample in studio.shelf.samples key i {
      <button
        class="plain card-button"
        aria-label="Open {sample.title()}"
        aria-current={i == studio.shelf.open}
        on.click={studio.open(i)}
      >
        if i == studio.shelf.open {
          <Card title={sample.title()} tracing={studio.tracing}/>
        } else {
          <ClosedCard sample={sample}/>
        }
      </button>
    }
    <button class="plain card-button new" on.click={add_blank()}>
      <Icon name={icons.plus}/>"New sample"
    </button>
  </nav>
}

view ClosedCard(sample: Sample) {
  live tracing = Tracing(sample)

  <Card title={sample.title()} tracing={@tracing}/>
}

view Card(title: Str, tracing: Tracing) {
  live box = bounds(tracing.outlines())
  live count = tracing.inks.sum(ink => ink.outline.point_count())

  <svg viewBox="{@box.left} {@box.top} {@box.width()} {@box.height()}" aria-hidden="true">
    <Inks tracing={tracing}/>
  </svg>
  <span class="card-title">{title}</span>
  <small class="card-count">"{@count.with_commas()} pts"</small>
}

pub view SampleControls() {
  <div class="sample-controls">
    <input
      aria-label="Sample name"
      placeholder="untitled"
      maxlength="60"
      value={studio.open_sample.name}
      on.input={studio.preview_name(value)}
      on.change={studio.commit()}
    />
    <IconButton label="Duplicate sample" on.click={studio.add_sample(studio.open_sample)}>
      <Icon name={icons.copy_plus}/>
    </IconButton>
    <IconButton label="Delete sample" on.click={delete()}><Icon name={icons.trash_2}/></IconButton>
  </div>
}
