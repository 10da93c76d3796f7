// The row of samples under the sheet.
import icons { Icon }
import ./cards { Card }
import ./samples/sample { Sample }
import ./stage/pointer
import ./studio

fn add_blank() {
  like = studio.open_sample
  studio.add_sample(Sample {
    name: "sample",
    label: "",
    fit: like.fit,
    letter_size: like.letter_size,
  })

  pointer.choose_tool(:draw)
}

pub view Shelf() {
  <nav class="shelf" aria-label="Samples">
    for i, sample in studio.shelf.samples key i {
      <Card sample={sample} is_open={i == studio.shelf.open} on.open={studio.open(i)}/>
    }
    <button class="plain card-button new" on.click={add_blank()}>
      <Icon name={icons.plus}/>"New sample"
    </button>
  </nav>
}
