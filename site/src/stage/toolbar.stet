// The row of choices above the sheet.
import ../panels/controls { Choice }
import ./layers { Layer }

pub var layer = Layer.ink

pub view Toolbar() {
  <div class="toolbar">
    <div class="segmented" role="group" aria-label="View">
      for choice in Layer.all {
        <Choice
          label={choice.label}
          is_chosen={choice == @layer}
          data-tip={choice.tip}
          on.click={@layer = choice}
        />
      }
    </div>
  </div>
}
