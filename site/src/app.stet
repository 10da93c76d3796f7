// Broad Nib Stroke Studio: sweeps a nib along a line, and fits a compact outline to the ink.
import widgets/toasts
import widgets/tooltips
import ./header { Header }
import ./keys
import ./panels/nib_panel { NibPanel }
import ./panels/outline_panel { OutlinePanel }
import ./panels/screen_panel { ScreenPanel }
import ./shelf { Shelf }
import ./stage/stage { Stage }
import ./stage/toolbar { Toolbar }

view Page() {
  <div class="studio" on.keydown={keys.press(event)}>
    <Header/>
    <main>
      <Toolbar/>
      <Stage/>
      <Shelf/>
    </main>
    <aside aria-label="Settings">
      <OutlinePanel/>
      <NibPanel/>
      <ScreenPanel/>
    </aside>
    if keys.shows_help { <keys.Help/> }
    <toasts.ToastList/>
    <tooltips.Tooltips/>
  </div>
}
