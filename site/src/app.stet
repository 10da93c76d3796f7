// Broad Nib Stroke Studio: sweeps a nib along a line, and fits a compact outline to the ink.
import widgets/toasts
import widgets/tooltips
import ./header { Header }
import ./panels/outline_panel { OutlinePanel }
import ./stage/stage { Stage }

view Page() {
  <div class="studio">
    <Header/>
    <main>
      <Stage/>
    </main>
    <aside aria-label="Settings">
      <OutlinePanel/>
    </aside>
    <toasts.ToastList/>
    <tooltips.Tooltips/>
  </div>
}
