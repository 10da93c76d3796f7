// Broad Nib Stroke Studio: sweeps a nib along a line, and fits a compact outline to the ink.
import widgets/dialog
import widgets/toasts
import widgets/tooltips
import ./double_clicks { DoubleClickGuard }
import ./header { Header }
import ./keys
import ./panels/nib_panel { NibPanel }
import ./panels/outline_panel { OutlinePanel }
import ./panels/screen_panel { ScreenPanel }
import ./samples/library { Library }
import ./saving/notices { Notices }
import ./set_list/set_list { SetList }
import ./set_list/state as set_state
import ./shelf { Shelf }
import ./stage/stage { Stage }
import ./stage/toolbar { Toolbar }
import ./studio

// Nothing that she has drawn is taken off the shelf until she says so.
claim before Library.removed(library) {
  library.sample().strokes.is_empty() or dialog.confirm returned true
}

view Page() {
  <div class="studio" on.keydown={keys.press(event)}>
    <Header/>
    <main>
      <Notices stand_in={studio.stand_in}/>
      <Toolbar/>
      <Stage/>
      <Shelf/>
    </main>
    <aside aria-label="Settings">
      <OutlinePanel/>
      <NibPanel/>
      <ScreenPanel/>
    </aside>
    if set_state.is_open { <SetList/> }
    if keys.shows_help { <keys.Help/> }
    <dialog.ConfirmDialog/>
    <DoubleClickGuard/>
    <toasts.ToastList/>
    <tooltips.Tooltips/>
  </div>
}
