// The work in hand: the samples, their ink and what's selected. Every change to them is made here.
import ./history { History, Snapshot, Way }
import ./ink/hairlines
import ./ink/ink { Ink }
import ./pen/stroke { Stroke }
import ./samples/export { Export }
import ./samples/library { Library }
import ./samples/sample { Sample }
import ./samples/selection { Selection, first_knot }
import ./samples/tracing { Tracing }
import ./saving/saving { library_slot }

live saved = library_slot(on.outside_change: follow_other_tab())

var now = opened(@saved.library)
var history = History()
pub var tracing = Tracing(@now.library.sample())

// This counts commits, cancels and other tabs' changes. A drag on the sheet or a replay watches it,
// to tell that it has been cut short. It has no part in what makes a step.
pub var interruptions = 0

// Whatever changes the open sample has to trace it again.
tested claim @tracing.inks.map(ink => ink.stroke) == @open_sample.strokes
tested claim @tracing.inks.all(ink => ink.fit == @open_sample.fit)

// Nothing that's selected has gone, and each finished change has been saved.
tested claim if @now.selection is some(chosen) {
  chosen.stroke < @open_sample.strokes.size
    and (chosen.knot else 0) < @open_sample.strokes[chosen.stroke].knots.size
}

tested claim if @history.before() is none { @saved.library.samples == @now.library.samples }

pub live shelf = @now.library
pub live open_sample: Sample = @now.library.sample()
pub live stand_in = @saved.stand_in

// The samples, without a change that's still being made.
pub live finished_samples = (@history.before() else @now).library.samples

pub live export = Export(@tracing.outlines(), @open_sample.label)
pub live thin_parts = hairlines.find(@tracing.inks, @open_sample.letter_size)
pub live selection = @now.selection
pub live selected_ink: Frozen<Ink>? = @tracing.inks.get(@selection?.stroke else -1)
pub live can_undo = @history.can_undo()
pub live can_redo = @history.can_redo()

// Makes any change that can be undone. Ending the step before it may bring in another tab's work,
// so `change` should go by the snapshot that it's given.
fn make(way: Way, change: fn(edit Snapshot)) {
  if @history.must_close_for(way) { commit() }
  @history.begin(way, @now)
  change(edit @now)
  retrace()
  if way == :drag { return }

  // A page that's closed doesn't hear that typing or a held key has ended, so those are saved now.
  if @history.is_typing() or @history.is_key_held() { save() } else { commit() }
}

// Ends the step that's under way, and keeps it.
pub fn commit() {
  @interruptions += 1
  if @history.close(@now) { save() }
}

// Ends the step that's under way, and puts back what it changed.
pub fn cancel() {
  @interruptions += 1
  show(@history.drop() else return)
}

// A touch leaves the focus in a field, so she may have typed since. That's kept, and not canceled.
pub fn cancel_drag() {
  finish_typing()
  cancel()
}

// A field hears that it's left only after the press that begins a drag, which has to go on.
pub fn finish_typing() {
  if @history.is_typing() { commit() }
}

fn change_sample(way: Way, change: fn(edit Sample)) {
  make(way, it => change(edit it.library.samples[it.library.open]))
}

pub fn apply(change: fn(edit Sample)) { change_sample(:command, change) }

// All the previews up to the next `commit` are one step.
pub fn preview(change: fn(edit Sample)) { change_sample(:drag, change) }
pub fn preview_typing(change: fn(edit Sample)) { change_sample(:typing, change) }

pub fn apply_by_key(is_repeat: Bool, change: fn(edit Sample)) {
  change_sample(if is_repeat { :key_repeat } else { :key_press }, change)
}

// Changes the selected stroke, if there is one.
pub fn apply_to_stroke(change: fn(edit Stroke)) {
  make(:command, it => {
    chosen = it.selection else return
    change(edit it.library.samples[it.library.open].strokes[chosen.stroke])
  })
}

// Changes any of the samples. So that the selection holds, no stroke or knot may go.
pub fn apply_to_shelf(change: fn(edit List<Sample>)) {
  make(:command, it => change(edit it.library.samples))
}

pub fn add_stroke(stroke: Stroke) {
  apply(sample => sample.strokes.push(stroke))
  point_out(Selection { stroke: @open_sample.strokes.size - 1 })
}

pub fn add_sample(sample: Sample) {
  make(:command, it => {
    name = it.library.free_name(sample.shown_name())
    it = opened(it.library.added(Sample { ..sample, name }))
  })
}

// Removes the sample that was open in `seen`, unless it has changed or gone since.
pub fn remove_sample(seen: Library) -> Bool {
  catch_up()
  library = @now.library
  if not library.is_still_on(seen) { return false }
  left = library.removed()
  make(:deletion, it => it = opened(left))
  true
}

// Moves the selection as part of the change that's being made.
pub fn point_out(chosen: Selection?) { @now.selection = chosen }

pub fn select(chosen: Selection?) {
  commit()
  point_out(chosen)
}

pub fn open(at: Size) {
  commit()
  show(opened(Library { ..@now.library, open: at }))
}

pub fn go_back() {
  commit()
  earlier = @now.library
  if @history.undo(edit @now) { show_change_from(earlier) }
}

pub fn go_forward() {
  commit()
  earlier = @now.library
  if @history.redo(edit @now) { show_change_from(earlier) }
}

// Another sample may have been opened since the step was made.
fn show_change_from(earlier: Library) {
  at = @now.library.changed_sample(earlier) else @now.library.open
  show(if at == @now.library.open { @now } else { opened(Library { ..@now.library, open: at }) })
}

fn opened(library: Library) -> Snapshot {
  Snapshot { library, selection: first_knot(library.sample()) }
}

fn show(take next: Snapshot) {
  @now = next
  retrace()
  save()
}

fn retrace() { @tracing = @tracing.updated(@now.library.sample().drawing()) }

// Saving finds out what another tab has done unheard.
pub fn catch_up() {
  commit()
  save()
}

fn save() {
  @saved.save(@now.library)
  if @saved.library != @now.library { take_in(@saved.library) }
}

fn follow_other_tab() {
  if @saved.followed(@now.library) is some(next) { take_in(next) }
}

// Shows another tab's work. The history has to go, or Undo would erase that.
fn take_in(next: Library) {
  @now = Snapshot { library: next, selection: none }
  @history = History()
  @interruptions += 1
  retrace()
}
