// The work in hand: the samples, their ink, what's selected, and the steps that can be undone.
import extra/undo
import ./ink/hairlines
import ./ink/ink { Ink }
import ./pen/stroke { Stroke }
import ./samples/export { Export }
import ./samples/library { Library }
import ./samples/sample { Sample }
import ./samples/selection { Selection }
import ./samples/tracing { Tracing }
import ./saving/saving { library_slot }

// Undo brings back the selection too, so that it's plain what was undone.
data Snapshot { library: Library, selection: Selection? }

live saved = library_slot(on.outside_change: follow_other_tab())
pub live stand_in = @saved.stand_in

var now = Snapshot { library: @saved.library, selection: first_knot(@saved.library.sample()) }
var history = undo.History<Snapshot>.new(max_steps: 200)

// How things were before a change that's still being made, such as a drag.
var before: Snapshot? = none

// This goes up whenever a change is finished or dropped, so that a gesture can tell it was cut
// short.
pub var epoch = 0

// The epoch that began when a key's press last made a step.
var key_epoch: Int? = none

// The epoch in which she last typed in the name or the label.
var typing_epoch: Int? = none

pub var tracing = Tracing(@now.library.sample())

// Whatever changes the open sample has to trace it again.
tested claim @tracing.inks.map(ink => ink.stroke) == @open_sample.strokes
tested claim @tracing.inks.all(ink => ink.fit == @open_sample.fit)

// Nothing that's selected has gone, and each finished change has been saved.
tested claim if @now.selection is some(chosen) {
  chosen.stroke < @open_sample.strokes.size
    and (chosen.knot else 0) < @open_sample.strokes[chosen.stroke].knots.size
}

tested claim if @before is none { @saved.library.samples == @now.library.samples }

pub live shelf = @now.library
pub live open_sample: Sample = @now.library.sample()

// The samples, without a change that's still being made.
pub live finished_samples = (@before else @now).library.samples

pub live export = Export(@tracing.outlines(), @open_sample.label)
pub live thin_parts = hairlines.find(@tracing.inks, @open_sample.letter_size)
pub live selection = @now.selection
pub live selected_ink: Frozen<Ink>? = @tracing.inks.get(@selection?.stroke else -1)
pub live can_undo = @history.can_undo()
pub live can_redo = @history.can_redo()

// Shows a change at once. All the previews up to the next `commit` are one step to undo.
pub fn preview(change: fn(edit Sample)) {
  finish_typing()
  extend_change(change)
}

fn extend_change(change: fn(edit Sample)) {
  if @before is none { @before = @now }
  change(edit @now.library.samples[@now.library.open])
  retrace()
}

// Moves the selection as part of the change that's being made.
pub fn point_out(chosen: Selection?) { @now.selection = chosen }

pub fn select(chosen: Selection?) {
  commit()
  point_out(chosen)
}

pub fn cancel() {
  @epoch += 1
  @now = @before.take() else return
  show_and_save()
}

pub fn commit() {
  @epoch += 1
  earlier = @before.take() else return
  if earlier.library == @now.library { return }
  @history.record(earlier)
  save()
}

// Makes a change that's a step of its own.
pub fn apply(change: fn(edit Sample)) {
  commit()
  preview(change)
  commit()
}

// A key's repeats join the step that its press made, unless anything else has been done since.
pub fn apply_by_key(is_repeat: Bool, change: fn(edit Sample)) {
  if is_repeat and @key_epoch == @epoch and @before is none {
    change(edit @now.library.samples[@now.library.open])
    return show_and_save()
  }

  earlier = @open_sample
  apply(change)
  if @open_sample != earlier { @key_epoch = @epoch }
}

// A page that's closed doesn't hear that the typing has ended, so each letter is saved at once.
pub fn preview_typing(change: fn(edit Sample)) {
  extend_change(change)
  @typing_epoch = @epoch
  save()
}

// A field hears that it's left only after the press that begins a drag, which has to go on.
pub fn finish_typing() {
  if @typing_epoch == @epoch { commit() }
}

pub fn add_stroke(stroke: Stroke) {
  apply(sample => sample.strokes.push(stroke))
  point_out(Selection { stroke: @open_sample.strokes.size - 1 })
}

// Changes any of the samples, as one step. So that the selection holds, no stroke or knot may go.
pub fn apply_to_shelf(change: fn(edit List<Sample>)) {
  commit()
  @before = @now
  change(edit @now.library.samples)
  retrace()
  commit()
}

pub fn open(at: Size) {
  commit()
  turn_to(Library { ..@now.library, open: at })
}

pub fn add_sample(sample: Sample) {
  commit()
  @history.record(@now)
  turn_to(@now.library.added(Sample {
    ..sample,
    name: @now.library.free_name(sample.shown_name()),
  }))
}

// Saving finds out what another tab has done unheard.
pub fn catch_up() {
  commit()
  save()
}

// Removes the sample that was open in `seen`, unless it has changed or gone since.
pub fn remove_sample(seen: Library) -> Bool {
  catch_up()
  library = @now.library
  if not library.is_still_on(seen) { return false }
  @history.record(@now)
  turn_to(library.removed())
  true
}

fn turn_to(next: Library) {
  @now = Snapshot { library: next, selection: first_knot(next.sample()) }
  show_and_save()
}

pub fn go_back() {
  commit()
  earlier = @now.library
  if @history.undo(edit @now) { show_change_from(earlier) }
}

pub fn go_forward() {
  commit()
  earlier = @now.library
  if @history.redo(edit @now) { show_change_from(earlier) }
}

// Another sample may have been opened since the step was made.
fn show_change_from(earlier: Library) {
  if @now.library.changed_sample(earlier) is some(at) and at != @now.library.open {
    return turn_to(Library { ..@now.library, open: at })
  }

  show_and_save()
}

fn show_and_save() {
  retrace()
  save()
}

fn save() {
  @saved.save(@now.library)
  if @saved.library != @now.library { take_in(@saved.library) }
}

fn follow_other_tab() {
  if @saved.followed(@now.library) is some(next) { take_in(next) }
}

fn retrace() { @tracing = @tracing.updated(@now.library.sample()) }

// Shows another tab's work. The history has to go, or Undo would erase that.
fn take_in(next: Library) {
  @now = Snapshot { library: next, selection: none }
  @before = none
  @epoch += 1
  @history.clear()
  retrace()
}

// A sample opens with a knot selected, so that its handles are there to be seen.
fn first_knot(sample: Sample) -> Selection? {
  knots = try sample.strokes.first()?.knots
  Selection { stroke: 0, knot: knots.size / 5 }
}
