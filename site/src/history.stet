// What makes one step to undo.
import extra/undo
import ./samples/library { Library }
import ./samples/selection { Selection }

// Undo brings back the selection too, so that it's plain what was undone.
pub data Snapshot { library: Library, selection: Selection? }

// How a change is made, which decides the changes that it shares a step with.
pub type Way =
  | command     // A button or a shortcut, which is a step by itself.
  | deletion    // So is this, even if one blank sample only gives way to another just like it.
  | drag        // One move of a drag, on the sheet or on a slider.
  | typing      // One letter of a name or a label.
  | key_press   // An arrow key's first nudge.
  | key_repeat  // One of the nudges that follow while that key is held.

// The step that's under way. A held key's has been recorded already, so that it can be undone.
type Step = closed | open(way: Way, before: Snapshot) | held_key

// Whether the step that's under way has to end before this change is made.
table is_ended_by(step: Step, change: Way) -> Bool {
  :open(:typing, _) | :drag            => true
  _                 | :drag or :typing => false
  :held_key         | :key_repeat      => false
  _                 | _                => true
}

pub type History { steps: undo.History<Snapshot>, step: Step }

pub fn History.new() -> History {
  History { steps: undo.History<Snapshot>.new(max_steps: 200), step: :closed }
}

pub fn History.must_close_for(self, change: Way) -> Bool { is_ended_by(@step, change) }
pub fn History.is_typing(self) -> Bool { @step is :open(:typing, _) }
pub fn History.is_key_held(self) -> Bool { @step is :held_key }

// How things were before the step that's open.
pub fn History.before(self) -> read Snapshot? {
  if @step is :open(_, before) { before } else { none }
}

// Takes note of a change that's about to be made to `now`.
pub fn History.begin(edit self, way: Way, now: Snapshot) {
  match @step {
    :open(_, before) => @step = :open(way, before)
    :held_key if way == :key_repeat => {}
    else => @step = :open(way, now)
  }
}

// Ends the step that's under way, and returns whether that gave Undo a new one.
pub fn History.close(edit self, now: Snapshot) -> Bool {
  :open(way, before) = replace(edit @step, :closed) else return false
  if before.library == now.library and way != :deletion { return false }
  @steps.record(before)
  if way is :key_press | :key_repeat { @step = :held_key }
  true
}

// Ends the step that's under way without recording it, and returns how things were before it.
pub fn History.drop(edit self) -> Snapshot? {
  :open(_, before) = replace(edit @step, :closed) else return none
  before
}

pub fn History.can_undo(self) -> Bool { @steps.can_undo() }
pub fn History.can_redo(self) -> Bool { @steps.can_redo() }
pub fn History.undo(edit self, edit now: Snapshot) -> Bool { @steps.undo(edit now) }
pub fn History.redo(edit self, edit now: Snapshot) -> Bool { @steps.redo(edit now) }
