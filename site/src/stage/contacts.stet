// The pointers that are down on the sheet, and what each may do.
//
// The hand that holds a stylus often rests on the screen. So once a stylus has pressed, a touch is
// a palm, unless "Edit with a finger" is on. All that palms can do is pinch, while nothing else is
// down. And no touch does anything while the stylus is down.
import extra/gestures { Motion, Pointers }

pub type Role =
  | ignored    // A touch that lands beside a stylus, or a palm that lands beside the mouse.
  | palm       // It can pinch with another palm.
  | panner     // It's moving the sheet, alone or in a pinch.
  | leader     // It was pressed last, and no other can drag or draw.
  | bystander  // It can only hover.

pub type Contacts {
  // The switch "Edit with a finger", which is none until a stylus has pressed on the sheet.
  pub readonly finger_edits: Bool?,
  palms: Pointers,
  working: Pointers,
  leader: PointerEvent,
  is_panning: Bool,
}

pub fn Contacts.new() -> Contacts {
  Contacts {
    finger_edits: none,
    palms: Pointers.new(),
    working: Pointers.new(),
    leader: PointerEvent {},
    is_panning: false,
  }
}

fn Contacts.role_of(self, event: PointerEvent) -> Role {
  if event.touch and @finger_edits == false { return :palm }
  if event.id == @leader.id { :leader } else { :bystander }
}

pub fn Contacts.is_first_stylus(self, event: PointerEvent) -> Bool {
  event.pen and @finger_edits is none
}

// Returns whether that has made a palm of the leader, whose work then has to be dropped.
pub fn Contacts.let_finger_edit(edit self, is_on: Bool) -> Bool {
  @finger_edits = is_on
  if @role_of(@leader) != :palm { return false }
  @working = Pointers.new()
  true
}

pub fn Contacts.press(edit self, event: PointerEvent) -> Role {
  is_palm = @role_of(event) == :palm
  if event.touch and @working.count() > 0 and (@leader.pen or is_palm) { return :ignored }
  if is_palm {
    @palms.press(event)
    return :palm
  }

  // A palm may have landed first, and makes no pinch with what comes after it.
  @palms = Pointers.new()
  if event.pen { @working = Pointers.new() }
  @working.press(event)
  @leader = event

  // A second finger makes a pinch, and so the first wasn't meant as a drag.
  @is_panning = @working.count() > 1
  if @is_panning { :panner } else { :leader }
}

// The leader has found nothing to take hold of, so it moves the sheet.
pub fn Contacts.start_panning(edit self) { @is_panning = true }

// Also returns how the sheet should move, if it should.
pub fn Contacts.move(edit self, event: PointerEvent) -> (Role, Motion?) {
  role = @role_of(event)
  if @palms.move(event) is some(motion) and motion.pointer_count > 1 { return (role, motion) }
  if role != :palm and @working.move(event) is some(motion) and @is_panning {
    return (:panner, motion)
  }

  (role, none)
}

// Also returns whether that was a tap on bare paper.
pub fn Contacts.lift(edit self, event: PointerEvent) -> (Role, Bool) {
  role = @role_of(event)
  @palms.lift(event)
  (role, role != :palm and @working.lift(event) and @is_panning)
}

pub fn Contacts.cancel(edit self, event: PointerEvent) -> Role {
  @palms.cancel(event)
  @working.cancel(event)
  @role_of(event)
}
