// Which pointer the page listens to. A pen outranks a touch, which may be the palm of its hand.

pub type Kind = mouse | pen | touch
pub data Pointer { id: Int, kind: Kind }

// `holder` is the one pointer that's working on the canvas. `fingers` has the id of each touch
// that's down, unless a pen has been down at the same time.
pub type Pointers {
  pub readonly holder: Pointer? = none,
  is_pen_down: Bool = false,
  pub readonly fingers: Set<Int> = Set(),
}
  // While a pen is down every touch is a palm, and a palm never has the canvas.
  claim if @is_pen_down {
    every id: Int { not @fingers.has(id) }
  }
  claim if @holder is some(holder) { holder.kind != :touch or @fingers.has(holder.id) }

pub fn Pointers.new() -> Pointers { Pointers {} }

pub fn Pointers.is_palm(self, pointer: Pointer) -> Bool {
  pointer.kind == :touch and not @fingers.has(pointer.id)
}

// A pointer comes down, anywhere on the page. Returns true if that takes the canvas from a touch.
pub fn Pointers.land(edit self, pointer: Pointer) -> Bool {
  claim result == (pointer.kind == :pen and (old @holder)?.kind == :touch)
  claim @holder == if result { none } else { old @holder }
  claim @is_pen_down == (old @is_pen_down or pointer.kind == :pen)
  claim @is_palm(pointer) == (pointer.kind == :touch and @is_pen_down)
  claim every id: Int {
    if @fingers.has(id) { id == pointer.id or (old @fingers).has(id) }
  }

  if pointer.kind == :touch and not @is_pen_down { @fingers.add(pointer.id) }
  if pointer.kind != :pen { return false }
  @is_pen_down = true
  @fingers.clear()
  if @holder?.kind != :touch { return false }
  @holder = none
  true
}

// Gives the canvas to a pointer that has landed on it, and returns false if it can't have it.
pub fn Pointers.give_canvas(edit self, pointer: Pointer) -> Bool {
  claim result == (old @holder is none and not @is_palm(pointer))
  claim identical(self, if result { Pointers { ..old self, holder: pointer } } else { old self })

  if @holder is not none or @is_palm(pointer) { return false }
  @holder = pointer
  true
}

// Takes the canvas from a pointer that stays down, and returns false if it didn't have it.
pub fn Pointers.free_canvas(edit self, pointer: Pointer) -> Bool {
  claim result == (old @holder == pointer)
  claim identical(self, if result { Pointers { ..old self, holder: none } } else { old self })

  if @holder != pointer { return false }
  @holder = none
  true
}

// Returns true if the pointer had the canvas.
pub fn Pointers.lift(edit self, pointer: Pointer) -> Bool {
  claim result == (old @holder == pointer)
  claim @holder == if result { none } else { old @holder }
  claim @is_pen_down == (old @is_pen_down and pointer.kind != :pen)
  claim every id: Int {
    if @fingers.has(id) { (old @fingers).has(id) }
  }

  had_canvas = @free_canvas(pointer)
  if pointer.kind == :pen { @is_pen_down = false }
  if pointer.kind == :touch { _ = @fingers.swap_remove(pointer.id) }
  had_canvas
}
