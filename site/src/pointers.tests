table Hand | id: Int | kind: Kind {
  mouse    | 1       | :mouse
  pen      | 2       | :pen
  thumb    | 3       | :touch
  heel     | 4       | :touch
}

fn Hand.pointer(self) -> Pointer { Pointer { id: @id, kind: @kind } }

// At each step, a pointer comes down on the canvas, or lifts if it's down already.
test "a touch is a palm just if it has been down with the pen" (steps: List<Hand>) {
  var pointers = Pointers(), has_met_pen = Map<Hand, Bool>()
  for hand in steps {
    before = pointers.holder
    if has_met_pen.swap_remove(hand) is not none {
      expect pointers.lift(hand.pointer()) == (before == hand.pointer())
      continue
    }

    has_met_pen[hand] = false
    if has_met_pen.has(:pen) {
      for down in has_met_pen.keys() { has_met_pen[down] = true }
    }

    _ = pointers.land(hand.pointer())
    expect pointers.give_canvas(hand.pointer()) == match hand.kind {
      :mouse => before is none
      :pen => before?.kind != :mouse
      :touch => before is none and not has_met_pen.has(:pen)
    }

    for down, has_met in has_met_pen {
      expect pointers.is_palm(down.pointer()) == (down.kind == :touch and has_met)
    }
  }
}
