// The hands that the player is posing. They're kept while other screens are visited.
import ./paint/hands
import ./rules/hand { Hand, Joint, Pair, Side }
import ./rules/look
import ./rules/patterns { Pattern }
import ./rules/point { Point }
import ./rules/posing { Handle }
import ./stage

// The pattern that's being copied, if any.
pub var pattern: Pattern? = Pattern.crocodile
pub var draft = Pattern.crocodile.unfinished()

// The hand that was touched last, which is drawn in front.
pub var side = Side.right

pub live seen = look.of(@draft)
pub live guide = @pattern?.hands() else @draft
pub live strays = posing.strays(@draft, @guide)

// A pointer that's pulling on a hand. `before` is the hand as it was when the pull began.
data Grip { pointer: Int, handle: Handle, from: Point, before: Hand }

var grip: Grip? = none

pub fn begin_pattern(chosen: Pattern) { start_from(chosen.unfinished(), chosen) }
pub fn begin_copy(pair: Pair) { start_from(pair, none) }

fn start_from(pair: Pair, copied: Pattern?) {
  @draft = pair
  @pattern = copied
  let_go()
}

pub fn finish_pattern() { start_from(@guide, @pattern) }

pub fn select(chosen: Side) {
  @side = chosen
  let_go()
}

pub fn set(joint: Joint, value: Int) {
  @draft = @draft.with_hand(@side, @draft.hand(@side).moved(joint, value))
}

pub fn flip() {
  held = @draft.hand(@side)
  @draft = @draft.with_hand(@side, Hand { ..held, is_flipped: not held.is_flipped })
}

fn locate(event: PointerEvent) -> Point {
  hands.hands_placement(stage.width).locate(stage.locate(event))
}

pub fn grab(event: PointerEvent) {
  if @grip is not none or event.button != 0 { return }
  (touched, handle) = posing.handle_at(@draft, @side, locate(event)) else return
  @side = touched
  @grip = Grip { pointer: event.id, handle, from: locate(event), before: @draft.hand(touched) }
}

pub fn drag(event: PointerEvent) {
  held = @grip else return
  if held.pointer != event.id { return }
  target = @pattern?.hands().hand(@side) else held.before
  @draft = @draft.with_hand(
    @side,
    posing.pulled(held.before, held.handle, held.from, locate(event), target),
  )
}

pub fn release(event: PointerEvent) {
  if @grip?.pointer == event.id { let_go() }
}

pub fn let_go() { @grip = none }
