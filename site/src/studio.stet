// The hands that the player is posing. They're saved in the browser as they move.
import storage
import ./rules/bench { Bench, Pose }
import ./rules/friends { Friend }
import ./rules/hand { Hand, Joint, Pair, Side }
import ./rules/look
import ./rules/patterns { Pattern }
import ./rules/point { Point }
import ./rules/posing { Handle }
import ./stage

live saved_bench =
  storage.slot("bench", Bench(Pose { hands: Pattern.crocodile.unfinished(), pattern: :crocodile }))

// The pattern that's being copied, if any.
pub live pattern = @saved_bench.value.shown.pattern
pub live draft = @saved_bench.value.shown.hands
pub live can_bring_back = @saved_bench.value.put_aside is not none

// The hand that was touched last, which is drawn in front.
pub var side = Side.right

pub live seen = look.of(@draft)
pub live guide = @saved_bench.value.shown.guide() else @draft
pub live strays = posing.strays(@draft, @guide)

// A pointer that's pulling on a hand. `before` is the hand as it was when the pull began.
data Grip { pointer: Int, handle: Handle, from: Point, before: Hand }

var grip: Grip? = none

pub fn begin_friend(friend: Friend) {
  start = friend.unfinished()
  start_from(match friend {
    :classic(chosen) => Pose { hands: start, pattern: chosen }
    :donor(_, _) => Pose { hands: start, pattern: none, goal: friend.hands() }
  })
}

pub fn begin_copy(pair: Pair) { start_from(Pose { hands: pair, pattern: none }) }

fn start_from(pose: Pose) {
  @saved_bench.change(it => it.start_from(pose))
  drop_grip()
}

pub fn bring_back() {
  @saved_bench.change(it => it.bring_back())
  drop_grip()
}

pub fn finish_pose() {
  start_from(Pose { ..@saved_bench.value.shown, hands: @guide })
}

pub fn select(chosen: Side) {
  @side = chosen
  drop_grip()
}

fn set_hand(side: Side, hand: Hand) { @saved_bench.change(it => it.set_hand(side, hand)) }

pub fn set(joint: Joint, value: Int) { set_hand(@side, @draft.hand(@side).moved(joint, value)) }

pub fn flip() {
  held = @draft.hand(@side)
  set_hand(@side, Hand { ..held, is_flipped: not held.is_flipped })
}

fn locate(event: PointerEvent) -> Point { stage.layout.hands().locate(stage.locate(event)) }

pub fn grab(event: PointerEvent) {
  if @grip is not none or event.button != 0 { return }
  (touched, handle) = posing.handle_at(@draft, @side, locate(event), dotted: @strays) else return
  @side = touched
  @grip = Grip { pointer: event.id, handle, from: locate(event), before: @draft.hand(touched) }
}

pub fn drag(event: PointerEvent) {
  held = @grip else return
  if held.pointer != event.id { return }
  target = @saved_bench.value.shown.guide()?.hand(@side) else held.before
  set_hand(@side, posing.pulled(held.before, held.handle, held.from, locate(event), target))
}

pub fn release(event: PointerEvent) {
  if @grip?.pointer == event.id { drop_grip() }
}

pub fn drop_grip() { @grip = none }
