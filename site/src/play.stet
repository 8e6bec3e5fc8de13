// The walk that's under way, and the player's hold on the lamp.
import ./chimes
import ./home
import ./paint/room
import ./rules/dreams
import ./rules/family { Id, rabbit_id }
import ./rules/lamp { Lamp, greatest_zoom, least_zoom }
import ./rules/point { Point }
import ./rules/species { Species }
import ./rules/walk { Walk, body_of }
import ./rules/walls { Crumb }
import ./stage

// These are in units a second.
const walking_speed = 240.0
const lamp_speed = 280.0
const zoom_speed = 320.0

// The lamp stays this far inside the picture.
const lamp_margin = 40.0

// The keys keep the lamp this close to the animal, so that it stops soon after they're let go.
const leash = 50.0

var walker_id = rabbit_id

// The rabbit stands in for a walker who has gone.
pub live walker = home.find(@walker_id) else home.rabbit

// The hours of the night are numbered from 0.
pub type Place = hour(Int) | dream(Species)

pub var place = Place.hour(min(home.walls_done, walls.all.size - 1))

live wall = match @place {
  :hour(number) => walls.all[number]
  :dream(species) => dreams.of(species)
}

pub var trip = new_trip()

// Where the player wants the lamp. A doorway may hold its zoom back.
pub var aim = Lamp { x: @trip.x, zoom: @trip.zoom }

pub live is_locked = match @place {
  :hour(number) => number > home.walls_done
  :dream(_) => not home.are_dreams_open
}

pub live is_dreaming = @place is :dream(_)
pub live is_morning = @trip.is_over() and @place == :hour(walls.all.size - 1)
pub live least_height = walk.least_height(@wall)
pub live trouble = @trip.trouble(@aim)

// The walk that earns the last star has an ending of its own.
pub var has_lit_last_star = false

// A ribbon stays bitten through, even if the animal goes back.
pub var furthest_x = 0

// The crumb that was eaten last, and how many seconds ago.
pub var last_bite: (Crumb, F64)? = none

pub var faces_left = false
pub var is_moving = false

// The part of a step that's owed from the frames before.
var step_owed = 0.0

// The left edge of the view, which keeps the animal a little behind the middle.
pub live camera =
  (F64(@trip.x) - stage.width * 0.42).clamp(0.0, F64(@trip.wall.length()) - stage.width)

// A pointer that's dragging the lamp. `reach` is how far below it the lamp is.
data Grip { pointer: Int, at: Point, reach: F64 }

var grip: Grip? = none
var held_keys = Set<Text>()

fn new_trip() -> Walk {
  Walk(@wall, body_of(@walker.look, @walker.birth is not none))
}

pub fn start_walk(next: Place) {
  @place = next
  @trip = new_trip()
  @aim = Lamp { x: @trip.x, zoom: @trip.zoom }
  @has_lit_last_star = false
  @furthest_x = 0
  @last_bite = none
  @faces_left = false
  drop_lamp()
}

pub fn walk_with(id: Id) {
  @walker_id = id
  home.choose(id)
}

pub fn forget_walker() { @walker_id = rabbit_id }

task record_success {
  run while @trip.is_over()

  match @place {
    :hour(number) => home.finish_wall(number)
    :dream(_) => @has_lit_last_star = home.finish_dream(@trip, @walker.name)
  }

  chimes.play(:lullaby)
}

// A press on the floor fetches the lamp, and one on the wall only calls the animal over.
pub fn grab(event: PointerEvent) {
  if @grip is not none or event.button != 0 { return }
  at = stage.locate(event)
  reach = if at.y < room.floor_y { room.lamp_y(@trip.zoom) - at.y } else { 0.0 }
  @grip = Grip { pointer: event.id, at, reach }
  follow_grip()
}

pub fn drag(event: PointerEvent) {
  if @grip is some(grip) and grip.pointer == event.id {
    @grip = Grip { ..grip, at: stage.locate(event) }
    follow_grip()
  }
}

pub fn release(event: PointerEvent) {
  if @grip?.pointer == event.id { @grip = none }
}

pub fn hold_key(key: Str) { @held_keys.add(key) }
pub fn release_key(key: Str) { _ = @held_keys.swap_remove(key) }

pub fn drop_lamp() {
  @grip = none
  @held_keys = Set<Text>()
}

// A key that's let go in another window is never reported.
task drop_lamp_on_leaving {
  loop {
    await Window.wait_for(["blur"])
    drop_lamp()
  }
}

fn follow_grip() {
  held = @grip else return
  @aim = Lamp { x: in_view(@camera + held.at.x), zoom: room.zoom_at(held.at.y + held.reach) }
}

fn follow_keys(seconds: F64) {
  slide = axis("ArrowLeft", "ArrowRight") * lamp_speed * seconds
  push = axis("ArrowDown", "ArrowUp") * zoom_speed * seconds
  if slide != 0.0 {
    @aim.x = in_view((F64(@aim.x) + slide).clamp(F64(@trip.x) - leash, F64(@trip.x) + leash))
  }

  if push != 0.0 {
    @aim.zoom = (F64(@trip.zoom) + push).round().to_int_clamped(least_zoom, greatest_zoom)
  }
}

fn axis(less: Str, more: Str) -> F64 {
  (if @held_keys.has(more) { 1.0 } else { 0.0 }) - (if @held_keys.has(less) { 1.0 } else { 0.0 })
}

fn in_view(x: F64) -> Int {
  x.clamp(@camera + lamp_margin, @camera + stage.width - lamp_margin).round().to_int_clamped()
}

pub fn advance(seconds: F64) {
  // The view slides under a pointer that's held still, so the animal keeps walking.
  follow_grip()
  follow_keys(seconds)

  @step_owed += walking_speed * seconds
  steps = @step_owed.floor()
  @step_owed -= steps
  (before, crumbs_before) = (@trip.x, copy @trip.crumbs_left)
  @trip.follow(@aim, steps.to_int_clamped())
  @trip.settle((zoom_speed * seconds).ceil().to_int_clamped(0, greatest_zoom))
  @furthest_x = max(@furthest_x, @trip.x)
  @is_moving = @trip.x != before
  if @is_moving { @faces_left = @trip.x < before }

  if edit @last_bite is some(bite) { bite.1 += seconds }
  eaten = crumbs_before.first_where(crumb => not @trip.crumbs_left.has(crumb)) else return
  @last_bite = (eaten, 0.0)
  chimes.play(:crumb)
}
