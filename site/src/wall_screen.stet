// The wall, where an animal is led to bed with the lamp.
import ./play
import ./stage { Stage }
import ./wall_scene

pub view WallScreen() {
  <div class="screen">
    <div class="stage">
      <Stage
        tabindex="0"
        aria-label="The bedroom wall. Drag the lamp, or move it with the arrow keys."
        on.frame={
          play.advance(value.elapsed)
          wall_scene.paint(value)
        }
        on.pointerdown={play.grab(event)}
        on.pointermove={play.drag(event)}
        on.pointerup={play.release(event)}
        on.pointercancel={play.release(event)}
      />
    </div>
    <aside class="panel">
      <h2>{play.trip.wall.hour}</h2>
      <p>{play.trip.wall.story}</p>
    </aside>
  </div>
}
