// The canvas that each screen paints on. Pictures use their own units, whatever the canvas's size.
import browser
import ./paint/layout { Layout }
import ./rules/point { Point, point }

pub const height = 620.0

var window_width = Window.size().0
var pixel_ratio = 1.0

pub var is_motion_reduced = Window.matches_media("(prefers-reduced-motion: reduce)")

// A phone sees a narrower stretch of the wall, so that the animals aren't tiny.
pub live layout = if @window_width < 640 { Layout.narrow } else { Layout.wide }
pub live width = @layout.width

// This is about how wide the style sheet makes the stage, which has a panel beside it if there's
// room.
live shown_width = if @window_width < 930 { @window_width } else { min(@window_width - 340, 1240) }
live pixels_per_unit = F64(@shown_width) / @width * min(@pixel_ratio, 2.0)

task follow_window {
  loop {
    @window_width = Window.size().0
    @pixel_ratio = window.device_pixel_ratio
    await Window.wait_for(["resize"])
  }
}

// `elapsed` is the time since the frame before. `sway` is the clock for idle movement, and stands
// still for someone who asks for less motion. Both are in seconds.
pub data Frame {
  pen: CanvasRenderingContext2D,
  layout: Layout,
  width: F64,
  elapsed: F64,
  sway: F64,
}

pub fn locate(event: PointerEvent) -> Point { point(event.x, event.y) * (@width / event.width) }

pub view Stage(on.frame: Frame, ...canvas) {
  fn animate(canvas: HTMLCanvasElement) {
    pen = canvas.get_context("2d") else return
    var last_frame = await Window.next_frame()
    loop {
      now = await Window.next_frame()

      // A hidden tab gets no frames, so a long gap counts as a short one.
      elapsed = min(now - last_frame, 250.0) / 1000.0
      last_frame = now
      pen.set_transform(@pixels_per_unit, 0, 0, @pixels_per_unit, 0, 0)
      sway = if @is_motion_reduced { 0.0 } else { now / 1000.0 }
      await on.frame(Frame { pen, layout: @layout, width: @width, elapsed, sway })
    }
  }

  <canvas
    id="stage"
    role="img"
    width={(@width * @pixels_per_unit).to_int_clamped()}
    height={(height * @pixels_per_unit).to_int_clamped()}
    on.mount={await animate(element)}
    ...
  ></canvas>
}
