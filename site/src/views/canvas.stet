// Canvases that stay painted, as what they show changes and when the browser's graphics are reset.
import browser

// A reset wipes each canvas and its pen, and the browser later restores them blank.
var restorations = 0

pub view Canvas(...canvas) {
  // When any canvas is restored, this is made afresh, and its on.mount runs again.
  <canvas key={@restorations} ...></canvas>
}

// The event doesn't bubble, so it's caught on its way down.
task watch_the_page {
  document.on_contextrestored(_ => @restorations += 1, capture: true)
}

// The page doesn't hear of a canvas that's off it, such as a sprite's.
pub fn watch_offscreen(image: HTMLCanvasElement) {
  image.on_contextrestored(_ => @restorations += 1)
}

// Paints what's wanted, and again whenever that changes. It never returns.
pub fn keep_painted<T: Equal + Copy + Owned>(wanted: fn() -> T, paint: fn(T)) {
  loop {
    painted = wanted()
    paint(painted)
    await until wanted() != painted
  }
}
