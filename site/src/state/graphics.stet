// When the browser's graphics are reset, it wipes each canvas and its pen, and later restores them
// blank. A view puts this count in its canvases' keys, so that they're made and painted afresh.
import browser

pub var restorations = 0

pub fn watch(canvas: HTMLCanvasElement) { canvas.on_contextrestored(_ => @restorations += 1) }
