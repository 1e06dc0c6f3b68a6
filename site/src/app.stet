import browser
import ./picture/scene
import ./run { Run }

var run = Run(:saturday, 1, is_demo: true)

fn animate(canvas: HTMLCanvasElement) {
  pen = canvas.get_context("2d") else return
  var last_frame = await Window.next_frame()
  loop {
    now = await Window.next_frame()
    _ = @run.advance(min(now - last_frame, 100.0) / 1000.0)
    last_frame = now
    scene.draw(pen, @run)
  }
}

view Page() {
  <main>
    <h1>"The Flying Splice"</h1>
    <canvas
      width="1200"
      height="620"
      role="img"
      aria-label="The press"
      on.mount={await animate(element)}
    ></canvas>
  </main>
}
