// The page.
import browser
import ./session

view Page() {
  <main>
    <canvas
      role="img"
      aria-label="A garden terrace above the sea."
      on.mount={await session.play(element)}
    ></canvas>
    if session.has_gpu == false { <p role="alert">"This page needs WebGPU."</p> }
  </main>
}
