// The page: the terrace fills the window, with a few panels over it.
import browser
import shading { vec2 }
import widgets/shortcuts { Command }
import widgets/toasts
import ./controls { Tool }
import ./panels/toolbar { Toolbar }
import ./session

type Shortcut = choose(Tool) | pause | faster

const commands = List.filled_by(controls.tools.size, index => Command {
  id: Shortcut.choose(controls.tools[index]),
  label: controls.tools[index].label(),
  keys: "{index + 1}",
})
  + [
    Command { id: :pause, label: "Pause", keys: "p" },
    Command { id: :faster, label: "Faster", keys: "f" },
  ]

fn run(shortcut: Shortcut) {
  match shortcut {
    :choose(tool) => controls.choose(tool)
    :pause => controls.toggle_pause()
    :faster => controls.toggle_fast()
  }
}

view Page() {
  var listener = shortcuts.Listener()

  <main
    class="light"
    on.keydown={if @listener.press(event, commands) is some(shortcut) { run(shortcut) }}
  >
    <canvas
      role="img"
      aria-label="A garden terrace above the sea, where monkeys steal from a crowd and trade for fruit."
      on.mount={await session.play(element)}
      on.pointerdown={session.tap(vec2(F32(event.x / event.width), F32(event.y / event.height)))}
    ></canvas>
    if session.has_gpu == false {
      <p class="panel no-gpu" role="alert">"This page needs WebGPU."</p>
    }
    <Toolbar/>
    <toasts.ToastList/>
  </main>
}
