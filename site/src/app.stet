// The page: the terrace fills the window, with a few panels over it.
import widgets/shortcuts { Command }
import widgets/toasts
import widgets/tooltips
import ./controls { Tool }
import ./life/troop
import ./panels/card { Card }
import ./panels/news { News }
import ./panels/rates { Rates }
import ./panels/toolbar { Toolbar }
import ./rules/ledger { Ledger }
import ./rules/prices { Memory }
import ./rules/wariness { Wariness }
import ./session
import ./stage { Stage }
import ./touches
import ./viewport
import ./webgpu

// Whatever is added to the page, only a monkey's own turn pays, eats or learns a price.
claim never uses Ledger.exchange except [troop.step]
claim never uses Ledger.eat except [troop.step]
claim never uses Memory.remember except [troop.step]

// Only a gift puts anyone at ease, so that never happens in a world that's left alone.
claim never uses Wariness.ease except [touches.give]

type Shortcut = choose(Tool) | pause | faster | key

const tool_commands = List.filled_by(controls.tools.size, index => Command {
  id: Shortcut.choose(controls.tools[index]),
  label: controls.tools[index].label(),
  keys: "{index + 1}",
})

const commands = tool_commands + [
  Command { id: :pause, label: "Pause", keys: "p" },
  Command { id: :faster, label: "Faster", keys: "f" },
  Command { id: :key, label: "Key", keys: "k" },
]

fn run(shortcut: Shortcut) {
  match shortcut {
    :choose(tool) => controls.choose(tool)
    :pause => controls.toggle_pause()
    :faster => controls.toggle_fast()
    :key => controls.toggle_sheet(:legend)
  }
}

view Page() {
  var listener = shortcuts.Listener()

  <main
    class="light"
    class.narrow={viewport.is_narrow}
    on.keydown={
      if @listener.press(event, commands) is some(shortcut) and not event.repeat { run(shortcut) }
      if event.key == "Escape" { controls.close_sheet() }
    }
  >
    <Stage/>
    if webgpu.has_gpu == false {
      <p class="panel no-gpu" role="alert">"This page needs WebGPU."</p>
    }
    if session.portrait is some(shown) {
      <Card shown={shown} on.close={session.look_away()}/>
    } else {
      <News/>
    }
    <Rates/>
    <Toolbar/>
    <toasts.ToastList/>
    <tooltips.Tooltips/>
  </main>
}
