// The row of tools along the bottom of the window, and the key or the chart that opens above it.
import icons { Icon }
import ../controls { Tool }
import ../session
import ./chart { Chart }
import ./kind_icon { KindIcon }
import ./legend { Legend }

pub view Toolbar() {
  <footer class="toolbar">
    // A press on any button hides this. So it keeps its room, and nothing moves before the click.
    <p class="hint" style.visibility={if controls.is_aiming { "visible" } else { "hidden" }}>
      "The arrows aim, Enter taps, and + and - zoom."
    </p>
    if session.craze_notice is some(notice) {
      <p class="craze" role="timer"><Icon name={icons.sparkles}/> {notice}</p>
    }
    if controls.sheet == :legend { <Legend on.close={close_key()}/> }
    if session.plot is some(plot) and controls.sheet == :chart(plot.kind) { <Chart plot={plot}/> }
    <p class="hint">{controls.tool.hint()}</p>
    <div class="panel buttons" role="group" aria-label="Tools">
      for index, tool in controls.tools key index {
        <button
          class="plain"
          data-tip={tool.label()}
          data-tip-keys="{index + 1}"
          aria-pressed={controls.tool == tool}
          on.click={controls.choose(tool)}
        >
          <ToolIcon tool={tool}/>
          <span>{tool.label()}</span>
        </button>
      }
      <button
        class="plain apart"
        data-tip="Pause"
        data-tip-keys="P"
        aria-pressed={controls.is_paused}
        on.click={controls.toggle_pause()}
      >
        <Icon name={icons.pause}/>
        <span>"Pause"</span>
      </button>
      <button
        class="plain"
        data-tip="Four times as fast"
        data-tip-keys="F"
        aria-pressed={controls.is_fast}
        on.click={controls.toggle_fast()}
      >
        <Icon name={icons.fast_forward}/>
        <span>"Faster"</span>
      </button>
      <button
        id="key-button"
        class="plain"
        data-tip="What the signs mean"
        data-tip-keys="K"
        aria-pressed={controls.sheet == :legend}
        on.click={controls.toggle_sheet(:legend)}
      >
        <Icon name={icons.info}/>
        <span>"Key"</span>
      </button>
    </div>
  </footer>
}

// The key's own button goes with it, so the focus returns to the one that opens it.
fn close_key() {
  controls.close_sheet()
  Window.focus("key-button")
}

view ToolIcon(tool: Tool) {
  match tool {
    :look => <Icon name={icons.search}/>
    :clap => <Icon name={icons.hand}/>
    :stock => <Icon name={icons.banana}/>
    :give(kind) => <KindIcon kind={kind}/>
  }
}
