// The chart of what one kind of thing has fetched, with the button that starts or ends its craze.
import icons { Icon }
import ../controls
import ../life/terrace { Gang }
import ../rules/kinds { Kind, max_price }
import ../session
import ./plot as plots { Plot }

pub view Chart(plot: Plot) {
  <section
    class="panel chart"
    aria-label="Chart for {plot.kind.plural()}"
    tabindex="-1"
    autofocus
    on.keydown.escape={close(plot.kind)}
  >
    <header>
      <h2>"What {plot.kind.plural()} fetch"</h2>
      <button class="plain start" on.click={toggle_craze(plot)}>
        if plot.is_in_a_craze { "End the craze" } else { "Start a craze" }
      </button>
      <button class="plain" aria-label="Close the chart" on.click={close(plot.kind)}>
        <Icon name={icons.x}/>
      </button>
    </header>
    <Drawing plot={plot}/>
    <div class="notes">
      <p>{plot.sentence()}</p>
      <Meanings/>
    </div>
  </section>
}

fn toggle_craze(plot: Plot) {
  session.submit(if plot.is_in_a_craze { :end_craze } else { :start_craze(plot.kind) })
}

// The focus goes back to the row that opened it.
fn close(kind: Kind) {
  controls.close_sheet()
  Window.focus("row-{kind.name}")
}

// Places are percentages, so that the drawing stretches to any window while its marks don't.
fn across(plot: Plot, at: Int) -> F64 { 100.0 - F64(plot.until - at) * 100.0 / F64(plots.span) }
fn down(price: Int) -> F64 { 100.0 - F64(price) * 100.0 / F64(max_price) }

view Drawing(plot: Plot) {
  <div class="drawing">
    <svg role="img" aria-label="Prices in bananas, over the last 20 minutes">
      <Axes/>
      for index, level in plot.line key index {
        next = plot.line.get(index + 1)
        (left, right) = (across(plot, level.from), across(plot, next?.from else plot.until))
        height = down(level.worth)
        <line class="worth" x1="{left}%" x2="{right}%" y1="{height}%" y2="{height}%"/>
        if next is some(step) {
          <line class="worth" x1="{right}%" x2="{right}%" y1="{height}%" y2="{down(step.worth)}%"/>
        }
      }
      for index, mark in plot.marks key index {
        <svg class="mark" x="{across(plot, mark.at)}%" y="{down(mark.price)}%">
          match mark.outcome {
            :ransom(gang) => <circle class="{gang.name}" r="3.5"/>
            :failure => <Cross/>
          }
        </svg>
      }
    </svg>
  </div>
}

view Axes() {
  for price in 0..=max_price by 3 {
    <line class="rule" x2="100%" y1="{down(price)}%" y2="{down(price)}%"/>
    <text class="price" x="-7" y="{down(price)}%" dy="4">"{price}"</text>
  }
  <svg y="50%"><text transform="rotate(-90)" y="-25">"Bananas"</text></svg>
  for index, label in ["20 min ago", "15", "10", "5", "now"] key index {
    <line class="rule" x1="{index * 25}%" x2="{index * 25}%" y2="100%"/>
    <text x="{index * 25}%" y="100%" dy="17">{label}</text>
  }
}

view Cross() { <path d="M-3-3l6 6m0-6l-6 6"/> }

view Meanings() {
  <ul>
    <li>
      <svg viewBox="-6 -6 28 12" width="28" aria-hidden="true">
        for gang in Gang.all { <circle class="{gang.name}" cx={Int(gang) * 8} r="3.5"/> }
      </svg>
      "A ransom paid, by gang"
    </li>
    <li>
      <svg viewBox="-6 -6 12 12" width="12" aria-hidden="true"><Cross/></svg>
      "Asked in a failed haggle"
    </li>
    <li>
      <svg viewBox="0 0 18 12" width="18" aria-hidden="true">
        <path class="worth" d="M1 10h8v-8h8"/>
      </svg>
      "Usual worth, higher in a craze"
    </li>
  </ul>
}
