// The two panels in the sky: the title with the latest news, and the going rates.
import icons { Icon }
import extra/data_table { column }
import ../controls
import ../session
import ./toolbar { KindIcon }

pub view News() {
  <section class="panel news">
    <h1>"Bananas for Your Hat"</h1>
    <p>"The monkeys are learning what things are worth, and the crowd what to hold on to."</p>
    <ul aria-label="News">
      for headline in session.news {
        <li>
          if headline.gang is some(gang) {
            <span class="dot {gang.name}"></span>
          } else {
            <span class="dot"></span>
          }
          {headline.text}
        </li>
      }
    </ul>
  </section>
}

pub view Rates() {
  // In a small window, the table would hide too much of the terrace.
  var starts_open = Window.size().1 > 600
  live columns = [
    column("kind", "In bananas", sortable: false),
    column("flame", "Flame", sortable: false, cell_class: "flame"),
    column("jacaranda", "Jacaranda", sortable: false, cell_class: "jacaranda"),
    column("cassia", "Cassia", sortable: false, cell_class: "cassia"),
    column("held", "Held tightly", sortable: false, numeric: true),
  ]
  live table = data_table.table(session.rates, rate => rate.kind.name, @columns)

  <details class="panel rates" open={@starts_open}>
    <summary>"Going rates"</summary>
    <data_table.Table table={@table} label="Going rates" cards={false}>
      view cell(rate, field) {
        figure = @table.cell_text(rate, field)
        if field == "kind" {
          <button
            id="row-{rate.kind.name}"
            class="plain row-link"
            aria-label="{rate.kind.label} chart"
            aria-expanded={controls.chart == rate.kind}
            on.click={controls.toggle_chart(rate.kind)}
          >
            <KindIcon kind={rate.kind}/>
            {rate.kind.label}
          </button>
        } else {
          {if figure.is_empty() { "?" } else { figure }}
        }
      }
    </data_table.Table>
    <p><Icon name={icons.chart_scatter}/> "Tap a row to see its chart, or to start a craze."</p>
  </details>
}
