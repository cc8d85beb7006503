// The table of what each gang thinks things fetch. Each row opens a chart.
import icons { Icon }
import extra/data_table { column }
import ../controls
import ../session
import ./kind_icon { KindIcon }

// The windows that have no room for the rates beside a card. style.css has the same query.
const narrow = "(width < 560px), (width <= 760px) and (height > 500px)"

pub view Rates() {
  // In a small window, or under a card, the table would hide too much of the terrace.
  var is_open = Window.size().1 > 600
  var is_open_under_card = false
  var is_narrow = Window.matches_media(narrow)
  live is_under_card = @is_narrow and session.portrait is not none
  live columns = [
    column("kind", "In bananas", sortable: false),
    column("flame", "Flame", sortable: false, cell_class: "flame"),
    column("jacaranda", "Jacaranda", sortable: false, cell_class: "jacaranda"),
    column("cassia", "Cassia", sortable: false, cell_class: "cassia"),
    column("held", "Held tightly", sortable: false, numeric: true),
  ]
  live table = data_table.table(session.rates, rate => rate.kind.name, @columns)

  task follow_window {
    loop {
      await Window.wait_for(["resize"])
      @is_narrow = Window.matches_media(narrow)
    }
  }

  task fold_for_next_card {
    run while not @is_under_card

    @is_open_under_card = false
  }

  fn toggle() {
    if @is_under_card {
      @is_open_under_card = not @is_open_under_card
    } else {
      @is_open = not @is_open
    }
  }

  <details class="panel rates" open={if @is_under_card { @is_open_under_card } else { @is_open }}>
    <summary on.click.prevent={toggle()}>"Going rates"</summary>
    <data_table.Table table={@table} label="Going rates" cards={false}>
      view cell(rate, field) {
        figure = @table.cell_text(rate, field)
        if field == "kind" {
          <button
            id="row-{rate.kind.name}"
            class="plain row-link"
            aria-label="{rate.kind.label} chart"
            aria-expanded={controls.chart == rate.kind}
            on.click={controls.toggle_chart(rate.kind)}
          >
            <KindIcon kind={rate.kind}/>
            {rate.kind.label}
          </button>
        } else {
          {if figure.is_empty() { "?" } else { figure }}
        }
      }
    </data_table.Table>
    <p><Icon name={icons.chart_scatter}/> "Tap a row to see its chart, or to start a craze."</p>
  </details>
}
