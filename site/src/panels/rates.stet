// The table of what each gang thinks things fetch. Each row opens a chart.
import icons { Icon }
import extra/data_table { column }
import ../controls
import ../session
import ../viewport
import ./kind_icon { KindIcon }

pub view Rates() {
  <Fold is_under_card={viewport.is_narrow and session.portrait is not none}>
    <Table/>
    <p><Icon name={icons.chart_scatter}/> "Tap a row to see its chart, or to start a craze."</p>
  </Fold>
}

// In a short window, or under a card, the table would hide too much of the terrace.
view Fold(is_under_card: Bool, children: view()) {
  var is_open = Window.size().1 > 600

  // When the card goes, so does any unfolding that was done under it.
  task make_room_for_card {
    run while is_under_card

    was_open = replace(edit @is_open, false)
    on_exit(() => { @is_open = was_open })
    await sleep(forever)
  }

  <details class="panel rates" open={@is_open}>
    <summary on.click.prevent={@is_open = not @is_open}>"Going rates"</summary>
    children()
  </details>
}

view Table() {
  live columns = [
    column("kind", "In bananas", sortable: false),
    column("flame", "Flame", sortable: false, cell_class: "flame"),
    column("jacaranda", "Jacaranda", sortable: false, cell_class: "jacaranda"),
    column("cassia", "Cassia", sortable: false, cell_class: "cassia"),
    column("held", "Held tightly", sortable: false, numeric: true),
  ]
  live table = data_table.table(session.rates, rate => rate.kind.name, @columns)

  <data_table.Table table={@table} label="Going rates" cards={false}>
    view cell(rate, field) {
      figure = @table.cell_text(rate, field)
      if field == "kind" {
        <button
          id="row-{rate.kind.name}"
          class="plain row-link"
          aria-label="{rate.kind.label} chart"
          aria-expanded={controls.sheet == :chart(rate.kind)}
          on.click={controls.toggle_sheet(:chart(rate.kind))}
        >
          <KindIcon kind={rate.kind}/>
          {rate.kind.label}
        </button>
      } else {
        {if figure.is_empty() { "?" } else { figure }}
      }
    }
  </data_table.Table>
}
