// The card for whoever the viewer is looking at.
import icons { Icon }
import ./kind_icon { KindIcon }
import ./portrait { Portrait }

pub view Card(shown: Portrait, on.close) {
  <section class="panel corner portrait" aria-label="Portrait">
    <h2>{shown.name} " " <small>{shown.about}</small></h2>
    <button class="plain" aria-label="Close" on.click={on.close()}><Icon name={icons.x}/></button>
    <p>{shown.doing}</p>
    <ul>
      for fact in shown.facts {
        <li><KindIcon kind={fact.kind}/> "{fact.kind.label}: {fact.text}"</li>
      }
      if shown.facts.is_empty() { <li>"Hasn't seen a trade yet."</li> }
    </ul>
  </section>
}
