// The title, with the latest news.
import ../life/world { World }
import ./report { Headline }

const headlines_shown = 4

// The newest comes first.
var headlines: List<Headline> = []

// Takes in whatever has happened since it was last called.
pub fn gather(world: World) {
  for headline in report.headlines(world, @headlines.first()?.id else 0) {
    @headlines.insert(0, headline)
    @headlines.truncate(headlines_shown)
  }
}

pub view News() {
  <section class="panel corner news">
    <h1>"Bananas for Your Hat"</h1>
    <p>"The monkeys are learning what things are worth, and the crowd what to hold on to."</p>
    <ul aria-label="News">
      for headline in @headlines {
        <li>
          if headline.gang is some(gang) {
            <span class="dot {gang.name}"></span>
          } else {
            <span class="dot"></span>
          }
          {headline.text}
        </li>
      }
    </ul>
  </section>
}
