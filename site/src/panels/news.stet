// The title, with the latest news.
import ../session

pub view News() {
  <section class="panel corner news">
    <h1>"Bananas for Your Hat"</h1>
    <p>"The monkeys are learning what things are worth, and the crowd what to hold on to."</p>
    <ul aria-label="News">
      for headline in session.news {
        <li>
          if headline.gang is some(gang) {
            <span class="dot {gang.name}"></span>
          } else {
            <span class="dot"></span>
          }
          {headline.text}
        </li>
      }
    </ul>
  </section>
}
