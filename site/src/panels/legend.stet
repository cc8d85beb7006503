// The key, which shows each sign of the picture and says what it means.
import colors { Color }
import icons { Icon }
import shading { Rgb }
import ../picture/belongings
import ../picture/bubbles
import ../picture/fruit
import ../picture/plants

table Sign | title: Str            | meaning: Str {
  asked    | "Pale bananas"        | "on a tag are asked for, and not yet offered."
  offered  | "Yellow bananas"      | "are on offer. Any extra sit on top of the tag."
  refusals | "Red dots"            | "count the most offers that the thief will still refuse."
  thread   | "A pink thread"       | "joins an owner to the monkey that has their thing."
  alarm    | "A red “!”"           | "marks an owner who's after a stolen thing."
  ring     | "A ring under a tree" | "keeps the crowd off, and grows as its gang wins."
  sparkle  | "A sparkle"           | "marks a thing whose worth a craze is raising."
}

pub view Legend(on.close) {
  <section class="panel legend" aria-label="Key to the signs">
    <h2>"What the signs mean"</h2>
    <button class="plain" aria-label="Close the key" on.click={on.close()}>
      <Icon name={icons.x}/>
    </button>
    <ul>
      for sign in Sign.all {
        <li>
          <Sample sign={sign}/>
          <span><b>{sign.title}</b> " {sign.meaning}"</span>
        </li>
      }
    </ul>
  </section>
}

// Each is drawn on a patch of lawn, in the picture's own colors.
view Sample(sign: Sign) {
  <svg viewBox="0 0 44 32" stroke-linecap="round" aria-hidden="true">
    match sign {
      :asked => <Tag offered={0} refusals={0}/>
      :offered => <Tag offered={3} refusals={0}/>
      :refusals => <Tag offered={0} refusals={3}/>
      :thread => for index, color in [bubbles.slate, bubbles.thread_color] key index {
        <g
          fill={paint(color)}
          stroke={paint(color)}
          stroke-width={if index == 0 { 5.5 } else { 2.5 }}
        >
          <path d="M7 20Q22 6 37 20" fill="none"/>
          <circle cx="7" cy="20" r="2"/>
          <circle cx="37" cy="20" r="2"/>
        </g>
      }
      :alarm => {
        <circle cx="22" cy="16" r="11" fill={paint(bubbles.alarm)}/>
        <path d="M22 10v6m0 6v.1" stroke={paint(bubbles.paper)} stroke-width="3.6"/>
      }
      :ring => <ellipse
        cx="22"
        cy="16"
        rx="17"
        ry="11"
        fill="rgb(0 0 0 / 0.1)"
        stroke={paint(plants.color_of(:flame))}
        stroke-width="2.5"
        stroke-dasharray="3 4.4"
      />
      :sparkle => <path
        d="M16 3l3 8l8 3l-8 3l-3 8l-3-8l-8-3l8-3zM33 15l2 5l5 2l-5 2l-2 5l-2-5l-5-2l5-2z"
        fill={paint(belongings.sparkle)}
        stroke={paint(belongings.sparkle_edge)}
        stroke-width="1.2"
      />
    }
  </svg>
}

// A tag that asks for three bananas.
view Tag(offered: Int, refusals: Int) {
  <rect
    x="4"
    y="4"
    width="36"
    height="21"
    rx="3"
    fill={paint(bubbles.paper)}
    stroke={paint(plants.color_of(:flame))}
    stroke-width="1.5"
  />
  for index in 0..3 {
    <path
      d="M{14 + index * 10} 7.5c4 7 0 13-7 14c4-4 6-8 7-14z"
      fill={paint(if index < offered { fruit.yellow } else { bubbles.not_offered })}
      stroke={paint(if index < offered { bubbles.slate } else { bubbles.not_offered })}
      stroke-width="0.7"
    />
  }
  for index in 0..refusals {
    <circle
      cx={14 + index * 8}
      cy="26"
      r="3.2"
      fill={paint(bubbles.alarm)}
      stroke={paint(bubbles.paper)}
    />
  }
}

fn paint(color: Rgb) -> Color {
  shown = color.to_srgb()
  colors.rgb(byte(shown.r), byte(shown.g), byte(shown.b))
}

fn byte(channel: F32) -> u8 { u8((channel * 255).round().to_int_clamped(0, 255)) }
