// The icon for each kind of thing, as the tools, the card and the rates show it.
import icons { Icon }
import ../rules/kinds { Kind }

pub view KindIcon(kind: Kind) {
  match kind {
    :balloon => <Icon name={icons.balloon}/>
    :parasol => <Icon name={icons.umbrella}/>
    :spectacles => <Icon name={icons.glasses}/>
    :camera => <Icon name={icons.camera}/>
    :crown => <Icon name={icons.crown}/>
    :hat => <SunHat/>
  }
}

// The set of icons has no sun hat, so this one is drawn in the same style.
view SunHat() {
  <svg
    viewBox="0 0 24 24"
    fill="none"
    stroke="currentColor"
    stroke-width="2"
    stroke-linecap="round"
    aria-hidden="true"
  >
    <path d="M7 13v-2a5 5 0 0 1 10 0v2c-3 1.3-7 1.3-10 0z"/>
    <path d="M7 12c-3 .6-5 1.7-5 3 0 2 4.5 3.5 10 3.5S22 17 22 15c0-1.3-2-2.4-5-3"/>
  </svg>
}
