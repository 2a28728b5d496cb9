// A horse's name as it's shown everywhere: after the color of its coat, and with a heart if it
// needs company.
import icons { Icon }
import ../../share/yard { Horse }

pub view HorseMark(horse: Horse) {
  <span class="horse-mark">
    <span class="swatch coat-{horse.coat.name}"></span>
    <span class="horse-name">{horse.name}</span>
    if horse.needs_company {
      <span class="needs-company" role="img" aria-label="needs company" title="Needs company">
        <Icon name={icons.heart}/>
      </span>
    }
  </span>
}
