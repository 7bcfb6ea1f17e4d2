// Draws a card as it will be printed.
import ../language { Language }
import ../order/cards { Face }

pub view CardFace(face: Face, language: Language) {
  // A browser that translated the page would respell the names.
  <div class="face paper-{face.paper.name}" lang={language.tag} translate="no">
    <div class="sheet">
      <Toran/>
      <div class="lines">
        for i, line in face.lines key i { <p class="line-{line.role.name}">{line.text}</p> }
      </div>
      <Rangoli petals={12 + 2 * Int(face.paper)}/>
    </div>
  </div>
}

// The garland of marigolds and mango leaves that's hung over a door.
view Toran() {
  <svg class="toran" viewBox="0 0 200 30" aria-hidden="true">
    for swag in 0..=5 {
      <g transform="translate({swag * 40} 0)">
        <path class="leaf" d="M0 13 C4 17 3 23 0 28 C-3 23 -4 17 0 13Z"/>
        for bead in 1..=3 { <circle class="marigold" cy={bead * 4} r="2.2"/> }
        for bead in 0..10 {
          <circle
            class="marigold"
            class.pale={bead % 2 == 1}
            cx={bead * 4}
            cy={1.5 + F64(bead * (10 - bead)) * 0.42}
            r="2.6"
          />
        }
      </g>
    }
  </svg>
}

// Half of a rangoli, which rises from the foot of the card.
view Rangoli(petals: Int) {
  <svg class="rangoli" viewBox="-100 -34 200 34" aria-hidden="true">
    for petal in 0..petals {
      <g transform="rotate({360.0 * F64(petal) / F64(petals)})">
        <path class="petal" d="M0 -31 C6 -25 4 -20 0 -17 C-4 -20 -6 -25 0 -31Z"/>
        <path class="solid" d="M0 -14 C2 -11 1 -8 0 -6 C-1 -8 -2 -11 0 -14Z"/>
        <circle class="solid" cy="-30" r="1" transform="rotate({180.0 / F64(petals)})"/>
      </g>
    }
    <circle r="16"/>
    <circle class="solid" r="3.5"/>
  </svg>
}
