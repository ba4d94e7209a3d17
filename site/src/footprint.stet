// The picture of a print, which points along the line.
import ../../share/measures { Foot }
import ../../src/trail { Print }

pub type Look = named | unnamed | predicted

pub fn look_of(print: Print) -> Look {
  if print.name is none { :unnamed } else { :named }
}

pub view Footprint(foot: Foot, look: Look) {
  <svg class="footprint {foot.name} {look.name}" viewBox="0 0 40 32" aria-hidden="true">
    <path d="M3 16C3 12.5 6 10.5 9 8.8C14 6 21 3 28 2C26 6 22 9.5 18.5 12.3C25 11.8 33 13 38 16C33 19 25 20.2 18.5 19.7C22 22.5 26 26 28 30C21 29 14 26 9 23.2C6 21.5 3 19.5 3 16Z"/>
  </svg>
}
