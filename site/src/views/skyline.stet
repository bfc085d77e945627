// The night sky and the city behind the tower.
import random

const width = 1600
const height = 900

// Each star is a line of no length, which its round ends make into a dot.
fn stars(count: Int, seed: Int) -> Text {
  var rng = random.new(seed), path = ""
  for _ in 0..count {
    path.add("M{rng.below(width)} {rng.below(height * 2 / 3)}h0")
  }

  path
}

data City { outline: Text = "", windows: Text = "" }

fn city_of(tallest: Int, seed: Int) -> City {
  var rng = random.new(seed), city = City {}, left = 0
  while left < width {
    (wide, tall) = (rng.between(44, 90), rng.between(tallest / 3, tallest))
    city.outline.add("M{left} {height}v-{tall}h{wide}v{tall}Z")
    for _ in 0..tall / 25 {
      x = left + 8 + 12 * rng.below(wide / 12 - 1)
      y = height - tall + 10 + 15 * rng.below(tall / 15)
      city.windows.add("M{x} {y}h4v6h-4Z")
    }

    left += wide + rng.below(6)
  }

  city
}

const faint_stars = stars(130, 1)
const bright_stars = stars(24, 2)
const far_city = city_of(250, 3)
const near_city = city_of(130, 4)

pub view Skyline() {
  <svg viewBox="0 0 {width} {height}" preserveAspectRatio="xMidYMax slice" aria-hidden="true">
    <path class="stars" d={faint_stars} stroke-width="1.4"/>
    <path class="stars" d={bright_stars} stroke-width="2.4"/>
    <path d={far_city.outline} fill="#32245a"/>
    <path d={far_city.windows} fill="#ffd98a" opacity="0.16"/>
    <path d={near_city.outline} fill="#221a47"/>
    <path d={near_city.windows} fill="#ffd98a" opacity="0.3"/>
  </svg>
}
