// The ground that the base stands on. It's only scenery, and each shift has its own craters.
import random

const width = 1200
const height = 800

// The editor and every made shift have the same ground.
pub const made_seed = 100

data Crater { x: Int, y: Int, radius: Int }

fn craters(seed: Int) -> List<Crater> {
  var rng = random.new(u64(seed)), found = List<Crater>()
  for largest in [110, 70, 60, 40, 40, 30] + List.filled(14, 20) + List.filled(50, 6) {
    crater = Crater {
      x: rng.below(width),
      y: rng.below(height),
      radius: largest / 2 + rng.below(largest / 2),
    }

    if not found.any(other => overlap(crater, other)) { found.push(crater) }
  }

  found
}

fn overlap(a: Crater, b: Crater) -> Bool {
  (a.x - b.x).pow(2) + (a.y - b.y).pow(2) < (a.radius + b.radius + 8).pow(2)
}

pub view Surface(seed: Int) {
  <svg
    class="surface"
    viewBox="0 0 {width} {height}"
    preserveAspectRatio="xMidYMid slice"
    aria-hidden="true"
  >
    for i, crater in craters(seed) key i {
      <g transform="translate({crater.x} {crater.y}) scale({crater.radius})">
        <circle class="rim" r="1.12"/>
        <circle class="bowl" r="1"/>
        <path
          class="shade"
          d="M 0.707 -0.707 A 1 1 0 0 0 -0.707 0.707 A 1.25 1.25 0 0 1 0.707 -0.707"
        />
      </g>
    }
  </svg>
}
