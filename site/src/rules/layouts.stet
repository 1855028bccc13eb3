// The nine holes, as the course's designer drew them, in meters.
import ./geometry { Vector, at }
import ./tree { Species, Tree }
import ./water { Pool }

pub data Layout {
  name: Text,
  par: Int,
  // The middle of the fairway runs from the tee through these. The last is the basket.
  bends: List<Vector>,
  half_width: F64,
  pools: List<Pool> = [],
  // The trees that stand in the fairway itself.
  sentries: List<Tree> = [],
}

fn pool(x: F64, y: F64, radius: Int) -> Pool {
  Pool { center: at(x, y).spot(), radius: radius * 100 }
}

fn sentry(species: Species, x: F64, y: F64) -> Tree {
  Tree { place: at(x, y), species, height: 11.0 }
}

pub const layouts: List<Layout> = [
  Layout {
    name: "First Light",
    par: 3,
    half_width: 11.0,
    bends: [at(0.0, 28.0), at(-3.0, 56.0)],
    pools: [pool(15.0, 30.0, 7), pool(18.0, 39.0, 6)],
    sentries: [sentry(:birch, -8.0, 33.0)],
  },
  Layout {
    name: "Crooked Elbow",
    par: 3,
    half_width: 8.0,
    bends: [at(3.0, 38.0), at(-19.0, 66.0)],
  },
  Layout {
    name: "Heron Pond",
    par: 3,
    half_width: 12.0,
    bends: [at(-3.0, 32.0), at(2.0, 64.0)],
    pools: [pool(1.0, 36.0, 12), pool(12.0, 44.0, 9), pool(-8.0, 29.0, 7), pool(17.0, 55.0, 6)],
  },
  Layout {
    name: "The Long Aisle",
    par: 4,
    half_width: 8.0,
    bends: [at(-2.0, 50.0), at(5.0, 95.0), at(0.0, 132.0)],
    sentries: [sentry(:pine, 3.0, 62.0), sentry(:birch, -1.0, 106.0)],
  },
  Layout {
    name: "Three Sisters",
    par: 3,
    half_width: 14.0,
    bends: [at(0.0, 35.0), at(0.0, 70.0)],
    sentries: [sentry(:oak, 0.0, 33.0), sentry(:oak, -4.5, 41.0), sentry(:oak, 3.0, 47.0)],
  },
  Layout {
    name: "Otter's Bend",
    par: 4,
    half_width: 10.0,
    bends: [at(-6.0, 48.0), at(8.0, 88.0), at(36.0, 108.0)],
    pools: [pool(12.0, 48.0, 11), pool(19.0, 63.0, 13), pool(28.0, 79.0, 12), pool(38.0, 92.0, 8)],
  },
  Layout {
    name: "The Serpent",
    par: 3,
    half_width: 7.0,
    bends: [at(-2.0, 22.0), at(7.0, 54.0), at(-2.0, 80.0)],
  },
  Layout {
    name: "Castaway",
    par: 3,
    half_width: 13.0,
    bends: [at(0.0, 25.0), at(0.0, 54.0)],
    pools: [
      pool(0.0, 34.0, 10), pool(-13.0, 41.0, 8), pool(13.0, 41.0, 8), pool(-18.0, 54.0, 8),
      pool(18.0, 54.0, 8), pool(-13.0, 67.0, 8), pool(13.0, 67.0, 8), pool(0.0, 72.0, 8),
    ],
  },
  Layout {
    name: "Homeward",
    par: 5,
    half_width: 10.0,
    bends: [at(4.0, 60.0), at(-20.0, 118.0), at(-8.0, 178.0)],
    pools: [pool(-17.0, 82.0, 8), pool(-5.0, 86.0, 7), pool(6.0, 92.0, 7), pool(6.0, 170.0, 8)],
    sentries: [sentry(:oak, -14.0, 140.0), sentry(:pine, -2.0, 44.0)],
  },
]
