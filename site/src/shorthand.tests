// Lets a test write a scene in a line or two.
import random
import ./dates { Month, When }
import ./scene { Scene }
import ./stints { Stint, Typed }

// In "Gulls: Ann Bo, 1980, Jun 1984", Ann and Bo each have that stint. Semicolons separate several.
// Cy_Moss is the one player Cy Moss.
pub fn stints_of(lore: Str) -> List<Stint> {
  var found = List<Stint>()
  for line in lore.split(';') {
    if line.is_blank() { continue }
    (band, some(rest)) = line.cut(':') else panic("a colon follows the band")
    [players, from, to] = rest.split(',').list() else panic("two dates follow the players")
    for word in players.words() {
      player = word.replace("_", " ")
      found.push(Typed { player, band, from, to }.to_stint() catch _ { panic("that's no stint") })
    }
  }

  found
}

pub fn scene_of(lore: Str) -> Scene {
  var made = Scene { title: "Testville" }
  for stint in stints_of(lore) { _ = made.add(stint) }
  made
}

// A town whose bands have five stints each, over fifty years. Players are of their own time. The
// larger the `pool` that a band draws from, the longer they wait between bands.
pub fn town_of(bands: Int, pool: Int = 40) -> Scene {
  var rng = random.new(7), made = Scene { title: "Bigtown" }
  for band in 0..bands {
    start = month("1965") + band * 600 / bands + rng.below(24)
    for _ in 0..5 {
      from = start + rng.below(2) * rng.below(24)
      player = "Player {band * 2 + rng.below(pool)}"
      (joined, left) = (exactly(from), exactly(from + 12 + rng.below(60)))
      _ = made.add(Stint {
        player,
        band: "Band {band}",
        instrument: :guitar,
        from: joined,
        to: left,
      })
    }
  }

  made
}

pub fn month(typed: Str) -> Month {
  When.parse(typed)?.first_month() else panic("that's no date")
}

// A stint for generated tests. There are few players, bands and years, so that they often collide.
pub data Sketch { player: u8, band: u8, start: u8, length: u8, opening: Opening, ending: Ending }

// How each end of the stint is dated. `as_opened` makes it a single month, or a single bare year.
pub type Opening = half_year | bare_year | any_month
pub type Ending = half_year | bare_year | months_later | as_opened | open

// This is March 1985, so a sketch may end before it, run past it, or not yet have begun.
pub const today: Month = 1985 * 12 + 2

pub fn sketched(sketches: [Sketch]) -> List<Stint> {
  sketches.map(it => Stint {
    player: "P{it.player % 7}",
    band: "B{it.band % 5}",
    instrument: :guitar,
    from: it.from(),
    to: it.to(),
  })
}

fn Sketch.from(self) -> When {
  half_year = month("1980") + 6 * Int(@start % 12)
  match @opening {
    :half_year => exactly(half_year)
    :bare_year => roughly(half_year)
    :any_month => exactly(month("1980") + @start % 72)
  }
}

fn Sketch.to(self) -> When? {
  first = @from().first_month()
  half_year_end = (first / 6 + @length % 6) * 6 + 5
  match @ending {
    :half_year => some(exactly(half_year_end))
    :bare_year => some(roughly(half_year_end))
    :months_later => some(exactly(first + @length % 14))
    :as_opened => some(@from())
    :open => none
  }
}

pub fn exactly(date: Month) -> When { When { year: date / 12, month: date % 12 + 1 } }
pub fn roughly(date: Month) -> When { When { year: date / 12 } }

test "sketches have bare years, single months and open ends" {
  dated = [
    (Opening.half_year, Ending.half_year), (:bare_year, :bare_year), (:bare_year, :as_opened),
    (:bare_year, :months_later), (:any_month, :as_opened), (:any_month, :open),
  ]

  sketches = dated.map(((opening, ending)) => {
    Sketch { player: 0, band: 0, start: 3, length: 2, opening, ending }
  })

  expect sketched(sketches).map(it => it.dates()) == [
    "Jul 1981 to Dec 1982",
    "1981 to 1982",
    "1981",
    "1981 to Mar 1981",
    "Apr 1980",
    "since Apr 1980",
  ]
}
