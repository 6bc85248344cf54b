// Lets a test write a scene in a line or two.
import ./dates { Month, When }
import ./scene { Scene }
import ./stints { Stint, Typed }

// In "Gulls: Ann Bo, 1980, Jun 1984", Ann and Bo each have that stint. Semicolons separate several.
// Cy_Moss is the one player Cy Moss.
pub fn stints_of(lore: Str) -> List<Stint> {
  var found = List<Stint>()
  for line in lore.split(';') {
    if line.is_blank() { continue }
    (band, some(rest)) = line.cut(':') else panic("a colon follows the band")
    [players, from, to] = rest.split(',').list() else panic("two dates follow the players")
    for word in players.words() {
      player = word.replace("_", " ")
      found.push(Typed { player, band, from, to }.to_stint() catch _ { panic("that's no stint") })
    }
  }

  found
}

pub fn scene_of(lore: Str) -> Scene {
  var made = Scene { title: "Testville" }
  for stint in stints_of(lore) { _ = made.add(stint) }
  made
}

pub fn month(typed: Str) -> Month {
  When.parse(typed)?.first_month() else panic("that's no date")
}

// A stint for generated tests. There are few players, bands and years, so that they often collide.
pub data Sketch { player: u8, band: u8, start: u8, length: u8 }

pub fn sketched(sketches: [Sketch]) -> List<Stint> {
  sketches.map(it => Stint {
    player: "P{it.player % 7}",
    band: "B{it.band % 5}",
    instrument: :guitar,
    from: half_year(it.start % 12, 1),
    to: half_year(it.start % 12 + it.length % 6, 6),
  })
}

fn half_year(count: Int, month_in_half: Int) -> When {
  When { year: 1980 + count / 2, month: count % 2 * 6 + month_in_half }
}
