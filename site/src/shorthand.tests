// Lets a test write a scene in a line or two.
import ./dates { Month, When }
import ./scene { Scene }
import ./stints { Stint, Typed }

// In "Gulls: Ann Bo, 1980, Jun 1984", Ann and Bo each have that stint. Semicolons separate several.
pub fn stints_of(lore: Str) -> List<Stint> {
  var found = List<Stint>()
  for line in lore.split(';') {
    if line.is_blank() { continue }
    (band, some(rest)) = line.cut(':') else panic("a colon follows the band")
    [players, from, to] = rest.split(',').list() else panic("two dates follow the players")
    for player in players.words() {
      found.push(Typed { player, band, from, to }.to_stint() catch _ { panic("that's no stint") })
    }
  }

  found
}

pub fn scene_of(lore: Str) -> Scene {
  var made = Scene { title: "Testville" }
  for stint in stints_of(lore) { _ = made.add(stint) }
  made
}

pub fn month(typed: Str) -> Month {
  When.parse(typed)?.first_month() else panic("that's no date")
}
