// Turns a braid that has been laid out into shapes: a sleeve for each band, and strands of cable.
import ./braid { Bundle, Column, Link, Place, Role }
import ./ribbons { Ribbon }
import ./stacking { height_of, room_below }
import ./axis

const cable_radius = 5.5
const hollow_radius = 3.0

// A sleeve reaches this far above its first cable, which leaves room for the band's name.
const sleeve_head = 23
const sleeve_hem = 10

pub data Sleeve { band: Text, ribbon: Ribbon }

// A cable is solid in a band, dotted in none, and hollow in a hidden one. It swings between those
// where its player moves or forks.
pub type Kind = solid | dotted | hollow | moving | forking

// `hollow_at` has those of its columns in which the strand stands for hidden bands. `twin` tells
// apart a player's strands of one kind that have the same columns.
pub data Strand {
  player: Text,
  kind: Kind,
  ribbon: Ribbon,
  hollow_at: List<Int> = [],
  twin: Int = 0,
}

pub data Drawing { height: F64 = 0.0, sleeves: List<Sleeve> = [], strands: List<Strand> = [] }

// Shapes are listed by name and not by height, so two layouts of one braid match shape for shape.
pub fn draw(columns: [Column]) -> Drawing {
  bottoms = columns.flat_map(column => column.bundles.map(it => it.top + room_below(it)))
  strands = keeping_place(columns, :dotted, :dotted)
    + keeping_place(columns, :hollow, :hollow)
    + keeping_place(columns, :band, :solid)
    + swings(columns)
  Drawing {
    height: F64(bottoms.max() else 0),
    sleeves: sleeves(columns),
    strands: numbered(strands),
  }
}

fn numbered(take strands: List<Strand>) -> List<Strand> {
  var taken = Set<(Text, Kind, (Int, Int), Int)>()
  for edit strand in strands {
    while not taken.add(strand.identity()) { strand.twin += 1 }
  }

  strands
}

// What makes a strand the same one in another pose, though a long gap may have come or gone.
pub fn Strand.identity(self) -> (Text, Kind, (Int, Int), Int) {
  (@player, @kind, @ribbon.columns(), @twin)
}

fn sleeves(columns: [Column]) -> List<Sleeve> {
  var found = Map<Place, Ribbon>()
  for at, column in columns {
    for bundle in column.bundles.sorted_by(it => (it.place.name[..], it.place.since)) {
      if bundle.place.role != :band { continue }
      lowest = bundle.top + (bundle.players.size - 1) * stacking.cable_pitch
      edit ribbon = found.get_or_insert(bundle.place, Ribbon { first: at })
      ribbon.extend(F64(bundle.top - sleeve_head), F64(lowest + sleeve_hem))
    }
  }

  found.map((place, ribbon) => Sleeve { band: place.name, ribbon })
}

// The strands along which a player keeps one place.
fn keeping_place(columns: [Column], role: Role, kind: Kind) -> List<Strand> {
  var found = List<Strand>(), latest = Map<(Place, Text), Int>()
  for at, column in columns {
    for bundle in column.bundles.sorted_by(it => (it.place.name[..], it.place.since)) {
      if bundle.place.role != role { continue }
      for player in bundle.players.sorted() {
        seat = (bundle.place, player)
        if not (latest.get(seat) is some(index) and found[index].ribbon.last() == at - 1) {
          latest[seat] = found.size
          found.push(Strand { player, kind, ribbon: Ribbon { first: at } })
        }

        found[latest[seat]].pass_through(bundle)
      }
    }
  }

  found
}

fn swings(columns: [Column]) -> List<Strand> {
  var found = List<Strand>()
  for at, column in columns {
    for link in column.links {
      if link.from == link.to { continue }
      kind = swing_kind(link, column.links)
      var strand = Strand { player: link.player, kind, ribbon: Ribbon { first: at - 1 } }
      strand.pass_through(columns[at - 1].bundle_at(link.from))
      strand.pass_through(column.bundle_at(link.to))
      found.push(strand)
    }
  }

  found
}

fn swing_kind(link: Link, links: [Link]) -> Kind {
  branches = links.count(other => other.player == link.player and other.from == link.from)
  if branches > 1 { :forking } else { :moving }
}

// In no band, a cable thins to a thread.
fn Strand.pass_through(edit self, bundle: Bundle) {
  middle = F64(height_of(bundle, @player))
  radius = match bundle.place.role {
    :band => cable_radius
    :hollow => hollow_radius
    :dotted | :stem => 0.0
  }

  @ribbon.extend(middle - radius, middle + radius)
  if bundle.place.role == :hollow { @hollow_at.push(@ribbon.last()) }
}

pub fn Strand.outline(self, slots: [axis.Slot]) -> Text {
  match @kind {
    :solid | :dotted | :hollow => @ribbon.outline(slots)
    :moving | :forking => @ribbon.swing_outline(slots)
  }
}

// A frame on the way to another layout of the same braid. A different braid is shown at once,
// and so are the strands across a long gap that's no longer left out.
pub fn Drawing.toward(self, take target: Drawing, share: F64) -> Drawing {
  if share >= 1.0 or @footprints() != target.footprints() { return target }
  for i, sleeve in @sleeves { target.sleeves[i].ribbon.pull_back(sleeve.ribbon, share) }
  starts = Map.of(@strands, it => (it.identity(), it.ribbon))
  for edit strand in target.strands {
    if starts.get(strand.identity()) is some(start) { strand.ribbon.pull_back(start, share) }
  }

  target.height = ribbons.between(@height, target.height, share)
  target
}

fn Drawing.footprints(self) -> (List<(Int, Int)>, List<(Int, Int)>) {
  solid = @strands.filter(it => it.kind == :solid)
  (@sleeves.map(it => it.ribbon.columns()), solid.map(it => it.ribbon.columns()))
}
