// Finds out whether the mesh can do without a link.
import graph { UnionFind }
import ./layout { Place }
import ./links { Link }
import ./penalty { Uptime }

// Whether the link joins one of these places to the rest of the village.
pub spec fn leads_out(link: Link, places: List<Place>) -> Bool {
  places.has(link.from) != places.has(link.to)
}

// Whether these places have a way out, other than `mesh[without]`, that's known to be working and
// in use.
pub spec fn has_way_out(places: List<Place>, mesh: [Link], without: Int, now: Uptime) -> Bool {
  any at in 0..mesh.size {
    at != without
      and leads_out(mesh[at], places)
      and mesh[at].heard is :in_this_run
      and mesh[at].words.up_until is some(end)
      and now < end
      and mesh[at].service is :in_use
  }
}

// However the village is divided in two, this link isn't all that joins the parts.
pub spec fn cuts_nobody_off(mesh: [Link], at: Int, now: Uptime) -> Bool {
  0 <= at < mesh.size and every places: List<Place> {
    if leads_out(mesh[at], places) { has_way_out(places, mesh, at, now) }
  }
}

// Whether other links that are carrying traffic join this one's ends.
pub fn has_way_round(mesh: [Link], at: Size, now: Uptime) -> Bool {
  require at < mesh.size
  claim result == cuts_nobody_off(mesh, at, now)

  var islands = UnionFind.new()
  for other, link in mesh {
    invariant every places: List<Place> {
      if not has_way_out(places, mesh, at, now) {
        every a: Place {
          every b: Place {
            if islands.smallest_in_set(a) == islands.smallest_in_set(b) {
              places.has(a) == places.has(b)
            }
          }
        }
      }
    }

    invariant every done in 0..other {
      if done != at and mesh[done].is_carrying(now) {
        islands.smallest_in_set(mesh[done].from) == islands.smallest_in_set(mesh[done].to)
      }
    }

    if other != at and link.is_carrying(now) { _ = islands.union(link.from, link.to) }
  }

  // If the ends are on different islands, then either island would be cut off.
  spec root = islands.smallest_in_set(mesh[at].from)
  spec island = range_list(0, 1 << 32)
    .map(n => Place(n))
    .filter(place => islands.smallest_in_set(place) == root)
  prove every place: Place {
    island.has(place) == (islands.smallest_in_set(place) == root)
  }

  prove not has_way_out(island, mesh, at, now)

  islands.find(mesh[at].from) == islands.find(mesh[at].to)
}
