// Trims a list of contacts, a contact at a time.

import ../contact { Contact }
import ../fixed { Vector, cross, dot, half, minus, one, taxicab_length }

// Two normals count as alike if they're less than 60 degrees apart.
const alike = one * half

// Of two contacts that are closer than this and have alike normals, only one is kept.
const spacing = half

// The first few contacts are chosen to enclose as much area as they can, since that's what stops a
// body from tipping. Any more go in the widest gaps.
const outline_size = 4

// How a contact stands to those that have been kept so far. `gap` is the distance to the nearest.
data Standing {
  gap: Int = Int.max_value(),
  is_new_direction: Bool = true,
  is_redundant: Bool = false,
}

// Returns the deepest contact first. After it come the deepest that push in other directions, and
// then those that are spread furthest. The contacts have to be those of one pair of bodies.
pub fn trim(contacts: [Contact], limit: Int) -> List<Contact> {
  deepest = contacts.find_max_by(contact => contact.depth) else return []
  var kept: List<Contact> = [contacts[deepest]]
  var standings = List.filled(contacts.size, Standing {})
  while kept.size < limit {
    next = choose_next(contacts, edit standings, kept) else break
    kept.push(contacts[next])
  }

  kept
}

// Brings the standings up to date with the last contact that was kept, and returns the position of
// the best one to add. The earliest wins a tie.
fn choose_next(contacts: [Contact], edit standings: [Standing], kept: [Contact]) -> Int? {
  latest = kept[kept.size - 1]
  var best: Int? = none, best_score = (false, -1)
  for i, contact in contacts {
    edit standing = standings[i]
    standing.update(contact, latest)
    if standing.is_redundant { continue }
    score = if standing.is_new_direction {
      (true, contact.depth)
    } else {
      (false, spread(contact.point, standing.gap, kept))
    }

    if score > best_score { (best, best_score) = (i, score) }
  }

  best
}

inline fn Standing.update(edit self, contact: Contact, kept: Contact) {
  distance = taxicab_length(minus(contact.point, kept.point))
  @gap = min(@gap, distance)
  if dot(contact.normal, kept.normal) > alike {
    @is_new_direction = false
    if distance < spacing { @is_redundant = true }
  }
}

// The areas of the triangles that a point makes with the kept ones, with its gap to decide among
// points in a line. Taxicab lengths need no square root, and rank areas in one plane correctly.
inline fn spread(point: Vector, gap: Int, kept: [Contact]) -> Int {
  if kept.size >= outline_size { return gap }
  var score = gap * (one / 8)
  for i, a in kept {
    for b in kept[..i] {
      score += taxicab_length(cross(minus(a.point, point), minus(b.point, point)))
    }
  }

  score
}
