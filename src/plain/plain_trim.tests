// Trims a list of contacts, a contact at a time.

import ../contact { Contact }
import ../fixed { Vector, cross, dot, half, minus, one, taxicab_length }
import ./plain_touch { tolerance }

// Two normals count as alike if they're less than 60 degrees apart.
const alike = one * half

// Of two contacts that are closer than this and have alike normals, only one is kept.
const spacing = half

// The first few contacts are chosen to enclose as much area as they can, since that's what stops a
// body from tipping. Any more go in the widest gaps.
const outline_size = 4

// How a contact stands to those that have been kept so far. `gap` is the distance to the nearest.
data Standing {
  gap: Int = Int.max_value(),
  is_new_direction: Bool = true,
  is_redundant: Bool = false,
}

// Returns the deepest contact first. After it come the deepest that push in other directions, and
// then those that are spread furthest. But one with no depth that points another way than the
// deepest never takes a deeper one's place. The contacts have to be those of one pair of bodies.
pub fn trim(contacts: [Contact], limit: Int) -> List<Contact> {
  deepest = contacts.find_max_by(contact => contact.depth) else return []
  var kept: List<Contact> = [contacts[deepest]]
  var standings = List.filled(contacts.size, Standing {})
  while kept.size < limit {
    next = choose_next(contacts, edit standings, kept) else break
    kept.push(contacts[next])
  }

  kept
}

// Brings the standings up to date with the last contact that was kept, and returns the position of
// the best one to add. The earliest wins a tie.
fn choose_next(contacts: [Contact], edit standings: [Standing], kept: [Contact]) -> Int? {
  for i, contact in contacts { standings[i].update(contact, kept[kept.size - 1]) }
  has_deeper =
    contacts.size.any_below(i => has_depth(contacts[i]) and not standings[i].is_redundant)
  var best: Int? = none, best_score = (false, -1)
  for i, contact in contacts {
    standing = standings[i]
    is_grazing = not has_depth(contact) and dot(contact.normal, kept[0].normal) <= alike
    if standing.is_redundant or (is_grazing and has_deeper) { continue }
    score = if standing.is_new_direction {
      (true, contact.depth)
    } else {
      (false, spread(contact.point, standing.gap, kept))
    }

    if score > best_score { (best, best_score) = (i, score) }
  }

  best
}

// On a turned surface, a depth within the tolerance may be only rounding.
fn has_depth(contact: Contact) -> Bool {
  is_turned = contact.normal.count(part => part == 0) < 2
  contact.depth > if is_turned { tolerance } else { 0 }
}

inline fn Standing.update(edit self, contact: Contact, kept: Contact) {
  distance = taxicab_length(minus(contact.point, kept.point))
  @gap = min(@gap, distance)
  if dot(contact.normal, kept.normal) > alike {
    @is_new_direction = false
    if distance < spacing { @is_redundant = true }
  }
}

// The areas of the triangles that a point makes with the kept ones, with its gap to decide among
// points in a line. Taxicab lengths need no square root, and rank areas in one plane correctly.
inline fn spread(point: Vector, gap: Int, kept: [Contact]) -> Int {
  if kept.size >= outline_size { return gap }
  var score = gap * (one / 8)
  for i, a in kept {
    for b in kept[..i] {
      score += taxicab_length(cross(minus(a.point, point), minus(b.point, point)))
    }
  }

  score
}
