// How the categories that stop raking are listed. However many there are, each one is named.
import unicode
import ./sample { Obstacle }
import ./study { Category, Trait }

// A column that was matched to the wrong trait can have thousands.
const max_offered = 50
const max_partners = 100

// Those that are `offered` come with a way to merge them, and the rest are only named.
pub data Listing { offered: List<Obstacle>, empty: List<Text>, without_share: List<Text> }

pub fn label(obstacle: Obstacle) -> Text { "{obstacle.trait_name}: {obstacle.category.name()}" }

// A pasted category may be called "A + B", just as a merge of A and B is.
pub fn menu_entry(category: Category) -> Text {
  if category.members.size > 1 { "{category.name()} (merged)" } else { category.name() }
}

// The first categories that an obstacle could be merged with, among those whose names have `typed`.
pub fn partners(obstacle: Obstacle, scheme: Trait, typed: Str) -> List<Category> {
  wanted = unicode.name_key(typed)
  var found = List<Category>()
  for other in scheme.categories {
    // Merging two categories that both lack a target would mend neither.
    if other == obstacle.category or other.target + obstacle.category.target == 0 { continue }
    entry = unicode.name_key(menu_entry(other))

    // A whole name goes first, so that longer ones can't crowd it out.
    if entry == wanted {
      found.insert(0, other)
    } else if found.size < max_partners and entry.contains(wanted) {
      found.push(other)
    }

    if wanted.is_empty() and found.size == max_partners { break }
  }

  found
}

// Targets that nobody is in come first, so that stray spellings can't crowd them out.
pub fn list(obstacles: [Obstacle]) -> Listing {
  claim every obstacle in obstacles {
    result.offered.has(obstacle)
      or if obstacle.respondents == 0 {
        result.empty.has(label(obstacle))
      } else {
        result.without_share.has(label(obstacle))
      }
  }

  claim result.offered.size + result.empty.size + result.without_share.size == obstacles.size
  claim result.offered.size == min(obstacles.size, max_offered)
  claim result.empty.is_empty() or result.offered.all(obstacle => obstacle.respondents == 0)

  empty = obstacles.filter(obstacle => obstacle.respondents == 0)
  without_share = obstacles.filter(obstacle => obstacle.respondents != 0)
  first = min(empty.size, max_offered)
  then = min(without_share.size, max_offered - first)
  Listing {
    offered: empty[..first] + without_share[..then],
    empty: empty[first..].map(obstacle => label(obstacle)),
    without_share: without_share[then..].map(obstacle => label(obstacle)),
  }
}
