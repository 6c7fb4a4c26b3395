// Ranks the shared forms, so that shortcuts through them end at the same few places, as the links
// of a skip list do. Along a chain, each rank has about a quarter as many forms as the one below
// it. Ranks only affect time and memory, and never a result.
import ./form_uses { FormUse }

pub type Ranks { standings: List<Standing> }

type Standing {
  depth: Size,       // The length of the longest chain of uses behind the form.
  height: Size = 0,  // How round a depth lies between the form and one that uses it.
  weight: Size,      // The form's size, plus the number of forms that use it.
}

// Uses that span fewer depths than this count in full toward a form's height.
const short_span = 32

pub fn Ranks.new() -> Ranks { Ranks { standings: [] } }

// A wide or much used form ranks high, so that it stays whole in most shortcuts, and can cancel.
pub fn Ranks.of(self, slot: Size) -> Int {
  standing = @standings[slot]
  rank(standing.height, standing.weight)
}

// The rank that a form would have for its size alone.
pub fn rank_for_size(size: Size) -> Int { rank(0, size) }

fn rank(height: Size, weight: Size) -> Int { (height + weight.bit_width()) / 2 }

// Ranks the form in the next slot.
pub fn Ranks.add(edit self, size: Size, uses: [FormUse]) {
  depth: Size = uses.map(use => @standings[use.slot].depth + 1).max() else 0
  for use in uses {
    edit used = @standings[use.slot]
    used.height = max(used.height, height_between(used.depth, depth))
    used.weight += 1
  }

  @standings.push(Standing { depth, weight: size })
}

// Every form that's used from across a round depth is raised alike, so that a chain that looks back
// several periods can't slip past them. A long span is bound to cross one, so it counts for less.
fn height_between(shallow: Size, deep: Size) -> Int {
  most_trailing_zeros = (shallow ^ deep).bit_width() - 1
  span = deep - shallow
  if span < short_span { most_trailing_zeros } else { most_trailing_zeros - span.bit_width() }
}
