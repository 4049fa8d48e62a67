// A row's line is found as many short links, one in each cell of the body that it crosses. This
// joins them up. The work divides wherever a row comes out in more than one piece, so it matters
// that no join is missed.

// The numbers stand for places where the line passes from one cell to the next.
pub data Link { from: Int, to: Int }

pub type Piece { pub readonly places: List<Int> } where places.size >= 2

pub fn Piece.start(self) -> Int { @places[0] }
pub fn Piece.end(self) -> Int { @places[@places.size - 1] }

spec fn follows(places: [Int], links: [Link]) -> Bool {
  every step in 1..places.size { links.has(Link { from: places[step - 1], to: places[step] }) }
}

spec fn are_apart(pieces: [Piece]) -> Bool {
  every i, one in pieces {
    every j, other in pieces { i == j or one.end() != other.start() }
  }
}

spec fn links_in(pieces: [Piece]) -> Int { pieces.sum(piece => piece.places.size - 1) }

spec fn has_link(places: [Int], link: Link) -> Bool {
  any step in 1..places.size { places[step - 1] == link.from and places[step] == link.to }
}

pub fn join(links: [Link]) -> List<Piece> {
  // A row is never divided at a place where its line goes on.
  claim are_apart(result)

  // No piece jumps a gap.
  claim every piece in result { follows(piece.places, links) }

  // No link is left out, or used twice.
  claim every link in links {
    any piece in result { has_link(piece.places, link) }
  }

  claim links_in(result) == links.size

  var pieces = List<Piece>()
  for done, link in links {
    // Each of the claims already holds of the links that are done.
    invariant are_apart(pieces) and links_in(pieces) == done

    // The link itself bridges the two pieces that it joins.
    invariant every piece in pieces { follows(piece.places, links) }
    invariant every earlier in links[..done] {
      any piece in pieces { has_link(piece.places, earlier) }
    }

    var before: List<Int> = [link.from], after: List<Int> = [link.to]
    if pieces.find_where(piece => piece.end() == link.from) is some(found) {
      before = pieces.swap_remove(found).places
    }

    // A piece that's taken out keeps its links.
    prove links_in(pieces) + before.size - 1 == done
    if pieces.find_where(piece => piece.start() == link.to) is some(found) {
      after = pieces.swap_remove(found).places
    }

    prove links_in(pieces) + before.size + after.size - 2 == done
    pieces.push(Piece { places: before + after })
  }

  pieces
}
