// One owner's pieces of one item type at one site, and the ways that they move there.
import json { Json }
import sql { Row }

pub const max_pieces = 1_000_000

// How many pieces one entry moves.
pub type Pieces = Int where 1 <= it <= max_pieces

pub type Held = Int where it >= 0

// The state of linen that's still in use.
pub type Condition = clean | soiled
pub Condition is Json
pub Condition is Row

// Lost and condemned pieces stay on the books of the site that wrote them off.
pub data Stock is Row { clean: Held = 0, soiled: Held = 0, lost: Held = 0, condemned: Held = 0 }

pub spec fn Stock.total(self) -> Int { @clean + @soiled + @lost + @condemned }

pub fn Stock.held(self, condition: Condition) -> Held {
  claim result == if condition is :clean { @clean } else { @soiled }

  match condition {
    :clean => @clean
    :soiled => @soiled
  }
}

pub data NotEnough {}

// Adds to the clean or the soiled pieces, or takes from them if `change` is negative.
pub fn Stock.adjusted(self, condition: Condition, change: Int) -> Stock {
  claim fails == (@held(condition) + change < 0)
  claim if succeeds {
    result.clean == @clean + (if condition is :clean { change } else { 0 })
      and result.soiled == @soiled + (if condition is :soiled { change } else { 0 })
      and result.lost == @lost
      and result.condemned == @condemned
  }

  left = Held.of(@held(condition) + change) else fail NotEnough {}
  match condition {
    :clean => Stock { ..self, clean: left }
    :soiled => Stock { ..self, soiled: left }
  }
}

// An issue puts new, clean pieces into circulation. Use soils pieces, and a wash cleans them. A
// find brings lost pieces back, in the condition that they turned up in. A reversal undoes an
// issue or a condemnation.
pub type Move =
  | issue
  | use
  | wash
  | loss(Condition)
  | condemnation(Condition)
  | find(Condition)
  | issue_reversal
  | condemnation_reversal(Condition)

// How many pieces a move adds to those in circulation.
pub spec fn Move.issued(self, pieces: Int) -> Int {
  if self is :issue { pieces } else if self is :issue_reversal { -pieces } else { 0 }
}

pub fn Stock.after(self, move: Move, pieces: Held) -> Stock {
  // Only an issue makes pieces, and only its reversal takes them away.
  claim if succeeds { result.total() == @total() + move.issued(pieces) }

  // Each move takes from the pile that it names and adds to the next, and leaves the other alone.
  claim if succeeds {
    match move {
      :issue | :find(:clean) | :condemnation_reversal(:clean) =>
        result.clean == @clean + pieces and result.soiled == @soiled
      :find(:soiled) | :condemnation_reversal(:soiled) =>
        result.clean == @clean and result.soiled == @soiled + pieces
      :use => result.clean == @clean - pieces and result.soiled == @soiled + pieces
      :wash => result.clean == @clean + pieces and result.soiled == @soiled - pieces
      :loss(:clean) | :condemnation(:clean) | :issue_reversal =>
        result.clean == @clean - pieces and result.soiled == @soiled
      :loss(:soiled) | :condemnation(:soiled) =>
        result.clean == @clean and result.soiled == @soiled - pieces
    }
  }

  // Pieces are written off only as asked. Only a find brings lost ones back, and only a reversal
  // condemned ones.
  claim if succeeds {
    result.lost
        == @lost
          + (if move is :loss(_) { pieces } else { 0 })
          - (if move is :find(_) { pieces } else { 0 })
      and result.condemned
        == @condemned
          + (if move is :condemnation(_) { pieces } else { 0 })
          - (if move is :condemnation_reversal(_) { pieces } else { 0 })
  }

  // A move is refused only if the pieces that it needs aren't there.
  claim fails == match move {
    :issue => false
    :use | :loss(:clean) | :condemnation(:clean) | :issue_reversal => @clean < pieces
    :wash | :loss(:soiled) | :condemnation(:soiled) => @soiled < pieces
    :find(_) => @lost < pieces
    :condemnation_reversal(_) => @condemned < pieces
  }

  match move {
    :issue => @adjusted(:clean, pieces)
    :use => @adjusted(:clean, -pieces).adjusted(:soiled, pieces)
    :wash => @adjusted(:soiled, -pieces).adjusted(:clean, pieces)
    :loss(condition) => Stock { ..@adjusted(condition, -pieces), lost: @lost + pieces }
    :condemnation(condition) => Stock {
      ..@adjusted(condition, -pieces),
      condemned: @condemned + pieces,
    }
    :find(condition) => {
      lost = Held.of(@lost - pieces) else fail NotEnough {}
      Stock { ..@adjusted(condition, pieces), lost }
    }
    :issue_reversal => @adjusted(:clean, -pieces)
    :condemnation_reversal(condition) => {
      condemned = Held.of(@condemned - pieces) else fail NotEnough {}
      Stock { ..@adjusted(condition, pieces), condemned }
    }
  }
}
