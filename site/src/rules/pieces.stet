// What can be built, and the rule that decides whether one copy takes.
import json { Json }
import ./film { Ground }

pub table Piece | title: Str      | label: Str      | stock: Int {
  crystal       | "First crystal" | "first crystal" | 1
  street        | "Street"        | "street"        | 15
  spire         | "Spire"         | "spire"         | 4
  fern          | "Fern garden"   | "fern garden"   | 7
}

pub Piece is Json

// Spires and gardens need a door onto a street. The first crystal is the town square, so it counts.
pub fn Piece.is_paved(self) -> Bool { self == :street or self == :crystal }

// All that a copy knows about the place where it lands.
pub data Site { ground: Ground, is_center: Bool, icy_sides: Int, is_by_street: Bool }

// Why a copy fails. One that's spoiled by its ground never takes, but any other is only waiting
// for better neighbors.
pub type Trouble = spoiled | cut_off | no_street | unbraced

pub table spoils(ground: Ground, piece: Piece) -> Bool {
  :thin or :rose | :spire => true
  :dust or :gold | :fern  => true
  _              | _      => false
}

pub table helps(ground: Ground, piece: Piece) -> Bool {
  :thin or :dust | :street => true
  :gold          | :spire  => true
  :rose          | :fern   => true
  _              | _       => false
}

// Every kind of marked ground is good for one piece and bad for another.
claim every ground: Ground {
  ground == :clear or any good: Piece { helps(ground, good) and not spoils(ground, good) }
}

claim every ground: Ground {
  ground == :clear or any bad: Piece { spoils(ground, bad) }
}

// README.md's rule for a copy. It shares no table or helper with the code that it checks.
pub spec fn is_spoiled(piece: Piece, ground: Ground) -> Bool {
  (piece == :spire and (ground == :rose or ground == :thin))
    or (piece == :fern and (ground == :gold or ground == :dust))
}

pub spec fn is_helped(piece: Piece, ground: Ground) -> Bool {
  (piece == :street and (ground == :dust or ground == :thin))
    or (piece == :spire and ground == :gold)
    or (piece == :fern and ground == :rose)
}

pub spec fn may_take(piece: Piece, site: Site) -> Bool {
  match piece {
    :crystal => site.is_center
    :street => site.icy_sides >= if site.ground == :thin { 2 } else { 1 }
    :spire | :fern =>
      site.icy_sides >= 1 and site.is_by_street and not is_spoiled(piece, site.ground)
  }
}

claim every ground: Ground {
  every piece: Piece {
    spoils(ground, piece) == is_spoiled(piece, ground)
      and helps(ground, piece) == is_helped(piece, ground)
  }
}

// A street needs ice on this many sides to bridge thin film.
const bridge_supports = 2

// Returns none if the copy takes.
pub fn trouble_for(piece: Piece, site: Site) -> Trouble? {
  claim (result is none) == may_take(piece, site)

  // Only the first crystal can form where there's no ice to grow from.
  claim if result is none {
    site.icy_sides >= 1 or (piece == :crystal and site.is_center)
  }

  // The player is never given a reason that isn't so.
  claim (result == some(Trouble.spoiled)) == spoils(site.ground, piece)
  claim if result == some(Trouble.cut_off) { site.icy_sides < 1 or piece == :crystal }
  claim if result == some(Trouble.no_street) {
    piece != :street and site.icy_sides >= 1 and not site.is_by_street
  }

  claim if result == some(Trouble.unbraced) {
    piece == :street and site.ground == :thin and site.icy_sides == 1
  }

  if spoils(site.ground, piece) { return :spoiled }
  if piece == :crystal {
    return if site.is_center { none } else { :cut_off }
  }

  if site.icy_sides < 1 { return :cut_off }
  if piece != :street and not site.is_by_street { return :no_street }
  if piece == :street and site.ground == :thin and site.icy_sides < bridge_supports {
    return :unbraced
  }

  none
}

// More ice never makes a copy fail, so the order in which copies freeze can't change which of them
// take. It can change their arms and knits.
pub proof fn more_ice_never_hurts(piece: Piece, site: Site, icy_sides: Int, is_by_street: Bool) {
  require icy_sides >= site.icy_sides and (is_by_street or not site.is_by_street)
  claim if trouble_for(piece, site) is none {
    trouble_for(piece, Site { ..site, icy_sides, is_by_street }) is none
  }
}
