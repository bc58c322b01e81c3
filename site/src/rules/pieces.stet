// What can be built, and the rule that decides whether one copy takes.
import json { Json }
import ./film { Ground }

pub table Piece | title: Str      | label: Str      | stock: Int {
  crystal       | "First crystal" | "first crystal" | 1
  street        | "Street"        | "street"        | 15
  spire         | "Spire"         | "spire"         | 4
  fern          | "Fern garden"   | "fern garden"   | 7
}

pub Piece is Json

// Spires and gardens need a door onto a street. The first crystal is the town square, so it counts.
pub fn Piece.is_paved(self) -> Bool { self == :street or self == :crystal }

// All that a copy knows about the place where it lands.
pub data Site { ground: Ground, is_center: Bool, icy_sides: Int, is_by_street: Bool }

// Why a copy fails. One that's spoiled by its ground never takes, but any other is only waiting
// for better neighbors.
pub type Trouble = spoiled | cut_off | no_street | unbraced

pub table spoils(ground: Ground, piece: Piece) -> Bool {
  :thin or :rose | :spire => true
  :dust or :gold | :fern  => true
  _              | _      => false
}

pub table helps(ground: Ground, piece: Piece) -> Bool {
  :thin or :dust | :street => true
  :gold          | :spire  => true
  :rose          | :fern   => true
  _              | _       => false
}

// Every kind of marked ground is good for one piece and bad for another.
claim every ground: Ground {
  ground == :clear or any good: Piece { helps(ground, good) and not spoils(ground, good) }
}

claim every ground: Ground {
  ground == :clear or any bad: Piece { spoils(ground, bad) }
}

// A street needs ice on this many sides to bridge thin film.
const bridge_supports = 2

// Returns none if the copy takes.
pub fn trouble_for(piece: Piece, site: Site) -> Trouble? {
  // Only the first crystal can form where there's no ice to grow from.
  claim if result is none {
    site.icy_sides >= 1 or (piece == :crystal and site.is_center)
  }

  claim (result == some(Trouble.spoiled)) == spoils(site.ground, piece)

  if spoils(site.ground, piece) { return :spoiled }
  if piece == :crystal {
    return if site.is_center { none } else { :cut_off }
  }

  if site.icy_sides < 1 { return :cut_off }
  if piece != :street and not site.is_by_street { return :no_street }
  if piece == :street and site.ground == :thin and site.icy_sides < bridge_supports {
    return :unbraced
  }

  none
}

// More ice never makes a copy fail, so the order in which copies freeze can't change which of them
// take. It can change their arms and knits.
pub proof fn more_ice_never_hurts(piece: Piece, site: Site, icy_sides: Int, is_by_street: Bool) {
  require icy_sides >= site.icy_sides and (is_by_street or not site.is_by_street)
  claim if trouble_for(piece, site) is none {
    trouble_for(piece, Site { ..site, icy_sides, is_by_street }) is none
  }
}
