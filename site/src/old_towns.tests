// Links and albums hold only a seed and moves, so a change to the film or to the rules would change
// towns that people already have. These answers were recorded from the page as it was first
// published. If one of them fails, mend the code, and don't record the new answer.
import codec
import sha256
import test_tabs { css }
import ./names
import ./player { captions_in_album, figures, open_page, sprites, tiles_left }
import ./rules/census { Attraction }
import ./rules/film { Ground, Seed }
import ./rules/flaws
import ./rules/hex { Cell }
import ./rules/link
import ./rules/towns { driftbridge, shiverholt }

fn fingerprint(text: Str) -> Text { codec.hex(sha256.sha256(text)[..6]) }

table symbol_for(ground: Ground) -> Str {
  :clear => "."
  :thin  => "o"
  :dust  => "*"
  :rose  => "R"
  :gold  => "G"
}

// Each line is the cells that have one value of r, and each column has one value of q.
fn picture_of(seed: Seed) -> Text {
  blown = film.blow(seed)
  var lines = List<Text>()
  for r in -11..=11 {
    var line = ""
    for q in -11..=11 {
      line += if hex.cell_at(q, r) is some(cell) { symbol_for(blown.ground_at(cell)) } else { "_" }
    }

    lines.push(line)
  }

  lines.join("\n")
}

test "bubble 7 has the ground that it has always had" {
  expect picture_of(7) == """
    ______________......___
    ___________..........._
    __________.*.....*.RR._
    ________......o....RR..
    _______...........RR...
    ______.....o....*......
    _____...*.........o....
    ____..........o.o..*...
    ___.........R....*..*..
    ___.*.GGGGGRR.....*..._
    __....GG.GG....o......_
    _.......GG...*...*...._
    _.o...........RR.....__
    _...o.....RRRRR...o.___
    ..*....o..RR........___
    ...*....*.....*.o..____
    .....*.....RR....._____
    .......GG.RR..*..______
    ..G...GGG.GG...._______
    .GGG.....GGG...________
    _GG..........__________
    _...........___________
    ___......______________
    """
}

test "its marks are in the order that they have always had" {
  marks = film.blow(7).marks.map((cell, ground) => (cell.q, cell.r, ground))
  expect marks.size == 77 and marks[0] == (3, 2, :rose) and marks.last() == (6, -3, :dust)
}

test "300 other bubbles, from the first to the last, have the ground that they have always had" {
  set_time_limit(120s)
  var pictures = ""
  for step in 0..300 { pictures += picture_of(step * 99_999_999 / 299) }
  expect fingerprint(pictures) == "bcab727f076e"
}

// The figures of a town's page, and a fingerprint of every tile and setback.
fn reopened(code: Str) -> Text {
  found = link.read(code) else return "unreadable"
  town = found.record().replay().town
  var details = ""
  for cell in town.ice.tiles.keys().sorted_by(cell => (cell.q, cell.r)) {
    tile = town.ice.tiles[cell]
    details += "{name_of(cell)} {tile.plan.piece.name} {tile.plan.turn} {tile.froze.turn}"
    details += " {tile.froze.wave} {name_of(tile.parent)} {tile.is_knit}\n"
  }

  for setback in town.setbacks {
    details += "{name_of(setback.cell)} {setback.plan.turn} {setback.trouble.name}\n"
  }

  tally = Attraction.all.map(attraction => "{census.sprites_from(town, attraction)}").join("+")
  figures = "{tally}={census.sprites_in(town)} {flaws.perfection(town)}%"
  "{names.name_of(found)} {figures} {fingerprint(details)}"
}

fn name_of(cell: Cell) -> Text { "{cell.q},{cell.r}" }

test "old links open the same towns" {
  expect reopened(driftbridge) == "Driftbridge 1+48+54+24+28+48+41=244 100% d148bf8a3edf"
  expect reopened(shiverholt) == "Shiverholt 1+89+72+69+56+112+44=443 96% 77b20f16ec09"
  expect reopened(
    "2-clltlksmjsokfohfnjtnnsjqfhoskpsgnsojfhksphfrjtoisnqthmfglfopstjsmqsfssepssgsdpsle"
  ) == "Thawhaven 1+85+37+61+28+83+47=342 88% 0c1f42471a88"
  expect reopened(
    "16-cllflmsmjtnltojfokskotlospjfnoslpfohfikfgqthkskifkhsjqsflsnpskgsfqsnfsqksmrsshsjf"
  ) == "Flurrystead 1+75+68+10+52+79+19=304 93% 66b7924587e6"
  expect reopened(
    "20270108-clltkmsjntkjshmtintjjsijfgpfhjfofspislpspffnosqmfnqfqlfoisgmsfrskfsmsstcsrmstdsrk"
  ) == "Silverholt 1+90+60+44+56+97+70=418 95% be4bb9b2866e"
  expect reopened(
    "99999999-clltlksmjtnitjktlnsilfkifkpfjofjnfhlsqkfgqsmqsqefemseosqhshnsnfssgsiqskrsdnshhshr"
  ) == "Winterholt 1+89+43+33+56+113+8=343 95% 90cd681e0039"
}

// The tests above run as native code. These run the JavaScript that a player gets.
test "an old link shows the same figures on the page" with test_tabs {
  set_time_limit(120s)
  tab = open_page(address: "/?town={driftbridge}")
  expect tab.texts(css("h1")) == ["Driftbridge"]
  expect tab.texts(css(".summary"))
    == ["A hamlet of 244 sprites on bubble 2397735, and 100% perfect"]
  expect tab.texts(css(".census dd")) == ["1", "48", "54", "24", "28", "48", "41"]
}

const old_save = """
  \{"building": \{"seed": 7, "moves": [
    \{"piece": "crystal", "cell": \{"q": 0, "r": 0}},
    \{"piece": "street", "cell": \{"q": 0, "r": -1}},
    \{"piece": "spire", "cell": \{"q": 0, "r": -2}}]},
  "album": [\{"seed": 7, "moves": [
    \{"piece": "crystal", "cell": \{"q": 0, "r": 0}},
    \{"piece": "street", "cell": \{"q": 0, "r": -1}},
    \{"piece": "fern", "cell": \{"q": 0, "r": -2}}]}]}
  """

test "an old save still has its town and its album" with test_tabs {
  set_time_limit(120s)
  tab = open_page(old_save)
  expect sprites(tab) == "29 sprites" and tiles_left(tab) == ["14 left", "3 left", "7 left"]

  // Dust and gold spoil two gardens. The other four house 6 each, and rose adds 4 to two of them.
  tab.click("Your snowflakes")
  expect captions_in_album(tab) == ["45 sprites, 84% perfect"]
}
