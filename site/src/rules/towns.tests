// The towns that several files of tests use, as the codes of their links. A code with a dash is in
// the old form, and some tests rely on that.
import ./link
import ./record { Built, Record }
import ./town { Town }

// These are on bubble 7, with streets along its spokes. With one, the town is Flurryfell, and with
// two, it's Lacegate.
pub const lone_crystal = "7-cll"
pub const one_street = "7-cllslk"
pub const two_streets = "7-cllslkslj"
pub const five_streets = "7-cllslksljslislhslg"

// The sixth street waits on thin film at (0, -6), and then one at (1, -6) braces it.
pub const waiting_bridge = "7-cllslksljslislhslgslf"
pub const braced_bridge = "7-cllslksljslislhslgslfsmf"

// The garden of turn 5 has wilted at (-1, -2).
pub const wilted_garden = "7-cllslksljslifkjslhslg"

// This has five streets along the spokes of bubble 7, and one spire left. At (0, -6), two copies of
// a spire are spoiled, and leave gaps that another piece could fill.
pub const one_spire_left = "7-cllslksljslislhslgtmjtmitmh"

// Each town has one left of the piece that it names, and some of its copies fail at (0, -6).
pub const last_pieces: List<(Str, Str)> = [
  ("Spire", one_spire_left),
  ("Fern garden", "7-cllslksljslislhslgfmjfmifmhfmgfkjfki"),
  ("Street", "7-cllslksljslislhslgtmjtmitmhtmgskjskiskhsnhsngsjisofsnfsjh"),
]

// On bubble 22, a street at (-1, -5) would wake the copies that are on two wishes' cells.
pub const nine_streets = "22-cllslksljslislhslgslfslesldslc"

// In this town, the forecast for a spire at (-4, 5) has its longest words beside two digits.
pub const busy_town = "111-cllsmlfnlskjtnmfjpfiosjismjsqisomsgpshlsrifqmffnskstih"

// This has 3 stars and 180 sprites on bubble 7, with 15 tiles left.
pub const driftmere = "x7ycllslksljslislhslgslfsmfflesmesmdtldz"

// This has 244 sprites. It would have 239 if each wave froze in the order that its copies were
// placed.
pub const driftbridge = "2397735-clltlmsnlskktimsnnfpiskqtlqfogsjqsoisipshq"

// These have no tiles left.
pub const sleethollow =
  "7-cllslksljslislhflgslfslesldslctmbskgtkcskismhsjjfjhsjitlbsmffnfsngfkefmdfkktmcfne"

pub const rimecombe =
  "14-cllflksljfmifkjtlitkjslhtlgtkhfmgskifjisngfiislffmeskgsmfslesldskeslcslbsmdsjesnc"

pub const silverholt =
  "x7ycllslksljsliflhslgslffleskgsletldsketjesifthfsmffmifkjsggtpbsocsmdsncfodsnefigfjhz"

pub const shiverholt =
  "0-clltlmsmmsjltmishnfogtgotoisoksoofhsfhiffnfkifnffhoskrsrksphsmesfrslssmrsigslgssm"

pub fn built_from(code: Str) -> Built { link.read(code) else panic("the link can't be read") }

pub fn record_of(code: Str) -> Record { built_from(code).record() }

pub fn town_of(code: Str) -> Town { record_of(code).replay().town }
