// The canvas's colors that mean something, and that several files draw in. The style sheets give
// the same meanings the same colors, except that their --lamp is a paler gold.

// Stars, lit windows and whatever thrives.
pub const gold = "#ffd473"

// What would take.
pub const mint = "#b9ffe9"

// What waits.
pub const dew = "#a9d4ff"

// What's spoiled, lost or going.
pub const ember = "#ff9a85"
