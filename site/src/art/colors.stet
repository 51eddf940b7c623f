import ../rules/school { School }

pub const ink = "#191a38"
pub const white = "#ffffff"
pub const paper = "#fbf8ef"
pub const red = "#dd2a26"
pub const gold = "#ffc933"
pub const road = "#3b3a6b"
pub const shadow = "rgb(14 12 44 / 0.3)"

pub data Livery { main: Text, trim: Text, deep: Text, pale: Text }

const parrot_livery = Livery { main: "#12c9a0", trim: "#c8f542", deep: "#087f7c", pale: "#dcfff1" }

const pineapple_livery = Livery {
  main: "#ff4d9a",
  trim: "#ffc933",
  deep: "#b01863",
  pale: "#ffe6ee",
}

pub fn livery(school: School) -> read Livery {
  if school == :parrot { parrot_livery } else { pineapple_livery }
}
