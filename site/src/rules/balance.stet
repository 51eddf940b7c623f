// The warden falls when two schools have pulled at him for too long, and always gets back up.
import json { Json }
import math { pi }

const tipping_ticks = 50
const lying_ticks = 160
const rising_ticks = 150
pub const fall_ticks = tipping_ticks + lying_ticks + rising_ticks

const breaking_strain = 2400

// How hard the schools are pulling him apart.
pub type Pull = Int where 0 <= it <= 3

pub type Stance = upright | tipping | lying | rising
pub Stance is Json

type Countdown = Int where 0 <= it <= fall_ticks
type Strain = Int where 0 <= it < breaking_strain

pub type Balance { pub readonly ticks_until_up: Countdown, strain: Strain }
  // He gets up with no strain, so he can't be knocked straight back down.
  claim @ticks_until_up == 0 or @strain == 0

pub fn Balance.new() -> Balance { Balance { ticks_until_up: 0, strain: 0 } }

pub fn Balance.tick(edit self, pull: Pull) {
  claim if old @ticks_until_up > 0 { @ticks_until_up == old @ticks_until_up - 1 }
  claim if old @stance() == :upright and pull == 0 { @stance() == :upright }

  if @ticks_until_up > 0 {
    @ticks_until_up -= 1
  } else if pull == 0 {
    @strain = max(@strain - 1, 0)
  } else if @strain + pull < breaking_strain {
    @strain += pull
  } else {
    self = Balance { ticks_until_up: fall_ticks, strain: 0 }
  }
}

pub fn Balance.stance(self) -> Stance {
  claim (result == :upright) == (@ticks_until_up == 0)

  if @ticks_until_up == 0 { return :upright }
  if @ticks_until_up <= rising_ticks { return :rising }
  if @ticks_until_up <= rising_ticks + lying_ticks { :lying } else { :tipping }
}

// How far over he is, in degrees. He drops like a plank, bounces once, and is winched back up.
pub fn Balance.topple(self) -> F64 {
  claim if @ticks_until_up == 0 { result == 0.0 }

  elapsed = F64(fall_ticks - @ticks_until_up)
  match @stance() {
    :upright => 0.0
    :tipping => 88.0 * (elapsed / F64(tipping_ticks)).powi(2)
    :lying => 88.0 + 16.0 * (min((elapsed - F64(tipping_ticks)) / 36.0, 1.0) * pi).sin()
    :rising => 44.0 - 44.0 * (F64(@ticks_until_up) / F64(rising_ticks) * pi).cos()
  }
}

test "under the hardest pull he is down for three seconds, and then up for over six" {
  var balance = Balance(), changes = List<(Int, Stance)>()
  for tick in 1..=2000 {
    before = copy balance
    balance.tick(3)
    expect (balance.topple() - before.topple()).abs() < 4.0
    if balance.stance() != before.stance() { changes.push((tick, balance.stance())) }
  }

  expect changes
    == [(800, :tipping), (850, :lying), (1010, :rising), (1160, :upright), (1960, :tipping)]
}
