// One reading from an engine, and the driving condition that it belongs to.

pub const warm_celsius = 70
pub const running_rpm = 400
pub const cruising_rpm = 1200
pub const high_rpm = 2400
pub const heavy_load_percent = 60

pub table Bank | number: Int {
  one          | 1
  two          | 2
}

pub fn Bank.other(self) -> Bank {
  if self is :one { :two } else { :one }
}

// Three bands of engine speed, each at light and at heavy load.
pub table Condition | speed: Speed | is_heavy: Bool {
  idle              | :low         | false
  creep             | :low         | true
  cruise            | :middle      | false
  climb             | :middle      | true
  revving           | :high        | false
  sprint            | :high        | true
}

pub type Speed = low | middle | high

// Short-term plus long-term trim, in hundredths of a percent. Each is within 100% either way.
// A positive trim adds fuel, so it means that the engine would otherwise run lean.
pub type Trim = i16 where -20_000 <= it <= 20_000

pub data Reading {
  rpm: u16,
  load_percent: u8,
  coolant_celsius: i16,
  is_open_loop: Bool?,  // none if the log doesn't say, and then the reading is used
  trims: [Trim?; 2],    // by bank
}

// Why a reading's trims say nothing about the engine's health.
pub type Unusable = cold | stopped | open_loop

pub type State = driving(Condition) | unusable(Unusable)

pub fn state(rpm: u16, load_percent: u8, coolant_celsius: i16, is_open_loop: Bool) -> State {
  claim (result is :driving(_)) == (coolant_celsius >= 70 and rpm >= 400 and not is_open_loop)
  claim (result is :unusable(:cold)) == (coolant_celsius < 70)
  claim if result is :driving(condition) {
    condition.is_heavy == (load_percent >= 60)
      and (condition.speed is :low) == (rpm < 1200)
      and (condition.speed is :high) == (rpm >= 2400)
  }

  if coolant_celsius < warm_celsius { return :unusable(:cold) }
  if rpm < running_rpm { return :unusable(:stopped) }
  if is_open_loop { return :unusable(:open_loop) }

  is_heavy = load_percent >= heavy_load_percent
  if rpm < cruising_rpm {
    return :driving(if is_heavy { :creep } else { :idle })
  }

  if rpm < high_rpm {
    return :driving(if is_heavy { :climb } else { :cruise })
  }

  :driving(if is_heavy { :sprint } else { :revving })
}

test state {
  800, 20, 69, false   => :unusable(:cold)
  0, 0, -40, true      => :unusable(:cold)
  399, 20, 90, false   => :unusable(:stopped)
  800, 20, 90, true    => :unusable(:open_loop)
  400, 0, 70, false    => :driving(:idle)
  1199, 59, 90, false  => :driving(:idle)
  1199, 60, 90, false  => :driving(:creep)
  1200, 59, 90, false  => :driving(:cruise)
  2399, 60, 90, false  => :driving(:climb)
  2400, 59, 90, false  => :driving(:revving)
  2400, 100, 90, false => :driving(:sprint)
}
