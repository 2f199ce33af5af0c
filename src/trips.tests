// Generates logs in many styles, with more oddities than any real one has.
import random { Rng }

const blanks: List<Text> = ["", "-", "N/A", "n/a", "NaN", " ", "--"]

const statuses: List<Text> = [
  "2", "2", "16", "Closed loop", "cl", "0", "1", "4", "8", "OL", "Open loop", "2.0", "4.00000",
]

const odd_fields: List<Text> = [
  "-100", "-100.0", "-100.001", "100", "100.001", "99", "98.9999", "-99.2", "-40", "-40.5", "-0",
  "-0.0004", "-0.5", "69.9996", "70", "157.999", "158", "215", "215.1", "255", "255.1", "419.1",
  "399.9", "400", "1200", "2400", "9999", "16384", "16385", "007", ".5", "-.5", "5.", "+5", "+",
  "1.2.3", "1e3", "5 ", "  5", "\t5", "5\r", "3", "x", "#", "°", "\"", "\"5\"", "\"5\"5", "5\"",
  " \"5\"", "\"5\"\"5\"", "\"1,5\"", "\"1;5\"", "\"\t5\"", "\"5\r\"", "\"CL, using O2\"", "\" 5\"",
]

// Bytes that mean something to one of the readers, and their neighbors in ASCII.
const alphabet = "0011245678999..,,;|\t\r  --++\"\"/:?#cClLoOpPnNaAe"

type Style {
  separator: Text,
  point: Text,
  quote: Text,
  ending: Text,
  places: Size,
  longest_note: Size,
  names: List<Text>,
}

fn one_of(edit rng: Rng, choices: [Text]) -> Text { choices[rng.below(choices.size)] }

fn any_style(edit rng: Rng) -> Style {
  var names: List<Text> = ["rpm", "load", one_of(edit rng, ["ect_c", "ect_f"]), "stft1", "ltft1"]
  if rng.below(4) > 0 { names.extend(["stft2", "ltft2"]) }
  if rng.below(4) > 0 { names.push("fuel_status") }
  names.grow_by([0, 1, 12, rng.below(60), 250 - names.size + rng.below(10)][rng.below(5)], "other")
  rng.shuffle(edit names)

  separator = one_of(edit rng, [",", ",", ";", "\t", "|"])
  quote = one_of(edit rng, ["", "", "\""])
  Style {
    point: if separator == "," and quote == "" { "." } else { one_of(edit rng, [".", ","]) },
    separator,
    quote,
    ending: one_of(edit rng, ["\n", "\r\n"]),
    places: [0, 1, 3, 5, 8, 21][rng.below(6)],
    longest_note: [0, 0, 40, 4000 / names.size][rng.below(4)],
    names,
  }
}

fn Style.number(self, edit rng: Rng, low: Int, high: Int) -> Text {
  var text = "{low + rng.below(high - low)}"
  for place in 0..rng.below(@places + 1) {
    text.add("{if place == 0 { @point } else { "" }}{rng.below(10)}")
  }

  text
}

// One of the program's limits, or as near to it as the decimals allow.
fn Style.near_limit(self, edit rng: Rng, name: Str) -> Text {
  limits: List<Int> = match name {
    "rpm" => [1, 400, 1200, 2400, 10_000, 16_384]
    "load" => [1, 60, 255]
    "ect_c" => [-40, -1, 70, 70, 215]
    "ect_f" => [-40, 32, 158, 158, 419]
    else => [-100, -99, -1, 1, 99, 100]
  }

  limit = limits[rng.below(limits.size)]
  start = one_of(edit rng, if limit < 0 { ["-", "-", "-", "-0"] } else { ["", "", "+", "0"] })
  places = rng.below(@places + 2)
  match rng.below(3) {
    0 => "{start}{limit.abs() - 1}{@point}{"9".repeat(places)}"
    1 => "{start}{limit.abs()}{@point}{"0".repeat(places)}"
    else => "{start}{limit.abs()}{@point}{"0".repeat(places)}1"
  }
}

fn any_letters(edit rng: Rng, most: Size) -> Text {
  List.filled_by(rng.below(most + 1), _ => alphabet[rng.below(alphabet.size)]).utf8_lossy()
}

fn Style.field(self, edit rng: Rng, name: Str, rarity: Size) -> Text {
  if rng.below(rarity) == 0 { return one_of(edit rng, odd_fields) }
  if rng.below(rarity) == 0 { return one_of(edit rng, blanks) }
  if rng.below(rarity) == 0 { return any_letters(edit rng, 5) }

  usual = @usual_field(edit rng, name)
  if rng.below(rarity) > 0 { return usual }
  at = rng.below(usual.size + 1)
  usual[..at] + any_letters(edit rng, 2) + usual[min(at + rng.below(2), usual.size)..]
}

fn Style.usual_field(self, edit rng: Rng, name: Str) -> Text {
  match name {
    "fuel_status" => one_of(edit rng, statuses)
    "other" if @longest_note > 0 => "x".repeat(rng.below(@longest_note))
    _ if rng.below(8) == 0 => @near_limit(edit rng, name)
    "rpm" => @number(edit rng, 300, 3500)
    "load" => @number(edit rng, 0, 120)
    "ect_c" => @number(edit rng, -41, 216)
    "ect_f" => @number(edit rng, 150, 200)
    else => @number(edit rng, -25, 25)
  }
}

fn Style.line(self, cells: [Text]) -> Text {
  cells.map(cell => @quote + cell + @quote).join(@separator) + @ending
}

pub fn any_log(seed: u64, most_rows: Size = 150) -> Text {
  var rng = random.new(seed), style = any_style(edit rng), log = style.line(style.names)
  rarity = [8, 50, 2000][rng.below(3)]
  for _ in 0..rng.below(most_rows) {
    if rng.below(most_rows * 2 / 3) == 0 {
      style = any_style(edit rng)
      log += style.line(style.names)
    }

    if rng.below(rarity) == 0 {
      empty_row = style.separator.repeat(style.names.size - 1) + "\n"
      log += one_of(edit rng, ["#", " #", "\n", " \r\n", "noise\n", style.separator, empty_row])
    }

    log += style.line(style.names.map(name => style.field(edit rng, name, rarity)))
  }

  log
}

// Every row has a time and every value, though the times are in no order.
pub fn any_complete_log(seed: u64) -> Text {
  var rng = random.new(seed), log = ""
  for _ in 0..=rng.below(3) {
    var style = any_style(edit rng)
    style.names.insert(rng.below(style.names.size + 1), "time")
    log += style.line(style.names)
    for _ in 0..rng.below(60) {
      log += style.line(style.names.map(name => {
        if name == "time" {
          style.number(edit rng, 0, 5)
        } else {
          style.usual_field(edit rng, name)
        }
      }))
    }
  }

  log
}

// Overwrites, drops and adds bytes anywhere after the first line, even ones that aren't UTF-8.
pub fn damaged(log: Str, seed: u64) -> List<u8> {
  var rng = random.new(seed), bytes = copy log.bytes
  start = log.bytes.find_or_end('\n') + 1
  for _ in 0..rng.below(60) {
    if bytes.size <= start { break }
    at = start + rng.below(bytes.size - start)
    byte = [
      u8(rng.below(256)),
      alphabet[rng.below(alphabet.size)],
      '\n',
      bytes[at] ^ (u8(1) << rng.below(8)),
    ][rng.below(4)]
    match rng.below(3) {
      0 => bytes[at] = byte
      1 => bytes.insert(at, byte)
      else => bytes.remove_range(at, at + 1)
    }
  }

  bytes
}
