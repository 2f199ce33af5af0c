// Generates logs that give one sensor at a time, and merges them slowly, by searching back through
// the rows for each value.
import random { Rng }

const sensors: List<Text> = [
  "rpm", "load", "ect", "fuel_status", "stft1", "ltft1", "stft2", "ltft2",
]

// Most are short, and some add up to just the age at which a value goes stale.
const time_steps: List<Int> = [1, 100, 500, 1000, 1499, 1500, 3000, 3001, 27_000, 30_000, -1]

data Poll { sensor: Text, text: Text, unit: Text }

type Event = row(time: Int, polls: List<Poll>) | break_in_log

fn pick(edit rng: Rng, choices: Str) -> Text {
  words = choices.split(' ').list()
  words[rng.below(words.size)]
}

fn any_poll(edit rng: Rng, sensor: Str, unit: Str) -> Poll {
  usual = match sensor {
    "rpm" => "399.9 800 800 1200 1800.5 2400"
    "load" => "20 59.99 60"
    "ect" if unit == "c" => "-40 69.9999 70 90 100 157 214.9 215"
    "ect" => "100 157.9999 158 190 215 418.9 419 419.0009"
    "fuel_status" => "2 2 16 CL 4 OL"
    else => "{rng.below(9)} -{rng.below(20)}.{rng.below(1000)} 0.005 7 98.999 -2 99 -100 3 4.5"
  }

  Poll { sensor, text: pick(edit rng, if rng.below(8) == 0 { " - N/A NaN" } else { usual }), unit }
}

fn Poll.is_blank(self) -> Bool { @text is "" | "-" | "N/A" | "NaN" }

// The poll that the last of these rows takes its value from.
fn source(events: [Event], sensor: Str) -> Poll? {
  :row(now, _) = events[events.size - 1] else panic("only a row is merged")
  var next_time = now
  for at, event in reverse events {
    :row(time, polls) = event else return none
    if time > next_time or now - time > (if sensor == "ect" { 30_000 } else { 3000 }) {
      return none
    }

    if sensor.starts_with("stft") and at < events.size - 1 { return none }
    if polls.first_where(poll => poll.sensor == sensor and not poll.is_blank()) is some(poll) {
      return poll
    }

    next_time = time
  }

  none
}

fn wide_header(unit: Str) -> Text { "time,{sensors.join(",").replace("ect", "ect_{unit}")}\n" }

// The last row as a log with every value would have it, if it's a reading. A value at the end of
// its scale is copied like any other, and so it's missing there too.
fn filled_row(events: [Event]) -> Text {
  texts = sensors.map(sensor => source(events, sensor)?.text else "")
  if [texts[4], texts[6]].all(text => text is "" | "99" | "-100") { return "" }
  wide_header(source(events, "ect")?.unit else "c") + "0,{texts.join(",")}\n"
}

fn time_text(edit rng: Rng, time: Int) -> Text {
  (seconds, decimals) = (time / 1000, (time % 1000).zero_pad(3) + pick(edit rng, " 0 99"))
  if rng.below(2) == 0 { return "{seconds}.{decimals}" }
  "{seconds / 3600}:{(seconds / 60 % 60).zero_pad(2)}:{(seconds % 60).zero_pad(2)}.{decimals}"
}

// Returns a log, and one that says the same without `--merge`.
pub fn any_polled_log(seed: u64) -> (Text, Text) {
  var rng = random.new(seed), log = wide_header("c"), filled = wide_header("c")
  var events = List<Event>(), time = 3_590_000, is_long = false, unit = "c"
  for _ in 0..rng.below(300) {
    time += if rng.below(6) == 0 { time_steps[rng.below(time_steps.size)] } else { 0 }
    start = time_text(edit rng, time)
    if is_long { unit = pick(edit rng, "c f") }
    match rng.below(80) {
      0 | 1 => {
        (is_long, unit) = (rng.below(2) == 0, pick(edit rng, "c f"))
        log += if is_long { "time,pid,value,units\n" } else { wide_header(unit) }
        events.push(:break_in_log)
      }
      2 => {
        untimed = if is_long { "soon,rpm,800,rpm" } else { "soon,800,,,,,,," }
        log += pick(edit rng, "{untimed} {start},load,x,% {start},,,900,,,,, noise") + "\n"
        filled += "noise\n"
        events.push(:break_in_log)
      }
      3..=6 if is_long => log += "{pick(edit rng, "0 9999 soon")},speed,{pick(edit rng, "5 x")},\n"
      7 => log += pick(edit rng, " #load") + "\n"
      else => {
        var polls = List<Poll>()
        if is_long {
          polls.push(any_poll(edit rng, sensors[rng.below(8)], unit))
          log += "{start},{polls[0].sensor},{polls[0].text},{unit}\n"
        } else {
          for sensor in sensors {
            poll = any_poll(edit rng, sensor, unit)
            polls.push(if rng.below(4) == 0 { poll } else { Poll { ..poll, text: "" } })
          }

          log += "{start},{polls.map(poll => poll.text).join(",")}\n"
        }

        events.push(:row(time, polls))
        filled += filled_row(events)
      }
    }
  }

  (log, filled)
}
