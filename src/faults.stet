// The table of faults, and the text format in which the owner edits it.
import ./engine { Condition }
import ./summary { Mixture }

pub type Relation = richer | like | leaner
pub type Reference = condition(Condition) | other_bank
pub type Expectation = mixture(Mixture) | erratic | steady | compared(Relation, Reference)
pub type Weight = Int where 1 <= it <= 9

// Something that a fault makes the trim do in one condition.
pub data Sign { weight: Weight, condition: Condition, expected: Expectation }

// A symptom is a sign that a healthy engine never shows.
pub fn Sign.is_symptom(self) -> Bool { @expected is :mixture(:lean | :rich) | :erratic }

pub fn Sign.is_of_health(self) -> Bool { @expected is :mixture(:normal) | :steady }

pub table Reach | words: Str {
  every_bank    | "every bank"
  one_bank      | "one bank"
}

pub data Fault { name: Text, reach: Reach, signs: List<Sign>, check: Text }

pub data InvalidTable { line: Size, message: Text }

pub const standard_table: Str = embed "faults.txt"

pub fn standard() -> List<Fault> {
  parse(standard_table) catch _ { panic("the standard table is valid") }
}

// A sign as the table has it, without its weight.
pub fn Sign.words(self) -> Text {
  expected: Text = match @expected {
    :mixture(mixture) => mixture.name
    :erratic => "erratic"
    :steady => "steady"
    :compared(relation, reference) => {
      other = if reference is :condition(condition) { condition.name } else { "the other bank" }
      if relation is :like { "like {other}" } else { "{relation.name} than {other}" }
    }
  }

  "{@condition.name} is {expected}"
}

type Line { number: Size, text: Str }

fn Line.invalid(self, message: Str) -> InvalidTable { InvalidTable { line: @number, message } }

fn Line.condition(self, name: Str) -> Condition {
  Condition.from_name(name) else {
    names = Condition.all.map(condition => condition.name).join(", ")
    fail @invalid("\"{name}\" isn't one of the conditions: {names}")
  }
}

fn Line.reference(self, words: [Str]) -> Reference {
  if words is ["the", "other", "bank"] { return :other_bank }
  :condition(@condition(words.join(" ")))
}

fn Line.expectation(self, words: [Str]) -> Expectation {
  match words {
    ["lean"] => :mixture(:lean)
    ["normal"] => :mixture(:normal)
    ["rich"] => :mixture(:rich)
    ["erratic"] => :erratic
    ["steady"] => :steady
    ["leaner", "than", _, ..] => :compared(:leaner, @reference(words[2..]))
    ["richer", "than", _, ..] => :compared(:richer, @reference(words[2..]))
    ["like", _, ..] => :compared(:like, @reference(words[1..]))
    else => fail @invalid(
      "expected lean, normal, rich, erratic, steady, leaner than X, richer than X or like X"
    )
  }
}

fn Line.sign(self, words: [Str]) -> Sign {
  [digits, name, "is", ..] =
    words else fail @invalid("expected affects, check, or a sign such as \"3 idle is lean\"")
  weight = (if digits.to_int() is some(number) { Weight.of(number) } else { none })
    else fail @invalid("a sign starts with a weight from 1 to 9")
  sign = Sign { weight, condition: @condition(name), expected: @expectation(words[3..]) }
  if sign.expected is :compared(_, :condition(other)) and other == sign.condition {
    fail @invalid("a condition can't be compared with itself")
  }

  sign
}

fn parse_fault(title: Line, body: [Line]) -> Fault {
  title_words = title.text.words().list()
  if title_words is not ["fault", _, ..] { fail title.invalid("expected \"fault\" and a name") }

  var reach: Reach? = none, signs = List<Sign>(), check = List<Str>()
  for line in body {
    words = line.text.words().list()
    match words {
      ["affects", ..] => {
        if reach is not none { fail line.invalid("this fault already says what it affects") }
        reach = Reach.all.first_where(each => each.words == words[1..].join(" "))
        if reach is none {
          fail line.invalid("a fault affects \"every bank\" or \"one bank\"")
        }
      }
      ["check", ..] => check.extend(words[1..])
      else => signs.push(line.sign(words))
    }
  }

  if not signs.any(sign => sign.is_symptom()) {
    fail title.invalid("this fault needs a sign that's lean, rich or erratic")
  }

  if check.is_empty() { fail title.invalid("this fault needs a check") }
  Fault {
    name: title_words[1..].join(" "),
    reach: reach else fail title.invalid("this fault needs to say what it affects"),
    signs,
    check: check.join(" "),
  }
}

pub fn parse(text: Str) -> List<Fault> {
  var lines = List<Line>()
  for index, line in text.trim_prefix("\u{feff}").lines() {
    if line.is_blank() or line.trim().starts_with("#") { continue }
    lines.push(Line { number: index + 1, text: line })
  }

  var faults = List<Fault>(), start: Size = 0
  for end in 1..=lines.size {
    if end < lines.size and lines[end].text.words().first() != "fault" { continue }
    fault = parse_fault(lines[start], lines[start + 1..end])
    if faults.any(earlier => earlier.name == fault.name) {
      fail lines[start].invalid("an earlier fault has this name")
    }

    faults.push(fault)
    start = end
  }

  if faults.is_empty() {
    fail InvalidTable { line: 0, message: "the table has no faults" }
  }

  faults
}
