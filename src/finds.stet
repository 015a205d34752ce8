// The finds that a job can trace together, and the file that lists them.
import ./binomial { Step, StepCount }
import ./chart { Point }

const max_finds = 100
const blanks = ascii_set(" \t")

// It's part of a picture's file name.
pub type Name = Text
  where 1 <= it.size <= 32 and it.bytes.all(c => c is 'a'..='z' | '0'..='9' | '-')

// Debris that was found at the start of `step`, after drifting for `youngest` to `oldest` steps.
pub data Find { name: Name, found: Point, step: StepCount, youngest: StepCount, oldest: StepCount }
  where chart.is_sea(found) and youngest <= oldest <= step

pub type Finds = List<Find> where 1 <= it.size <= max_finds and has_unique_names(it)

fn has_unique_names(finds: [Find]) -> Bool {
  every later in 0..finds.size {
    every earlier in 0..later { finds[earlier].name != finds[later].name }
  }
}

// The earliest step that it may have drifted through.
pub fn Find.first_step(self) -> Step { @step - @oldest }

pub fn Find.line(self) -> Text {
  "{@name} {@found.x} {@found.y} {@step} {@youngest} {@oldest}"
}

pub table Mistake | message: Str {
  word_count      | "expected NAME EAST NORTH STEP YOUNGEST OLDEST"
  bad_name        | "NAME has to be 1 to 32 lowercase ASCII letters, digits or hyphens"
  not_number      | "EAST, NORTH, STEP, YOUNGEST and OLDEST have to be whole numbers"
  not_at_sea      | "EAST and NORTH aren't at sea"
  bad_steps       | "expected 1 <= YOUNGEST <= OLDEST <= STEP <= 1000000000"
  repeated_name   | "an earlier find has the same NAME"
  too_many        | "there can't be more than 100 finds"
}

pub type BadFile = bad_line(number: Int, mistake: Mistake) | no_finds

pub fn BadFile.message(self) -> Text {
  match self {
    :bad_line(number, mistake) => "line {number}: {mistake.message}"
    :no_finds => "the file has no finds"
  }
}

// Fails at the first bad line.
pub fn parse(file: [u8]) -> Finds {
  var finds = List<Find>(), number = 0
  for line in file.split('\n') {
    number += 1
    words = (line.strip_suffix("\r") else line).split_in(blanks).filter(word => word.size > 0)
    if words.is_empty() or words[0].starts_with("#") { continue }

    find = parse_find(words) catch mistake { fail BadFile.bad_line(number, mistake) }
    if finds.any(earlier => earlier.name == find.name) {
      fail BadFile.bad_line(number, :repeated_name)
    }

    if finds.size == max_finds { fail BadFile.bad_line(number, :too_many) }
    finds.push(find)
  }

  if finds.is_empty() { fail BadFile.no_finds }
  finds
}

fn parse_find(words: [[u8]]) -> Find {
  if words.size != 6 { fail Mistake.word_count }
  name = Name.of(words[0].utf8_lossy()) else fail Mistake.bad_name
  if not words[1..].all(word => word.all(c => c.is_digit())) { fail Mistake.not_number }

  east = words[1].parse_digits(10) else fail Mistake.not_at_sea
  north = words[2].parse_digits(10) else fail Mistake.not_at_sea
  found = Point { x: F64(east), y: F64(north) }
  if not chart.is_sea(found) { fail Mistake.not_at_sea }

  (step, youngest, oldest) = (parse_steps(words[3]), parse_steps(words[4]), parse_steps(words[5]))
  if not youngest <= oldest <= step { fail Mistake.bad_steps }
  Find { name, found, step, youngest, oldest }
}

fn parse_steps(digits: [u8]) -> StepCount {
  number = digits.parse_digits(10) else fail Mistake.bad_steps
  StepCount.of(number) else fail Mistake.bad_steps
}
