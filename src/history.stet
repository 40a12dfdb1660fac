// Reads a station's history, which says when its vane changed and which times to leave out.
import unicode
import zone { Zone }
import ./timestamps
import ./vane { Points }

pub type Degrees = Decimal(2)

// What's added to the directions that a vane reported.
pub type Turn = Degrees where -180 <= it <= 180

// The start of an era. Times here are seconds since 1970, and may be outside any reading's range.
pub data Change { at: Int, points: Points? = none, turn: Turn = 0 }

pub data Skip { start: Int, end: Int, reason: Text } where start < end

// Skips may overlap.
pub data History { changes: List<Change> = [], skips: List<Skip> = [] }
  where every i in 1..changes.size { changes[i - 1].at <= changes[i].at },
    every i in 1..skips.size { skips[i - 1].start <= skips[i].start }

// Era 0 is the time before the first change.
pub fn History.era_at(self, at: Int) -> Size {
  claim result <= @changes.size
  claim result == 0 or @changes[result - 1].at <= at
  claim result == @changes.size or at < @changes[result].at

  @changes.partition_point(change => change.at <= at)
}

// The change that begins an era. Era 0's is before all times, and has both values blank.
pub fn History.opening(self, era: Size) -> Change {
  require era <= @changes.size

  if era == 0 { Change { at: Int.min_value() } } else { @changes[era - 1] }
}

pub data Error { line: Int, problem: Problem }

pub type Problem =
  | bad_field(text: Text, field: Field)
  | wrong_fields(form: Text)
  | blank_reason
  | empty_skip
  | same_instant(other_line: Int)

pub table Field | expected: Str {
  entry         | "an entry, which is vane or skip"
  time          | timestamps.given_form
  positions     | "a count of positions from 4 to 360"
  turn          | "a turn from -180 to 180, with at most two decimals"
}

pub fn Error.message(self) -> Text {
  problem: Text = match @problem {
    :bad_field(text, field) => "\"{text}\" isn't {field.expected}"
    :wrong_fields(form) => "the fields have to be {form}"
    :blank_reason => "a skip needs a reason"
    :empty_skip => "a skip has to end after it starts"
    :same_instant(other_line) => "line {other_line} has a vane entry at the same instant"
  }

  "line {@line}: {problem}"
}

pub fn parse(text: Str, station_zone: Zone) -> History {
  var changes = List<Change>(), skips = List<Skip>(), line_of_change = Map<Int, Int>()
  for index, written in text.lines() {
    (line, entry) = (index + 1, unicode.trim(written))
    if entry.is_empty() or entry.starts_with("#") { continue }

    fields = entry.split(',').list()
    match unicode.trim(fields[0]) {
      "vane" => {
        change = parse_change(fields, station_zone) catch problem { fail Error { line, problem } }
        if line_of_change.put(change.at, line) is some(other) {
          fail Error { line, problem: :same_instant(other) }
        }

        changes.push(change)
      }
      "skip" => {
        skip = parse_skip(fields, station_zone) catch problem { fail Error { line, problem } }
        skips.push(skip)
      }
      other => fail Error { line, problem: :bad_field(other, :entry) }
    }
  }

  History {
    changes: changes.sorted_by(change => change.at),
    skips: skips.sorted_by(skip => skip.start),
  }
}

fn parse_change(fields: [Str], station_zone: Zone) -> Change {
  [_, time, positions, turn] = fields.map(field => unicode.trim(field))
    else fail Problem.wrong_fields("vane,TIME,POSITIONS,TURN")
  var change = Change { at: parse_time(time, station_zone) }
  if not positions.is_empty() {
    change.points = parse_points(positions) else fail Problem.bad_field(positions, :positions)
  }

  if not turn.is_empty() {
    change.turn = parse_turn(turn) else fail Problem.bad_field(turn, :turn)
  }

  change
}

fn parse_points(text: Str) -> Points? { Points.of(try text.to_int()) }

fn parse_turn(text: Str) -> Turn? {
  decimals = text.cut('.').1 else ""
  if decimals.size > 2 or text.lower_ascii().has('e') { return none }
  Turn.of(try Degrees.read(text))
}

fn parse_skip(fields: [Str], station_zone: Zone) -> Skip {
  if fields.size < 4 { fail Problem.wrong_fields("skip,FROM,TO,REASON") }
  start = parse_time(unicode.trim(fields[1]), station_zone)
  end = parse_time(unicode.trim(fields[2]), station_zone)
  if end <= start { fail Problem.empty_skip }

  rest = fields[3..].join(",")
  reason = unicode.trim(rest)
  if reason.is_empty() { fail Problem.blank_reason }
  Skip { start, end, reason }
}

fn parse_time(text: Str, station_zone: Zone) -> Int {
  timestamps.parse_given(text, station_zone) else fail Problem.bad_field(text, :time)
}
