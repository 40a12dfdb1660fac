// Tells a chart or tables that this program made from any other file. A result has no mark, and its
// owner may have added to it, so every line has to have a form that the program writes.
//
// A form is a line with 0 for each number. Those below have any choices of wording in braces. If a
// line's wording or style changes, keep its old form too, since saved results still have it.
import glob

const times = "0-0-0 0:0 to 0-0-0 0:0"
const direction = `{N,NNE,NE,ENE,E,ESE,SE,SSE,S,SSW,SW,WSW,W,WNW,NW,NNW} (0°)`
const unit = `{m/s,km/h,mph,knots}`
const turned = `turned {+,-}0°`
const exclusion = `{no readings,incomplete readings,a jammed vane,skipped time}`
const title = `{Whole period,{Winter,Spring,Summer,Autumn} ({Dec–Feb,Mar–May,Jun–Aug,Sep–Nov})}`
const length = `0 {s,min,h,days}`
const vanes = `{0 vane positions,the vanes of 0 eras}`

const opening_forms = expanded([
  "Period: {times}",
  "Vane: 0 positions",
  "Vane: 0 positions: {times}",
  "Vane: 0 positions, {turned}: {times}",
  "Calm: below 0 {unit}",
  "Excluded for {exclusion}: 0 s",
  "Jammed at {direction}: {times}",
])

const account_forms = expanded(["{title}: 0 s = 0 s of petals + 0 s calm + 0 s excluded"])

const mean_forms =
  expanded(["Mean direction: {direction}", "Mean direction: none, as the winds cancel out"])

const chart_opening =
  form_of("<svg xmlns='http://www.w3.org/2000/svg' width='0' height='0' viewBox='0 0 0 0'>")

const reason_clip = "<svg x='0' y='0' width='0' height='0' viewBox='0 0 0 0'>"

const style: Str = embed "style.html"
const history_style: Str = embed "history_style.html"
const style_lines = Set.of((style.lines() + history_style.lines()).map(line => "{line}"))

const shape_forms = expanded([
  "<g class='rose'>",
  "</g>",
  reason_clip,
  "</svg>",
  `<rect class='{paper,speed0,period,{jam,skip}{,-key}}' x='0' y='0' width='0' height='0'/>`,
  "<circle class='grid' cx='0' cy='0' r='0'/>",
  `<path class='{grid,mean,change}' d='M0 L0{, L0, L0 L0 L0}'/>`,
  "<path class='speed0' d='M0 A0 0 0 0 0 L0 A0 0 0 0 0 Z'/>",
])

const text_tags = expanded([
  `<text class='{title,heading,note,label,list,right,note right}' x='0' y='0'`,
  `<text class='{{heading,note,cardinal,calm,small} middle,small middle halo}' x='0' y='0'`,
])

const text_forms = expanded([
  `Where the {wind came from,time went}`,
  "{times} · {vanes} shared among 0 sectors · all roses on one scale",
  title,
  "{length} observed · \{mean from {direction},no mean direction}",
  "no usable readings",
  `{N,NE,E,SE,S,SW,W,NW,calm,0,0%,0 s,0–0,0+}`,
  "Wind speed ({unit})",
  "Calm is below 0 {unit}.",
  form_of("Rings are shares of the time that wasn&#39;t excluded."),
  "The arrowhead marks the mean direction.",
  `{Petals,Calm,Vanes,Jams,Skips}`,
  "Excluded: {exclusion}",
  "When the vane seemed jammed",
  "The vane never seemed jammed.",
  "{times}, stuck at {direction} for {length}",
  "The station through its history",
  "{times}, 0 positions",
  "{times}, 0 positions, {turned}",
  "No time was skipped.",
])

fn expanded(forms: [Text]) -> Set<Text> {
  Set.of(forms.flat_map(form => glob.expand_braces(form, 100) else panic("a form has few choices")))
}

pub fn is_result(contents: [u8]) -> Bool {
  text = contents.utf8()?.strip_suffix("\n") else return false
  is_chart(text) or is_tables(text)
}

fn is_tables(text: Str) -> Bool {
  // An opening, and then five roses.
  parts = text.split_text("\n\n").list()
  parts.size == 6
    and parts[0].split('\n').all(line => is_opening_line(form_of(line)))
    and parts[1..].all(is_rose)
}

// A skip's reason may say anything.
fn is_opening_line(form: Str) -> Bool {
  opening_forms.has(form) or form.starts_with("Skipped: {times}, ")
}

fn is_rose(text: Str) -> Bool {
  forms = text.split('\n').map(form_of)
  account_forms.has(forms[0]) and forms[1..].all(form => mean_forms.has(form) or is_table_row(form))
}

// It may have any count of speed classes.
fn is_table_row(form: Str) -> Bool {
  var cells = form.words().list()
  cells.dedup()
  cells.join(" ") is "From 0+ Total" | "From 0–0 0+ Total" | "0° 0"
}

fn is_chart(text: Str) -> Bool {
  if not text.ends_with("\n</svg>") { return false }

  lines = text.split('\n').list()
  var previous = form_of(lines[0])
  if previous != chart_opening { return false }
  for line in lines[1..] {
    form = form_of(line)
    is_known =
      style_lines.has(line) or shape_forms.has(form) or is_text(form, previous == reason_clip)
    if not is_known { return false }
    previous = form
  }

  true
}

fn is_text(form: Str, is_reason: Bool) -> Bool {
  (tag, some(words)) = (form.strip_suffix("</text>") else return false).cut('>') else return false
  text_tags.has(tag) and if is_reason { not words.has('<') } else { text_forms.has(words) }
}

// The line with 0 for each number. A point or a comma between digits is part of the number.
fn form_of(line: Str) -> Text {
  var form = ""
  for char in line.chars {
    if not char.is_digit() {
      form.push_char(char)
    } else if form.ends_with("0.") or form.ends_with("0,") {
      _ = form.pop()
    } else if not form.ends_with("0") {
      form.push('0')
    }
  }

  form
}
