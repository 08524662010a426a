// Names come from a caller's data. Whatever is in one, it mustn't change what a sentence says.

import retention { Archive, BadRule, Kind, Rule, Schedule, UnknownName, Verdict }
import ./dates { event }

fn is_one_safe_line(text: Str) -> Bool {
  not text.char_list().any(char => char.is_unsafe_to_print())
}

test "any verdict or refusal is one line that's safe to print" (
  verdict: Verdict,
  refusal: BadRule,
  unknown: UnknownName,
) {
  expect ["{verdict}", "{refusal}", "{unknown}"].all(text => is_one_safe_line(text))
}

// Each sentence that has a name in it, with this name for every class, rule, hold and event.
fn sentences_with(name: Str) -> List<Text> {
  own = Kind.other(name)
  histories: List<List<Kind>> = [
    [],
    [own],
    [own, :complaint],
    [:closed, own],
    [:hold_placed(name)],
    [:hold_placed(name), :hold_placed(name)],
    [:hold_released(name)],
  ]

  var archive = Archive.new([name], [name])
  for kinds in histories {
    _ = archive.add(name, kinds.map(kind => event("2020-01-01", kind)))
  }

  rule = Rule { name, classes: [name], keep: :years(1), starts_on: [own] }
  schedule = Schedule.new(archive, [
    rule,
    Rule { ..rule, keep: :forever, only_if: [:complaint] },
    Rule { ..rule, starts_on: [:closed], stops_on: [own], only_if: [:closed] },
  ])

  refusals = [UnknownName.class(name), UnknownName.event(name)].map(unknown => {
    "{BadRule { rule: name, flaw: :unknown(unknown) }}"
  })

  List.filled_by(archive.size(), file => "{schedule.verdict(file)}") + refusals
}

// A sentence's own words, and the names that it has in quotation marks.
data Reading { words: Text = "", names: List<Text> = [] }

fn reading_of(sentence: Str) -> Reading {
  var reading = Reading {}, rest = sentence.char_list().reversed()
  while rest.pop() is some(char) {
    if char == '"' {
      reading.names.push(read_name(edit rest))
    } else {
      reading.words.push_char(char)
    }
  }

  reading
}

// `rest` has the next character last.
fn read_name(edit rest: List<Char>) -> Text {
  var name = ""
  while rest.pop() is some(char) and char != '"' {
    name.push_char(if char == '\\' { read_escape(edit rest) } else { char })
  }

  name
}

fn read_escape(edit rest: List<Char>) -> Char {
  first = rest.pop() else return '\\'
  if first != 'u' { return first }
  var code = 0
  while rest.pop() is some(char) and char != '}' {
    if char.to_digit(16) is some(digit) { code = code * 16 + digit }
  }

  Char.of(u32(code)) else panic("an escape is a character")
}

// What a name could use to end itself, or its line, or to look like an escape.
const pieces: List<Text> = [
  "\"",
  "\\",
  "\n",
  "\r",
  "\u{7f}",
  "\u{85}",
  "\u{202e}",
  "u\{a\}",
  "é",
  "a",
]

test "a name reads back as itself, and leaves its sentence's words alone" (
  start: Text,
  picks: List<u8>,
) {
  name = start + picks.map(pick => pieces[pick % pieces.size]).join("")
  usual = sentences_with("usual").map(reading_of)
  for at, sentence in sentences_with(name) {
    expect is_one_safe_line(sentence) and not usual[at].names.is_empty()
    expect reading_of(sentence) == Reading { ..usual[at], names: usual[at].names.map(_ => name) }
  }
}
