// The camera's settings, forbidden pairs and defaults, and the text for them and for its tests.
//
//     mode: photo video             # a setting and its values
//     forbid mode=video flash=on    # a forbidden pair
//     default mode=photo            # the value in a test that leaves the setting out
//
// A test is written as its choices, in any order: `flash=on mode=photo`.
import ../basics/numbering { Choice }
import ../basics/runs { Span }

// A setting's choices are `first..end`.
pub data Setting { name: Text, first: Choice, end: Choice }

pub fn Setting.span(self) -> Span { Span { first: @first, end: @end } }

pub type Camera {
  pub readonly settings: List<Setting> = [],

  // These have an item for each choice. Its rivals are the choices that it's forbidden with.
  pub readonly setting_of: List<Size> = [],
  pub readonly rivals: List<List<Choice>> = [],
  pub readonly labels: List<Text> = [],

  pub readonly defaults: Map<Size, Choice> = Map(),  // for each setting that has one

  by_label: Map<List<u8>, Choice> = Map(),
  by_name: Map<Text, Size> = Map(),
}
  claim @rivals.size == @setting_of.size and @labels.size == @setting_of.size
  claim are_settings(@settings, @setting_of) and are_consecutive(@settings, @setting_of.size)
  claim are_rivals(@rivals, @setting_of)
  claim every _, choice in @by_label { choice < @setting_of.size }
  claim every setting, choice in @defaults { @setting_of.get(choice) == setting }

// Each setting has a run of choices, and every choice is in one of those.
spec fn are_settings(settings: [Setting], setting_of: [Size]) -> Bool {
  (every index in setting_of { index < settings.size }) and every index, setting in settings {
    setting.first < setting.end <= setting_of.size and every choice, own in setting_of {
      (own == index) == (setting.first <= choice < setting.end)
    }
  }
}

spec fn are_consecutive(settings: [Setting], choices: Int) -> Bool {
  choices == (settings.last()?.end else 0) and every index, setting in settings {
    setting.first == if index == 0 { 0 } else { settings[index - 1].end }
  }
}

// A forbidden pair is of two settings, and is listed for both of its choices.
spec fn are_rivals(rivals: [List<Choice>], setting_of: [Size]) -> Bool {
  rivals.size == setting_of.size and every choice, others in rivals {
    every other in others {
      other < rivals.size and setting_of[other] != setting_of[choice] and rivals[other].has(choice)
    }
  }
}

pub spec fn Camera.forbids(self, a: Int, b: Int) -> Bool {
  0 <= a < @rivals.size and any rival in @rivals[a] { rival == b }
}

pub spec fn Camera.has_forbidden_pair(self, choices: [Choice]) -> Bool {
  any a in choices {
    any b in choices { @forbids(a, b) }
  }
}

pub type Problem =
  | not_utf8
  | carriage_return
  | hash_in_word
  | bad_line
  | bad_name(Text)
  | no_values(Text)
  | repeated(Text)
  | bad_pair
  | empty_default
  | second_default(Text)
  | not_a_choice(Text)
  | unknown_setting(Text)
  | unknown_value(setting: Text, value: Text)
  | forbidden(Text)
  | misplaced_mark

pub Problem is Shown {
  fn text(self) -> Text {
    match self {
      :not_utf8 => "the text isn't UTF-8"
      :carriage_return =>
        "there's a carriage return inside the line: end each line with LF or CR LF"
      :hash_in_word => "'#' can't be part of a word: to start a comment, put a space before it"
      :bad_line => "expected 'SETTING: VALUE...' or 'forbid SETTING=VALUE SETTING=VALUE'"
      :bad_name(name) => "'{name}' can't be a name: use one word, with no '=' or ','"
      :no_values(name) => "{name} has no values"
      :repeated(name) => "{name} is given twice"
      :bad_pair => "a forbidden pair needs a value for each of two settings"
      :empty_default => "'default' has to be followed by one or more SETTING=VALUE"
      :second_default(name) => "{name} already has a default"
      :not_a_choice(word) => "expected SETTING=VALUE, but found '{word}'"
      :unknown_setting(name) => "there's no setting '{name}'"
      :unknown_value(setting, value) => "{setting} has no value '{value}'"
      :forbidden(pair) => "{pair} is a forbidden pair"
      :misplaced_mark => "'failed' has to begin a line, and be followed by the test's settings"
    }
  }
}

pub data BadLine { number: Int, problem: Problem }

// Returns the part of a line that comes before any comment. A carriage return with text on both
// sides is refused, even in a comment, since an editor may show that as two lines.
pub fn without_comment(line: [u8]) -> [u8] {
  claim if succeeds { result.size <= line.size and result == line[..result.size] }
  claim if succeeds {
    not result.has('#') and (result == line or line[result.size] == '#')
  }

  // No word is cut in two.
  claim if succeeds and 0 < result.size < line.size { line[result.size - 1] is ' ' | '\t' }

  if line.trim().find('\r') is not none { fail Problem.carriage_return }
  end = line.find_or_end('#')
  if 0 < end < line.size and line[end - 1] is not (' ' | '\t') { fail Problem.hash_in_word }
  line[..end]
}

// A line that names choices, with the text after its first word.
type Rule = forbid(List<u8>) | default(List<u8>)

fn Rule.of_line(content: [u8]) -> Rule? {
  word = try content.words().first()
  rest = content[word.size..]
  if word == "forbid".bytes { return :forbid(rest) }

  // With a colon next, it's the name of a setting.
  if word == "default".bytes and not rest.trim_start().starts_with(":") { return :default(rest) }
  none
}

// Reads a settings file. A pair or a default may come before the settings that it names.
pub fn Camera.parse(lines: [List<u8>]) -> Camera {
  var camera = Camera {}, rules = List<(Int, Rule)>()
  for index, line in lines {
    number = index + 1
    content = without_comment(line).trim() catch problem { fail BadLine { number, problem } }
    if content.is_empty() { continue }
    if Rule.of_line(content) is some(rule) {
      rules.push((number, rule))
    } else {
      camera.add_setting(content) catch problem { fail BadLine { number, problem } }
    }
  }

  for (number, rule) in rules {
    camera.add_rule(rule) catch problem { fail BadLine { number, problem } }
  }

  camera
}

fn check_name(name: Str) {
  is_bad = name.is_empty()
    or name.char_list().any(c => c is '=' | ',' or c.is_space() or c.is_unsafe_to_print())
  if is_bad { fail Problem.bad_name(name) }
}

fn Camera.add_setting(edit self, line: [u8]) {
  text = line.utf8() else fail Problem.not_utf8
  (head, some(values)) = text.cut(':') else fail Problem.bad_line
  name = head.trim()
  check_name(name)
  if @by_name.has(name) { fail Problem.repeated(name) }

  var labels = Set<Text>()
  for value in values.words() {
    check_name(value)
    label = "{name}={value}"
    if labels.has(label) { fail Problem.repeated(label) }
    labels.add(label)
  }

  if labels.is_empty() { fail Problem.no_values(name) }

  first = @labels.size
  for label in labels {
    invariant every _, choice in @by_label { choice < @labels.size }

    @by_label[label.bytes] = @labels.size
    @labels.push(label)
  }

  @setting_of.grow_to(@labels.size, @settings.size)
  @rivals.grow_to(@labels.size, [])
  @by_name[name] = @settings.size
  @settings.push(Setting { name, first, end: @labels.size })
}

fn Camera.add_rule(edit self, rule: Rule) {
  match rule {
    :forbid(pair) => @forbid(pair)
    :default(labels) => @add_defaults(labels)
  }
}

fn Camera.forbid(edit self, pair: [u8]) {
  choices = @parse_choices(pair)
  [a, b] = choices else fail Problem.bad_pair
  _ = @rivals[a].push_unique(b)
  _ = @rivals[b].push_unique(a)
}

fn Camera.add_defaults(edit self, labels: [u8]) {
  choices = @parse_choices(labels)
  if choices.is_empty() { fail Problem.empty_default }
  for choice in choices {
    setting = @setting_of[choice]
    if @defaults.has(setting) { fail Problem.second_default(@settings[setting].name) }
    @defaults[setting] = choice
  }
}

fn Camera.find_setting(self, name: Str) -> read Setting {
  @settings[@by_name.get(name) else fail Problem.unknown_setting(name)]
}

// Finds a choice by its label, such as iso=100.
pub fn Camera.choice_with_label(self, label: [u8]) -> Choice? { @by_label.get(label) }

fn Camera.find_choice(self, label: [u8]) -> Choice {
  if @choice_with_label(label) is some(choice) { return choice }
  text = label.utf8() else fail Problem.not_utf8
  (name, some(value)) = text.cut('=') else fail Problem.not_a_choice(text)
  fail Problem.unknown_value(@find_setting(name).name, value)
}

// Reads choices of different settings, and puts them in order.
pub fn Camera.parse_choices(self, text: [u8]) -> List<Choice> {
  var choices = List<Choice>()
  for label in text.words() { choices.push(@find_choice(label)) }
  choices.sort()
  @check_settings_differ(choices)
  choices
}

// Reads names of different settings, each with or without a value, and puts them in order.
pub fn Camera.parse_spans(self, words: [Text]) -> List<Span> {
  var spans = List<Span>()
  for word in words {
    if word.has('=') {
      spans.push(Span.only(@find_choice(word)))
    } else {
      spans.push(@find_setting(word).span())
    }
  }

  spans.sort_by(span => span.first)
  @check_settings_differ(spans.map(span => span.first))
  spans
}

fn Camera.check_settings_differ(self, in_order: [Choice]) {
  for i in 1..in_order.size {
    setting = @setting_of[in_order[i]]
    if setting == @setting_of[in_order[i - 1]] { fail Problem.repeated(@settings[setting].name) }
  }
}

// Whether a test that gives these choices ran with this one.
pub spec fn Camera.ran_with(self, given: [Choice], choice: Int) -> Bool {
  (any one in given { one == choice }) or any setting, default in @defaults {
    default == choice and every one in given { @setting_of.get(one) != setting }
  }
}

// Adds the default of each setting that a test leaves out, and puts the choices in order.
pub fn Camera.with_defaults(self, given: [Choice]) -> List<Choice> {
  claim every choice: Choice { result.has(choice) == @ran_with(given, choice) }

  var left_out = copy @defaults
  for at, choice in given {
    invariant every setting: Size {
      is_given = any one in given[..at] { @setting_of.get(one) == setting }
      left_out.get(setting) == if is_given { none } else { @defaults.get(setting) }
    }

    _ = left_out.swap_remove(@setting_of[choice])
  }

  prove every setting, default in left_out {
    @defaults.get(setting) == default and @ran_with(given, default)
  }

  prove every choice in left_out.values() { @ran_with(given, choice) }
  prove every setting, default in @defaults {
    if every one in given { @setting_of.get(one) != setting } {
      left_out.get(setting) == default and left_out.values().has(default)
    }
  }

  (given + left_out.values()).sorted()
}

// Writing out a default that a test left out doesn't change the test.
pub proof fn giving_a_default_changes_nothing(camera: Camera, given: [Choice], default: Choice) {
  require camera.ran_with(given, default)

  claim every choice: Choice {
    camera.ran_with(given + [default], choice) == camera.ran_with(given, choice)
  }
}

// Reads a test, which may leave out some settings, but can't have a forbidden pair, even by a
// default. A blank text is no test, so it has no defaults.
pub fn Camera.parse_test(self, text: [u8]) -> List<Choice> {
  claim if succeeds { not @has_forbidden_pair(result) }

  given = @parse_choices(text)
  if given.is_empty() { return [] }
  choices = @with_defaults(given)
  if @forbidden_pair(choices) is some((a, b)) { fail Problem.forbidden(@describe([a, b])) }
  choices
}

// Finds a forbidden pair among some choices that are in order.
pub fn Camera.forbidden_pair(self, choices: [Choice]) -> (Choice, Choice)? {
  claim if result is some((a, b)) { choices.has(a) and choices.has(b) and @forbids(a, b) }
  claim if choices.is_sorted() and result is none { not @has_forbidden_pair(choices) }

  for at, choice in choices {
    invariant if choices.is_sorted() {
      every a in choices[..at] {
        every b in choices { b <= a or not @forbids(a, b) }
      }
    }

    for index, rival in @rivals[choice] {
      invariant if choices.is_sorted() {
        every b in @rivals[choice][..index] { b <= choice or not choices.has(b) }
      }

      if rival > choice and choices.get(choices.partition_point(c => c < rival)) == rival {
        return (choice, rival)
      }
    }
  }

  none
}

// Whether these are a value for each setting, in order, with no forbidden pair.
pub fn Camera.is_complete_test(self, choices: [Choice]) -> Bool {
  claim if result {
    @has_each_setting(choices) and not @has_forbidden_pair(choices)
  }

  @has_each_setting(choices) and choices.is_sorted() and @forbidden_pair(choices) is none
}

pub fn Camera.has_each_setting(self, choices: [Choice]) -> Bool {
  choices.size == @settings.size
    and every index, choice in choices { @setting_of.get(choice) == index }
}

// Writes choices as they're written in the log.
pub fn Camera.describe(self, choices: [Choice]) -> Text {
  choices.map(choice => @labels[choice][..]).join(" ")
}
