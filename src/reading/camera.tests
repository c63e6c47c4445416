const sample = """
  # A pair may come first.
  forbid flash=on mode=video

  mode: photo video  # a comment
  aspect : 3:2 16:9
  flash:off on
  forbid mode=video flash=on
  """

fn parse(text: Str) -> Camera { Camera.parse(text.lines().map(line => copy line.bytes)) }

test "settings and pairs are read" {
  camera = parse(sample)
  expect camera.settings[1] == Setting { name: "aspect", first: 2, end: 4 }
  expect camera.setting_of == [0, 0, 1, 1, 2, 2]
  expect camera.rivals == [[], [5], [], [], [], [1]]
  expect camera.describe([1, 3, 4]) == "mode=video aspect=16:9 flash=off"
}

fn problem_in(text: Str) -> Text {
  _ = parse(text) catch e { return "{e.number}: {e.problem}" }
  "none"
}

test problem_in {
  "a: x\nb"                 => "2: expected 'SETTING: VALUE...' or 'forbid SETTING=VALUE SETTING=VALUE'"
  "a: x, y"                 => "1: 'x,' can't be a name: use one word, with no '=' or ','"
  "a b: x"                  => "1: 'a b' can't be a name: use one word, with no '=' or ','"
  ": x"                     => "1: '' can't be a name: use one word, with no '=' or ','"
  "a: # x"                  => "1: a has no values"
  "a: x\n\na: y"            => "3: a is given twice"
  "a: x x"                  => "1: a=x is given twice"
  "a: x y\nforbid a=x"      => "2: a forbidden pair needs a value for each of two settings"
  "a: x y\nforbid a=x a=y"  => "2: a is given twice"
  "forbid a=x b=x\na: x"    => "1: there's no setting 'b'"
  "forbid: x\nforbidden: y" => "none"
}

test "defaults are read from any number of lines, even before their settings" {
  camera = parse("default flash=off\n{sample}\n\tdefault\taspect=16:9 mode=video  # a comment")
  expect camera.defaults == Map.of_pairs([(0, 1), (1, 3), (2, 4)])
  expect parse(sample).defaults.is_empty()
}

test "a setting may be named default" {
  line = each("default: a b", "default:a b", "default : a b", "default\t:a b")
  camera = parse("{line}\ndefault default=b")
  expect camera.labels == ["default=a", "default=b"] and camera.defaults == Map.of_pairs([(0, 1)])
}

test "a bad default is refused, with its line" {
  expect problem_in("a: x\n{each("default", " default  # a=x")}")
    == "2: 'default' has to be followed by one or more SETTING=VALUE"
  expect problem_in("default b=x\na: x") == "1: there's no setting 'b'"
  expect problem_in("a: x\ndefault a=y") == "2: a has no value 'y'"
  expect problem_in("a: x\ndefault a") == "2: expected SETTING=VALUE, but found 'a'"

  second = each("a=x", "a=y")
  expect problem_in("default a=x\na: x y\ndefault {second}") == "3: a already has a default"
  expect problem_in("a: x y\ndefault a=x {second}") == "2: a is given twice"
}

test "a test's choices are put in order, and may be incomplete" {
  expect parse(sample).parse_test(" flash=on\tmode=photo ") == [0, 5]
}

test "a test has the defaults that it leaves out, and a blank text has none" {
  camera = parse("{sample}\ndefault flash=on aspect=16:9")
  expect camera.parse_test("mode=photo") == [0, 3, 5]
  expect camera.parse_test("aspect=3:2") == [2, 5]
  expect camera.parse_test("flash=off mode=video") == [1, 3, 4]
  expect camera.parse_test("mode=video") fails :forbidden("mode=video flash=on")
  expect camera.parse_test(" ").is_empty()
}

test "a bad test is refused" {
  camera = parse(sample)
  expect camera.parse_test("mode") fails :not_a_choice("mode")
  expect camera.parse_test("zoom=2") fails :unknown_setting("zoom")
  expect camera.parse_test("mode=night") fails :unknown_value("mode", "night")
  expect camera.parse_test("mode=photo flash=on mode=video") fails :repeated("mode")
  expect camera.parse_test("flash=on aspect=3:2 mode=video") fails :forbidden("mode=video flash=on")
  expect camera.parse_test([0xff]) fails :not_utf8
}

test "a complete test has a value for each setting, and no forbidden pair" {
  camera = parse(sample)
  expect camera.is_complete_test([0, 2, 5]) and camera.is_complete_test([1, 3, 4])
  expect not camera.is_complete_test(each([1, 2, 5], [0, 1, 4], [5, 2, 0], [0, 2, 6]))
  expect not camera.is_complete_test([0, 2])
}
