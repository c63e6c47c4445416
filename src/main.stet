// The command line of `met`, which finds the combinations of settings that no test has tried.
import cli
import cores
import io
import system
import ./basics/numbering { Numbering, TooMany }
import ./counting/questions
import ./hunting/hunt { Hunt }
import ./hunting/leads { Explanation }
import ./hunting/narrowing
import ./hunting/suspects
import ./planning/planner
import ./reading/camera { Camera, Problem }
import ./reading/files { BadFile }
import ./report

// Finds the combinations of camera settings that no test has tried.
data Options {
  strength: Positive = 3,  // how many settings make a combination
  command: Command,
}

type Command =
  | count(settings: cli.File, log: cli.FileOrDash, Count)  // count the gaps
  | list(settings: cli.File, log: cli.FileOrDash, Page)  // list a page of gaps, with their numbers
  // count the gaps that a test would close
  | try_test(settings: cli.File, log: cli.FileOrDash, choices: Choices)
  | fill(settings: cli.File, log: cli.FileOrDash, Fill)  // print tests that close the gaps
  // list a page of the combinations that only failed tests have
  | suspects(settings: cli.File, log: cli.FileOrDash, Page)
  | leads(settings: cli.File, log: cli.FileOrDash)  // list a few suspects that explain the failures
  | narrow(settings: cli.File, log: cli.FileOrDash)  // print a test for each lead
  | number(settings: cli.File, choices: Choices)  // print a combination's number
  | decode(settings: cli.File, number: Size)  // print the combination that has a number

data Count {
  involving: List<Text>,  // only gaps with this SETTING or SETTING=VALUE
}

data Page {
  involving: List<Text>,     // only those with this SETTING or SETTING=VALUE
  page: Positive = 1,        // which page to list
  page_size: Positive = 20,  // how many lines a page has
}

data Fill {
  tests: Positive?,  // stop after this many tests
}

type Choices = List<Text> where it.size > 0
type Positive = Int where it >= 1

Options is cli.Cli { strength as "-k --strength N", command as "COMMAND" }
Command is cli.Cli { try_test as "try" }
Fill is cli.Cli { tests as "-n --tests N" }
Count is cli.Cli { involving as "-w --with SETTING" }

Page is cli.Cli {
  involving as "-w --with SETTING", page as "-p --page N", page_size as "-n --page-size N"
}

// A command line that doesn't suit the settings file.
data BadRequest { message: Text }

data ImpossibleGaps { count: Size }

// Some failed tests or leads were named on standard error, with no answer.
type LooseEnds {}

fn read_camera(file: cli.File, strength: Positive) -> Camera {
  camera = files.read_camera(file)
  if camera.settings.size < strength {
    has = camera.settings.size.with_noun("setting", "settings")
    fail BadRequest { message: "--strength is {strength}, but {file.text()} has {has}" }
  }

  camera
}

fn count_gaps(camera: Camera, log: cli.FileOrDash, strength: Positive, options: Count) {
  spans = camera.parse_spans(options.involving)
  tests = files.read_log(log, camera, strength).tests
  if spans.is_empty() {
    method = questions.quickest_method(camera, strength, cores.count())
    Console.print(report.summary(camera, questions.summarize(camera, tests, strength, method)))
  } else {
    Console.print("{questions.count_involving(camera, tests, strength, spans)}")
  }
}

// The positions `from..to` that the page asks for.
fn Page.positions(self) -> (Int, Int) {
  // A position that's too large for an Int is past the end too.
  from = (@page - 1).checked_mul(@page_size) else Int.max_value()
  (from, from.checked_add(@page_size) else Int.max_value())
}

// How many pages this many lines make. It refuses a page that's past the last.
fn Page.count_pages(self, lines: Size) -> Size {
  pages = max(lines.ceil_div(@page_size), 1)
  if @page > pages { fail BadRequest { message: "the last page is {pages}" } }
  pages
}

fn list_gaps(camera: Camera, log: cli.FileOrDash, strength: Positive, options: Page) {
  spans = camera.parse_spans(options.involving)
  tests = files.read_log(log, camera, strength).tests
  (from, to) = options.positions()
  method = questions.quickest_method(camera, strength, cores.count())
  found = questions.find_page(camera, tests, strength, spans, from, to, method)
  count = found.total
  pages = options.count_pages(count)

  found.gaps.each_between(spans, from - found.before, min(to, count) - found.before, number => {
    Console.print(report.numbered(camera, found.gaps.numbering, number))
  })

  io.print_error(report.page_footer(options.page, pages, count, "gap"))
}

fn try_test(camera: Camera, log: cli.FileOrDash, strength: Positive, words: [Text]) {
  choices = camera.parse_test(words.join(" "))
  tests = files.read_log(log, camera, strength).tests
  Console.print("{questions.closed_by(camera, tests, strength, choices)}")
}

// Prints the tests as lines of a log, and on standard error, the gaps that no test can close.
fn fill_gaps(camera: Camera, log: cli.FileOrDash, strength: Positive, options: Fill) {
  logged = files.read_log(log, camera, strength).tests
  totals = planner.plan(camera, logged, strength, options.tests, cores.count(), step => match step {
    :run(choices, closes) => Console.print(report.planned_test(camera, choices, closes))
    :impossible(choices, gaps) => io.print_error(report.impossible(camera, choices, gaps))
  })

  io.print_error(report.plan_footer(totals))
  if totals.impossible > 0 { fail ImpossibleGaps { count: totals.impossible } }
}

fn read_hunt(camera: Camera, log: cli.FileOrDash, strength: Positive) -> Hunt {
  logged = files.read_log(log, camera, strength)
  Hunt.new(camera, logged.passed(), logged.failed(), strength)
}

fn list_suspects(camera: Camera, log: cli.FileOrDash, strength: Positive, options: Page) {
  spans = camera.parse_spans(options.involving)
  hunt = read_hunt(camera, log, strength)
  (from, to) = options.positions()
  found = suspects.find_page(hunt, spans, from, to)
  pages = options.count_pages(found.total)
  for suspect in found.suspects {
    Console.print(report.suspect(camera, hunt.numbering, suspect))
  }

  io.print_error(report.page_footer(options.page, pages, found.total, "suspect"))
}

fn list_leads(camera: Camera, log: cli.FileOrDash, strength: Positive) {
  hunt = read_hunt(camera, log, strength)
  found = leads.explain(hunt)
  for lead in found.leads { Console.print(report.lead(camera, hunt.numbering, lead)) }
  print_warnings(camera, log, hunt, found)
  if not found.is_complete() { fail LooseEnds {} }
}

// Prints the tests as lines of a log, and on standard error, the leads that have none.
fn narrow_leads(camera: Camera, log: cli.FileOrDash, strength: Positive) {
  hunt = read_hunt(camera, log, strength)
  found = leads.explain(hunt)
  proposals = narrowing.propose_all(camera, hunt, found.leads)
  for index, lead in found.leads {
    match proposals[index] {
      some(proposal) => Console.print(report.proposed_test(camera, lead.number, proposal))
      none => io.print_error(report.no_test(camera, hunt.numbering, lead.number))
    }
  }

  print_warnings(camera, log, hunt, found)
  if not found.is_complete() or proposals.any(proposal => proposal is none) { fail LooseEnds {} }
}

// Names the leads that may have an innocent setting, and the failed tests that have no suspect.
fn print_warnings(camera: Camera, log: cli.FileOrDash, hunt: Hunt, found: Explanation) {
  for hint in found.hints(hunt) { io.print_error(report.lower_strength(camera, hint)) }
  for line in found.unexplained_lines { io.print_error(report.no_suspect(log.text(), line)) }
}

fn print_number(camera: Camera, strength: Positive, words: [Text]) {
  choices = camera.parse_choices(words.join(" "))
  if choices.size != strength {
    given = choices.size.with_noun("setting", "settings")
    fail BadRequest { message: "--strength is {strength}, but the combination has {given}" }
  }

  Console.print("{Numbering.new(camera.setting_of, strength).number(choices)}")
}

fn print_combination(camera: Camera, strength: Positive, number: Size) {
  numbering = Numbering.new(camera.setting_of, strength)
  if number >= numbering.total() {
    fail BadRequest { message: "the last combination is number {numbering.total() - 1}" }
  }

  Console.print(camera.describe(numbering.decode(number)))
}

fn run(command: Command, strength: Positive) {
  match command {
    :count(settings, log, options) =>
      count_gaps(read_camera(settings, strength), log, strength, options)
    :list(settings, log, options) =>
      list_gaps(read_camera(settings, strength), log, strength, options)
    :try_test(settings, log, words) =>
      try_test(read_camera(settings, strength), log, strength, words)
    :fill(settings, log, options) =>
      fill_gaps(read_camera(settings, strength), log, strength, options)
    :suspects(settings, log, options) =>
      list_suspects(read_camera(settings, strength), log, strength, options)
    :leads(settings, log) => list_leads(read_camera(settings, strength), log, strength)
    :narrow(settings, log) => narrow_leads(read_camera(settings, strength), log, strength)
    :number(settings, words) => print_number(read_camera(settings, strength), strength, words)
    :decode(settings, number) =>
      print_combination(read_camera(settings, strength), strength, number)
  }
}

// Prints the message on standard error, with any control characters escaped, and returns the code.
fn report_error(exit_code: u8, message: Str) -> u8 {
  io.report(exit_code, "met: {system.unquoted_line(message)}")
}

fn main() -> u8 {
  options = cli.read<Options>("met") catch e { return cli.report(e) }
  run(options.command, options.strength) catch e {
    return match e {
      BadFile(bad) => report_error(1, bad.message)
      BadRequest(bad) => report_error(2, bad.message)
      Problem(problem) => report_error(2, problem.text())
      TooMany(_) => report_error(2, "there are too many combinations to number: lower --strength")
      ImpossibleGaps(gaps) => report_error(3, report.impossible_in_all(gaps.count))
      LooseEnds(_) => 3
      io.Error(reason) => report_error(2, "{reason}")
    }
  }

  0
}
