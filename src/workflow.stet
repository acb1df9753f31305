// The stages of a desk and the moves between them, read from lines such as
//
//     received <-> screened -> offered
//     received <- offered

// `from` and `to` are positions in a Workflow's stages.
pub data Move { from: Size, to: Size }

pub type Workflow {
  pub readonly stages: List<Text> = [],  // in the order that they're first named
  pub readonly forward: List<Move> = [],
  pub readonly backward: List<Move> = [],
}
  claim @stages.all_distinct(name => name)
  claim every move in @forward { move.from < @stages.size and move.to < @stages.size }
  claim every move in @backward { move.from < @stages.size and move.to < @stages.size }

pub table Mistake | message: LogLine {
  missing_stage   | "an arrow needs a stage on each side"
  unknown_arrow   | "the arrows are ->, <- and <->"
  not_a_name      | "a stage has to be the name of one folder"
  like_a_comment  | "a stage can't begin with #, and a comment takes a whole line"
  same_stage      | "a move has to lead to another stage"
}

pub type Invalid = line(number: Int, Mistake) | no_stages

pub Invalid is Shown {
  fn text(self) -> LogLine {
    match self {
      :line(number, mistake) => "line {number} of the moves: {mistake.message}"
      :no_stages => "the moves name no stages"
    }
  }
}

// `<->` comes before `<-`, since the first that matches is taken.
table Arrow | spelling: Str | goes_forward: Bool | goes_back: Bool {
  both      | "<->"         | true               | true
  forward   | "->"          | true               | false
  back      | "<-"          | false              | true
}

pub fn parse(text: Str) -> Workflow {
  var workflow = Workflow {}
  for index, line in text.lines() {
    if line.is_blank() or line.trim().starts_with("#") { continue }
    workflow.add_line(line) catch mistake { fail Invalid.line(index + 1, mistake) }
  }

  if workflow.stages.is_empty() { fail Invalid.no_stages }
  workflow
}

fn Workflow.add_line(edit self, line: Str) {
  (names, arrows) = split_at_arrows(line)
  var left = @add_stage(names[0].trim())
  for at, arrow in arrows {
    right = @add_stage(names[at + 1].trim())
    if left == right { fail Mistake.same_stage }
    if arrow.goes_forward { @forward.push(Move { from: left, to: right }) }
    if arrow.goes_back { @backward.push(Move { from: right, to: left }) }
    left = right
  }
}

// Returns the stage's position, adding it if it's new.
fn Workflow.add_stage(edit self, name: Str) -> Size {
  if name.is_empty() { fail Mistake.missing_stage }
  if ["<", ">", "→", "←", "↔"].any(sign => name.contains(sign)) { fail Mistake.unknown_arrow }
  if name.starts_with("#") { fail Mistake.like_a_comment }
  if name is "." | ".." or name.has('/') or name.has(0) { fail Mistake.not_a_name }

  if @stages.find_where(stage => stage == name) is some(known) { return known }
  @stages.push(name)
  @stages.size - 1
}

// Returns the text around a line's arrows, and the arrows, which are one fewer.
fn split_at_arrows(line: Str) -> (List<Str>, List<Arrow>) {
  var names = List<Str>(), arrows = List<Arrow>(), start = 0, at = 0
  while at < line.size {
    if Arrow.all.first_where(each => line.bytes[at..].starts_with(each.spelling)) is some(arrow) {
      end = at + arrow.spelling.size
      if line.get(at - 1) == '-' or line.get(end) == '-' { fail Mistake.unknown_arrow }
      names.push(line[start..at])
      arrows.push(arrow)
      (start, at) = (end, end)
    } else {
      at += 1
    }
  }

  names.push(line[start..])
  (names, arrows)
}
