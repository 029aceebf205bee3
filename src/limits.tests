import ./helpers { shapes_of }

test parse_ends {
  "3"             => (3, 3)
  "0"             => (0, 0)
  "2..5"          => (2, 5)
  "..5"           => (0, 5)
  "2.."           => (2, none)
  "0..1000000000" => (0, 1_000_000_000)
}

fn rule_of(text: Str, scope: Scope, words: Str, turns: Turns = :free) -> Rule {
  Rule.parse(text, scope, shapes_of(words), turns)
}

test "a malformed range is refused" {
  scope = each(Scope.all)
  for ending in [
    "", "=", "=..", "=-1", "=+1", "= 1", "=1.5", "=1...2", "=1..2..3", "=1,2", "=1=1", "==1", "=x",
    "=1000000001", "=..1000000001", "=1000000001..", "=99999999999999999999",
  ] {
    expect rule_of("domino{ending}", scope, "domino") fails LimitError { problem: :malformed, .. }
  }

  expect rule_of("domino=3..2", scope, "domino") fails LimitError { problem: :backward, .. }
}

test "each word has to be a shape" {
  expect rule_of(
    "{each("", "domino,", ",domino", "Q4", "x.x", "domino x")}=1",
    :together,
    "domino",
  ) fails LimitError { problem: :bad_shape(_, _), .. }
}

// Returns how many different shapes a limit names, or none if it's refused.
fn different(limited: Str, words: Str, turns: Turns) -> Int? {
  rule = rule_of("{limited}=1", :separately, words, turns) catch _ { return none }
  rule.groups.size
}

test different {
  "pentominoes", "pentominoes", :free             => 12
  "pentominoes", "pentominoes", :rotate           => 18
  "pentominoes", "pentominoes", :fixed            => 63
  "heptominoes", "heptominoes", :free             => 108
  "L4,J4,xxx/x..", "L4", :free                    => 1
  "L4,J4", "tetrominoes", :rotate                 => 2
  "J4", "L4", :rotate                             => none
  "trominoes", "domino I3", :free                 => none
  "domino,2x1,XX", "1x2", :rotate                 => 1
  "domino", "1x2", :fixed                         => none
  "x/x", "2x1", :fixed                            => 1
  "2x3", "xx/xx/xx", :rotate                      => 1
  "2x3", "xx/xx/xx", :fixed                       => none
  "2x2", "L3", :free                              => none
  "1000000000x999999", "999999x1000000000", :free => 1
}

test "a shape is in one group, in each of the ways that the command names it" {
  expect rule_of("xx,2x1,I3=1", :separately, "1x2 x I3 x/x").groups
    == [shapes_of("1x2 x/x"), shapes_of("I3")]
  expect rule_of("xx,2x1,I3=1", :together, "1x2 x I3 x/x").groups == [shapes_of("1x2 x/x I3")]
}
