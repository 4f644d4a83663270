import unexpand { Decision, Syntax }
import ./helpers { choose, variables_of }

fn refusal(text: Str, settings: [Str], syntax: Syntax, decisions: [Decision] = []) -> Text {
  _ = unexpand.make_template(text, variables_of(settings), syntax, [], decisions) catch problem {
    return "{problem}"
  }

  panic("expected a refusal")
}

test "a refusal says which name or place is at fault" {
  expect refusal("x", ["1A=x"], Syntax.dollar()) == `"1A" can't be the name of a variable`
  expect refusal("x", ["A=x", "A=y"], Syntax.dollar()) == "A is given two different values"
  expect refusal("x", ["true=x"], Syntax.jinja())
    == "true means something else in this syntax, so it needs another name"
  expect refusal("x", ["A=x"], Syntax.envsubst_only(["B"]))
    == "A isn't in the syntax's list of names, so it wouldn't be expanded"
  expect refusal("$a\né $b", [], Syntax.envsubst())
    == "line 2, column 3: the syntax has no escape for this character"
  expect refusal("port 8080", ["PORT=8080"], Syntax.dollar(), [choose("PORT", 4, 8)])
    == "PORT at bytes 4 to 8: the place doesn't hold that variable's value"
}

test "a refused list says which entry is at fault" {
  expect Syntax.envsubst_only(["$PORT"]) fails problem
    and "{problem}" == `the list has "$PORT", which can't be the name of a variable`
}
