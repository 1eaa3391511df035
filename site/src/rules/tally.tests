import ./article { parse }
import ./code_blocks
import ./examples { Token, code_of }

expect sample_of_prose(parse("A b.\n```\n    c\n\td")) == "A b."

test "no block of code changes the average character" (tokens: List<Token>) {
  code = code_blocks.fenced(code_of(tokens), lead: "")
  for prose in ["", "A b.\n\n- c\n\n> d"] {
    expect sample_of_prose(parse("{code}\n{prose}\n{code}")) == sample_of_prose(parse(prose))
  }
}
