// The kinds of text in an article, and the step of the scale that each one stands on.
import json { Json }

// The headings come first, from the highest to the lowest.
pub table Role | label: Str {
  h1           | "H1"
  h2           | "H2"
  h3           | "H3"
  h4           | "H4"
  h5           | "H5"
  h6           | "H6"
  body         | "Body"
  caption      | "Caption"
}

pub fn Role.is_heading(self) -> Bool { self != :body and self != :caption }

// Whether both are headings, and this is the higher one.
pub fn Role.outranks(self, other: Role) -> Bool {
  claim result == (Int(self) < Int(other) <= Int(Role.h6))

  @is_heading() and other.is_heading() and Int(self) < Int(other)
}

pub const lowest_step = -3
pub const highest_step = 8

// Step 0 is the base size, and each step up multiplies it by the ratio.
pub type Step = Int where lowest_step <= it <= highest_step

pub data Steps {
  h1: Step = 5,
  h2: Step = 4,
  h3: Step = 3,
  h4: Step = 2,
  h5: Step = 1,
  h6: Step = 0,
  body: Step = 0,
  caption: Step = -1,
} where h1 >= h2 >= h3 >= h4 >= h5 >= h6

pub Steps is Json

pub fn Steps.step(self, role: Role) -> Step {
  claim result == [@h1, @h2, @h3, @h4, @h5, @h6, @body, @caption][Int(role)]

  match role {
    :h1 => @h1
    :h2 => @h2
    :h3 => @h3
    :h4 => @h4
    :h5 => @h5
    :h6 => @h6
    :body => @body
    :caption => @caption
  }
}

// Puts a role on a step. A heading takes along any others that it would have passed.
pub fn Steps.moved(self, role: Role, step: Step) -> Steps {
  claim result.step(role) == step
  claim every other: Role {
    if other != role {
      result.step(other) == if @is_in_the_way(other, role, step) { step } else { @step(other) }
    }
  }

  Steps {
    h1: @step_after_move(:h1, role, step),
    h2: @step_after_move(:h2, role, step),
    h3: @step_after_move(:h3, role, step),
    h4: @step_after_move(:h4, role, step),
    h5: @step_after_move(:h5, role, step),
    h6: @step_after_move(:h6, role, step),
    body: @step_after_move(:body, role, step),
    caption: @step_after_move(:caption, role, step),
  }
}

spec fn Steps.is_in_the_way(self, other: Role, moved: Role, step: Step) -> Bool {
  (other.outranks(moved) and @step(other) < step) or (moved.outranks(other) and @step(other) > step)
}

fn Steps.step_after_move(self, role: Role, moved: Role, step: Step) -> Step {
  if role == moved { return step }
  if role.outranks(moved) { return max(@step(role), step) }
  if moved.outranks(role) { return min(@step(role), step) }
  @step(role)
}
