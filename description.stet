// What a user writes to describe a conversation, and the ways in which that can be malformed.

// What's asked of the types of roles and labels.
pub trait Name: Key + Copy + Owned {}

every other type is Name {}

pub type Step<Role, Label> =
  // The first role sends a message to the second.
  | message(Role, Role, Label)
  // The role picks one branch. Whichever it is, the steps after the choice come next.
  | choice(Role, List<Branch<Role, Label>>)
  // A named list of steps. It runs once, unless it reaches a `repeat` with its name.
  | loop(Text, List<Step<Role, Label>>)
  // Goes back to the start of the nearest enclosing loop with this name.
  | repeat(Text)
  // Parts that all run, interleaved in any way. A role goes on once it has done its share of each.
  | side_by_side(List<List<Step<Role, Label>>>)

// A branch begins with the message by which the chooser announces it.
pub data Branch<Role, Label> { to: Role, label: Label, steps: List<Step<Role, Label>> = [] }

pub data Message<Role, Label> { from: Role, to: Role, label: Label }

pub fn Message.involves<Role: Equal, Label>(self, role: Role) -> Bool {
  @from == role or @to == role
}

Message<Role: Shown, Label: Shown> is Shown {
  fn text(self) -> Text { "{@from} -> {@to}: {@label}" }
}

// Where a step is: its index in its list, after those of the steps, branches and parts around it.
pub type Place = List<Size>

pub type Flaw<Role, Label> =
  | message_to_self(Message<Role, Label>)
  | no_branches
  | duplicate_branch(Message<Role, Label>)
  | unknown_loop(Text)
  | empty_loop(Text)
  | unreachable_step
  | shared_queue(Message<Role, Label>)
  | repeat_out_of_part(Text)

pub data Malformed<Role, Label> { place: Place, flaw: Flaw<Role, Label> }

Malformed<Role: Shown, Label: Shown> is Shown {
  fn text(self) -> Text {
    problem = match @flaw {
      :message_to_self(message) => "has a role send to itself ({message})"
      :no_branches => "is a choice with no branches"
      :duplicate_branch(message) => "begins as an earlier branch does ({message})"
      :unknown_loop(name) => "repeats \"{name}\", but isn't inside a loop of that name"
      :empty_loop(name) => "repeats \"{name}\" before any message has been sent in it"
      :unreachable_step => "can never be reached"
      :shared_queue(message) => "shares a queue with a part that runs beside it ({message})"
      :repeat_out_of_part(name) => "repeats \"{name}\", which is outside its part"
    }

    "the step at {@place} {problem}"
  }
}
