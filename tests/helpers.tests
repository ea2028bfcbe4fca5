// Shorthand for writing descriptions and reading the answers, with any types of role and label.
import conversation { Branch, Name, Protocol, Step, UnseenChoice }

pub fn branch<Role: Name, Label: Name>(
  take to: Role,
  take label: Label,
  take steps: List<Step<Role, Label>> = [],
) -> Branch<Role, Label> {
  Branch { to, label, steps }
}

// A choice of two branches, in which the chooser tells just one other role which it took.
pub data Secret<Role, Label> { chooser: Role, told: Role, labels: (Label, Label) }

pub fn Secret.either<Role: Name, Label: Name>(
  self,
  take first: List<Step<Role, Label>>,
  take second: List<Step<Role, Label>>,
) -> List<Step<Role, Label>> {
  [:choice(@chooser, [branch(@told, @labels.0, first), branch(@told, @labels.1, second)])]
}

pub fn rejection<Role: Name, Label: Name>(
  steps: [Step<Role, Label>],
  max_states: Size = conversation.default_max_states,
) -> UnseenChoice<Role, Label> {
  _ = conversation.project(steps, max_states) catch :unseen_choice(unseen) { return unseen }
  panic("the description was accepted")
}

// Every role in order, with its machine's own role and text.
pub fn printed<Role: Name + Shown, Label: Name + Shown>(
  protocol: Protocol<Role, Label>,
) -> List<Text> {
  protocol.roles().map(role => "{role}, {protocol.machine(role).role}\n{protocol.machine(role)}")
}
