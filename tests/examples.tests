// The descriptions that several files of tests use, with Text for roles and labels.
import conversation { Step }
import ./helpers { Secret, branch }

pub type Steps = List<Step<Text, Text>>

// a tells only b whether it went left or right.
pub const turn = Secret<Text, Text> { chooser: "a", told: "b", labels: ("l", "r") }

// README.md's checkout.
pub fn haggling() -> Steps {
  [
    :loop("haggle", [
      :message("seller", "buyer", "quote"),
      :choice("buyer", [
        branch("seller", "counter", [:repeat("haggle")]),
        branch("seller", "accept", [:message("seller", "bank", "charge")]),
        branch("seller", "decline", [:message("seller", "bank", "cancel")]),
      ]),
    ]),
  ]
}

// c hears from a, or else from b, so a later message from a may race with b's.
pub fn relay() -> Steps {
  [
    :choice("a", [
      branch("c", "direct", [:message("a", "b", "idle")]),
      branch("b", "relay", [:message("b", "c", "relayed")]),
    ]),
  ]
}
