import ./description { Branch, Step }
import ./flow

type Steps = List<Step<Text, Text>>

fn printed(steps: Steps, role: Text) -> Text {
  graph = flow.build(steps)
  "{machine_for(Lanes(graph, graph.roles()), role, max_states: 100)}"
}

fn quote(carrier: Text) -> Steps {
  [
    :message("shop", carrier, "ask"),
    :choice(carrier, [Branch { to: "shop", label: "price" }, Branch { to: "shop", label: "busy" }]),
  ]
}

const offer: Step<Text, Text> = :message("shop", "buyer", "offer")

test "a role that's in two parts splits into shares, and joins them for the later steps" {
  expect printed([:side_by_side([quote("x"), quote("y")]), offer], "shop") == """
    0: split -> 1 and 2
    1: send ask to x -> 3
    2: send ask to y -> 4
    3: receive price from x -> 5
    3: receive busy from x -> 5
    4: receive price from y -> 5
    4: receive busy from y -> 5
    5: join 2 shares -> 6
    6: send offer to buyer -> 7
    7: finished
    """
}

test "with no later steps, each share just finishes" {
  expect printed([:side_by_side([[offer], [], [:message("x", "shop", "price")]])], "shop") == """
    0: split -> 1 and 2
    1: send offer to buyer -> 3
    2: receive price from x -> 3
    3: finished
    """
}

test "a role that's in one part or none has the machine that it would if they ran in turn" {
  role: Text = each("x", "y", "buyer")
  expect printed([:side_by_side([quote("x"), quote("y")]), offer], role)
    == printed(quote("x") + quote("y") + [offer], role)
}
