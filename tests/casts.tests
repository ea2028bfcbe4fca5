// Examples of casting a protocol with the participants of one run.
import conversation { Protocol, SharedName, UnknownRole }
import ./examples { Steps }
import ./helpers { printed }

fn checkout() -> Protocol<Text, Text> { conversation.project(examples.haggling()) }

fn names(take pairs: List<(Text, Text)>) -> Map<Text, Text> { Map.of_pairs(pairs) }

const participants = names([("buyer", "cart7"), ("seller", "books"), ("bank", "north")])

fn failure(take pairs: List<(Text, Text)>) -> Text {
  protocol = checkout()
  _ = protocol.cast(names(pairs)) catch e { return "{e}" }
  panic("the cast was made")
}

test "each role of an order goes by its new name" {
  order = checkout().cast(participants)
  expect order.roles() == ["books", "cart7", "north"]
  expect order.machine("bank") fails UnknownRole { role: "bank" }
  expect order.monitor("bank") fails UnknownRole { role: "bank" }
  expect "{order.machine("north")}" == """
    0: receive charge from books -> 1
    0: receive cancel from books -> 1
    1: finished
    """
}

test "its monitors wait, accept and refuse by the new names" {
  var books = checkout().cast(participants).monitor("books")
  books.send("cart7", "quote")
  expect books.waiting_for() == ["cart7"]
  expect books.receive("buyer", "accept") fails _
  books.receive("cart7", "accept")

  var refusal = ""
  books.send("north", "cancel") catch e { refusal = "{e}" }
  expect refusal == "books can't send cancel to north: expected to send charge to north"
  books.send("north", "charge")
  expect books.is_finished()
}

test "one role of a side-by-side step is cast, and the rest keep their names" {
  quotes: List<Steps> = ["x", "y"].map(carrier => [
    :message("shop", carrier, "ask"),
    :message(carrier, "shop", "price"),
  ])

  steps: Steps = [:side_by_side(quotes), :message("shop", "buyer", "offer")]
  shipping = conversation.project(steps).cast(names([("x", "rail")]))
  expect shipping.roles() == ["shop", "rail", "y", "buyer"]
  expect "{shipping.machine("shop")}" == """
    0: split -> 1 and 2
    1: send ask to rail -> 3
    2: send ask to y -> 4
    3: receive price from rail -> 5
    4: receive price from y -> 5
    5: join 2 shares -> 6
    6: send offer to buyer -> 7
    7: finished
    """

  var shop = shipping.monitor("shop")
  shop.send("rail", "ask")
  shop.send("y", "ask")
  shop.receive("y", "price")
  expect shop.waiting_for() == ["rail"]
  shop.receive("rail", "price")
  expect shop.expected() == [:send("buyer", "offer")]
}

test "two roles may change places" {
  steps: Steps = [:message("a", "b", "ping"), :message("b", "a", "pong")]
  swapped = conversation.project(steps).cast(names([("a", "b"), ("b", "a")]))
  expect swapped.roles() == ["b", "a"]
  expect swapped.monitor("b").expected() == [:send("a", "ping")]
  expect swapped.monitor("a").expected() == [:receive("b", "ping")]
}

test "a cast protocol can be cast again, and the earlier ones stay as they were" {
  original = checkout()
  var seller = original.monitor("seller")
  seller.send("buyer", "quote")

  order = original.cast(participants)
  expect order.cast(names([("north", "south")])).roles() == ["books", "cart7", "south"]
  expect order.roles() == ["books", "cart7", "north"]
  expect original.roles() == ["seller", "buyer", "bank"]
  expect printed(original) == printed(checkout())
  seller.receive("buyer", "accept")
  expect seller.expected() == [:send("bank", "charge")]
}

test "an empty table, or a role cast as itself, changes nothing" {
  same = checkout().cast(each(names([]), names([("bank", "bank")])))
  expect same.roles() == checkout().roles() and printed(same) == printed(checkout())
  expect conversation.project<Text, Text>([]).cast(Map()).roles().is_empty()
}

test "a table can't list a role that the protocol doesn't have" {
  expect checkout().cast(names([("buyer", "cart7"), ("courier", "rail")])) fails :unknown_role(
    UnknownRole { role: "courier" }
  )
  expect checkout().cast(participants).cast(names([("bank", "south")])) fails :unknown_role(
    UnknownRole { role: "bank" }
  )
  expect failure([("courier", "courier")]) == "courier has no part in this conversation"

  // An entry doesn't see the name that another gives.
  expect failure([("bank", "north"), ("north", "south")]).starts_with("north has no part")
}

test "two roles can't share a name, even if they never exchange a message" {
  expect checkout().cast(names([("bank", "acme"), ("buyer", "acme")])) fails :shared_name(
    SharedName { first: "buyer", second: "bank", name: "acme" }
  )
}

test "a role can't take a name that another keeps" {
  expect failure([("seller", "bank")]) == "seller and bank can't both go by bank"
  expect failure([("bank", "seller")]) == "seller and bank can't both go by seller"
}

test "the first unknown role is reported, or else the first two roles that clash" {
  clashes: List<(Text, Text)> = [("bank", "z"), ("buyer", "z"), ("seller", "z")]
  expect failure(clashes) == "seller and buyer can't both go by z"
  expect failure(clashes + [("y", "z"), ("x", "z")]).starts_with("y has no part")
}
