// A buyer haggles with a seller, and a bank takes the payment if they agree.
import conversation { Branch, Step }

type Party = buyer | seller | bank
type Word = order | quote | counter | accept | decline | charge | cancel | receipt
type Steps = List<Step<Party, Word>>

fn checkout(take after_declining: Steps) -> Steps {
  payment: Steps = [:message(:seller, :bank, :charge), :message(:bank, :buyer, :receipt)]
  [
    :message(:buyer, :seller, :order),
    :loop("haggle", [
      :message(:seller, :buyer, :quote),
      :choice(:buyer, [
        Branch { to: :seller, label: :counter, steps: [:repeat("haggle")] },
        Branch { to: :seller, label: :accept, steps: payment },
        Branch { to: :seller, label: :decline, steps: after_declining },
      ]),
    ]),
  ]
}

fn main() {
  // The first draft forgets to tell the bank when there's no sale.
  _ = conversation.project(checkout([])) catch e { Console.print("Rejected: {e}") }

  protocol = conversation.project(checkout([:message(:seller, :bank, :cancel)]))
  for role in protocol.roles() { Console.print("\n{role}\n{protocol.machine(role)}") }

  // The seller's code tells its monitor about each message that it reads or is about to send.
  var seller = protocol.monitor(:seller)
  seller.receive(:buyer, :order)
  seller.send(:buyer, :quote)
  seller.send(:bank, :charge) catch e { Console.print("\nRefused: {e}") }

  // The refusal changed nothing, so the seller can carry on.
  seller.receive(:buyer, :accept)
  seller.send(:bank, :charge)
  Console.print("The seller has finished: {seller.is_finished()}")
}
