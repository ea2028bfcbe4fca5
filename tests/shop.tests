// A shop whose roles and labels are variants, for several files of tests.
import conversation { Step }
import ./helpers { branch }

pub type Party = buyer | seller | bank | courier
pub type Word = order | quote | counter | accept | decline | charge | cancel | paid | ship
pub type Steps = List<Step<Party, Word>>

// The buyer haggles, and the bank only hears how that ended.
pub fn checkout() -> Steps {
  [
    :message(:buyer, :seller, :order),
    :loop("haggle", [
      :message(:seller, :buyer, :quote),
      :choice(:buyer, [
        branch(:seller, :counter, [:repeat("haggle")]),
        branch(:seller, :accept, [
          :message(:seller, :bank, :charge),
          :message(:bank, :buyer, :paid),
        ]),
        branch(:seller, :decline, [:message(:seller, :bank, :cancel)]),
      ]),
    ]),
  ]
}
