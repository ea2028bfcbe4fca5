// Descriptions in which a role would have to act on a choice that it wasn't told about.
import conversation { Malformed }
import ./helpers { Secret, branch, rejection }
import ./shop { Party, Steps, Word }

const answer = Secret<Party, Word> { chooser: :buyer, told: :seller, labels: (:accept, :decline) }

test "a role can't send what depends on an unseen choice" {
  steps = answer.either([:message(:bank, :seller, :paid)], [:message(:bank, :seller, :cancel)])
  expect "{rejection(steps)}"
    == "bank can't tell which branch buyer chose at [0]: "
      + "after (buyer -> seller: accept) it may have to send paid to seller, "
      + "but after (buyer -> seller: decline) it may have to send cancel to seller"
}

test "a role can't wait for a message that may never come" {
  expect "{rejection(answer.either([], [:message(:seller, :bank, :cancel)]))}"
    == "bank can't tell which branch buyer chose at [0]: "
      + "after (buyer -> seller: accept) it may be finished, "
      + "but after (buyer -> seller: decline) it may have to receive cancel from seller"
}

test "nor for one that an endless loop would put off forever" {
  forever: Steps = [:loop("forever", [:message(:buyer, :seller, :order), :repeat("forever")])]
  unseen = rejection(answer.either([:message(:seller, :bank, :charge)], forever))
  expect unseen.role == :bank and unseen.second.next is none
}

test "a role must know whether to send or to wait" {
  unseen =
    rejection(answer.either([:message(:seller, :bank, :charge)], [:message(:bank, :seller, :paid)]))
  expect unseen.role == :bank
  expect unseen.first.next == :receive(:seller, :charge)
  expect unseen.second.next == :send(:seller, :paid)
}

test "being told in one branch says nothing until the message arrives" {
  unseen = rejection<Party, Word>([
    :choice(:buyer, [
      branch(:bank, :charge, [:message(:buyer, :seller, :accept)]),
      branch(:seller, :decline),
    ]),
  ])

  expect unseen.role == :bank
  expect unseen.first.run.is_empty() and unseen.first.next == :receive(:buyer, :charge)
}

test "a role can't have a choice that only one branch gives it" {
  paid = branch<Party, Word>(:seller, :paid)
  unseen = rejection(
    answer.either([:choice(:bank, [paid])], [:choice(:bank, [paid, branch(:seller, :cancel)])])
  )
  expect unseen.role == :bank and unseen.chooser == :buyer
  expect unseen.first.next == :send(:seller, :paid)
    and unseen.second.next == :send(:seller, :cancel)
}

test "a role must be told when a loop ends" {
  unseen = rejection<Party, Word>([
    :loop("more", answer.either([:message(:seller, :courier, :ship), :repeat("more")], [])),
  ])

  expect unseen.role == :courier and unseen.place == [0, 0]
}

test "the choice that's blamed is the one that matters, with just the branches that do" {
  charge: Steps = [:message(:seller, :bank, :charge)]
  harmless = answer.either(charge, charge)
  harmful: Steps = [
    :choice(:seller, [
      branch(:bank, :cancel, [:message(:seller, :buyer, :cancel)]),
      branch(:buyer, :quote, charge + [:message(:bank, :seller, :paid)]),
      branch(:buyer, :decline, charge),
    ]),
  ]

  unseen = rejection(harmless + harmful)
  expect unseen.role == :bank and unseen.chooser == :seller and unseen.place == [1]
  expect unseen.first.branch == 1 and unseen.second.branch == 2
  expect unseen.second.run.map(message => message.label) == [:accept, :charge, :decline, :charge]
}

test "a malformed description is refused before any role is looked at" {
  steps = answer.either([], [:message(:seller, :bank, :cancel)]) + [:repeat("nowhere")]
  expect conversation.project(steps) fails :malformed(Malformed {
    place: [1],
    flaw: :unknown_loop("nowhere"),
  })
}

test "if two roles are in doubt, the one that's mentioned first is reported" {
  (early, late) = each((Party.bank, Party.courier), (:courier, :bank))
  greetings: Steps = [:message(:buyer, early, :order), :message(:buyer, late, :order)]
  news: Steps = [:message(:seller, late, :ship), :message(:seller, early, :ship)]
  expect rejection(greetings + answer.either(news, [])).role == early
}
