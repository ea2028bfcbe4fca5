// Casts random protocols, and compares each with its description projected under the new names.
import conversation { Branch, Event, Monitor, Protocol }
import random { Rng }
import ./parted_samples
import ./samples { Steps }

type Names = Map<Int, Int>

fn sample(edit rng: Rng) -> (Steps, Protocol<Int, Int>) {
  match rng.below(3) {
    0 => samples.accepted(edit rng, :crowded)
    1 => samples.accepted(edit rng, :race)
    else => parted_samples.accepted(edit rng, :mixed)
  }
}

// Leaves some roles out, and deals the others' names and a few new ones among them, in any order.
fn good_table(edit rng: Rng, roles: [Int]) -> Names {
  var listed = roles.filter(_ => rng.chance(0.8))
  highest = roles.max() else panic("a sample has roles")
  var free = listed + [highest + 1, highest + 2]
  rng.shuffle(edit listed)
  rng.shuffle(edit free)
  Map.of_pairs(List.filled_by(listed.size, at => (listed[at], free[at])))
}

fn name(names: Names, role: Int) -> Int {
  if names.has(role) { names[role] } else { role }
}

test "casting, once or twice, is like projecting a description that has the new names" (seed: u64) {
  var rng = random.new(seed)
  var (steps, protocol) = sample(edit rng)
  for _ in 0..2 {
    names = good_table(edit rng, protocol.roles())
    steps = samples.renamed(steps, role => name(names, role))
    protocol = protocol.cast(names)

    wanted = conversation.project(steps)
    expect protocol.roles() == wanted.roles()
    for role in wanted.roles() {
      expect protocol.machine(role).role == role
      expect "{protocol.machine(role)}" == "{wanted.machine(role)}"
      expect_in_step(edit rng, protocol.monitor(role), wanted.monitor(role))
    }
  }
}

fn expect_in_step(edit rng: Rng, take monitor: Monitor<Int, Int>, take wanted: Monitor<Int, Int>) {
  for _ in 0..20 {
    expect monitor.expected() == wanted.expected() and monitor.waiting_for() == wanted.waiting_for()
    expect monitor.state == wanted.state and monitor.shares == wanted.shares
    event: Event<Int, Int> = rng.choice(wanted.expected()) else return
    monitor.step(event)
    wanted.step(event)
  }
}

test "a cast fails just for an unknown role or a shared name, and says which" (seed: u64) {
  var rng = random.new(seed)
  protocol = sample(edit rng).1
  roles = protocol.roles()
  for _ in 0..20 {
    names: Names = Map.of_pairs(List.filled_by(rng.below(4), _ => (rng.below(6), rng.below(9))))
    are_known = names.all((role, _) => roles.has(role))
    are_distinct = Set.of(roles.map(role => name(names, role))).size == roles.size
    _ = protocol.cast(names) catch e {
      match e {
        :unknown_role(unknown) => expect names.has(unknown.role) and not roles.has(unknown.role)
        :shared_name(clash) => {
          sharing = roles.filter(role => name(names, role) == clash.name)
          expect are_known and sharing.first_items(2) == [clash.first, clash.second]
        }
      }

      continue
    }

    expect are_known and are_distinct
  }
}
