# Reviews

## 2027-01-06, of 69b3b7c

One bug, which is about time. No wrong answer was found.

### Bug: rejecting 1,000 stations for one forgotten message takes four minutes

**Input.** A boss tells each station, s1 to s1000, to work or to skip, and those that work report to
a checker. When the line closes, an auditor writes to the checker, but the author forgot to have the
boss tell the auditor first. That's 1,004 roles and 5,005 messages, with Text for roles and labels.

```text
loop shift:
  for each station sN, in turn:
    boss chooses (sN: work, sN -> checker: done, checker -> boss: ok) or (sN: skip)
  boss -> checker: end
  checker -> boss: ok
  boss chooses (log: again, repeat shift)
            or (log: close, boss -> sN: close for each station, auditor -> checker: audit)
```

**Right answer.** An unseen choice for the checker, in a few seconds. README.md says that "the time
grows with the square of the description's size, so 1,000 roles with 7,000 messages take a few
seconds". Its exception for huge machines doesn't apply. With `boss -> auditor: close` just before
the audit, the description is accepted in under 2 s, and all its machines have 9,014 states together.

**What it did.** `project` gave the right rejection, at [0, 1002], after 241 s in a native build.
Twice the stations take about eight times as long, so the time grows with the cube.

| Stations | Auditor told, and accepted | Auditor not told, and rejected |
|-|-|-|
| 125 | 0.03 s | 0.4 s |
| 250 | 0.1 s | 4 s |
| 500 | 0.6 s | 32 s (23 s on a second run) |
| 1,000 | 1.6 s | 241 s |

### For the owner to decide

README.md names both of these gaps, and either could hurt a user.

- **A small description can use up the memory.** README.md's logger, with a recheck of 22 readings,
  has just 94 messages. It took 23 s and 4 GB, with one cast, and each further reading doubles both.
  `project` takes no limit, so it can't fail first. An earlier ticket settled that cost has no limit.
- **A transport that blocks on a full queue can deadlock.** When a and b stream data to each other
  side by side, each monitor accepts any number of sends with no read, so both could fill their
  queues and block. README.md leaves that out of the proofs, but "Following it" doesn't ask for sends
  that never block, and says not to wait to read while you have something to send.

### What was tried

None of these found anything that README.md or NOTES.md rules out.

- About 110,000 descriptions of up to six roles and 24 messages, made by changing accepted ones a
  little at a time, against a separate model. They mixed choices, loops, endless loops, races, and
  nested and empty parts. For the 54,000 that were accepted, real monitors were compared with each
  role's runs, and with a cast in which every role takes the next one's name. They were also run
  together, to look for surprises, deadlocks, anyone left behind and straying. That search stopped at
  three messages in a queue and 2,500 states, and skipped descriptions too large for the model.
- Those and 370,000 more, for whether they're malformed, and for each unseen choice's place,
  branches, runs and next events.
- Casts with a chain of names in either order, a clash with a name that's kept, three roles with one
  name, a clash beside an unknown role, empty and non-ASCII names, records as roles, an empty
  protocol, and a monitor that was already under way.
- 1,000 races or streams side by side, an assembly line inside a part, and a doubt after 100,000
  messages. Loops, choices and parts each nest 80,000 deep, and overflow the stack at 150,000.

## 2027-01-06, second review, of 9402fa4

One more bug, which is also about time. The one above is still open. No wrong answer was found.

### Bug: a good description takes two minutes, or two seconds with its branches swapped

**Input.** A boss gives a job to one of 500 workers, w1 to w500. The part then goes down a line of
inspectors, s1 to s501. Each but the last passes it on or scraps it, and then the next job begins.
That's 1,003 roles and 7,002 messages, with Text for roles and labels.

```text
loop job:
  boss chooses, with a branch for each worker wN:
    (wN: work, boss -> wN: detail nine times, wN -> s1: part)
  INSPECT(1)

INSPECT(N) is    sN chooses (s(N+1): part, INSPECT(N+1))
                         or (boss: bad, boss -> log: scrapped, repeat job)
INSPECT(501) is  s501 -> boss: good, boss -> log: shipped, repeat job
```

**Right answer.** A protocol, in a few seconds. README.md says that "the time grows with the square
of the description's size, so 1,000 roles with 7,000 messages take a few seconds". Its exception for
huge machines doesn't apply, since these have 11,506 states together. The same conversation takes
under 3 s if each inspector's `bad` branch is written first.

**What it did.** `project` accepted it after 122 s in a native build, and 142 s on another run.
Twice the size takes about eight times as long, so the time grows with the cube. Unlike the first
review's bug, it takes no mistake in the description, so check a cure against both.

| Workers, and inspectors who choose | Details for each job | Messages | `bad` first | `part` first |
|-|-|-|-|-|
| 125 | 0 | 627 | 0.03 s | 0.3 s |
| 250 | 0 | 1,252 | 0.1 s | 2.3 s |
| 500 | 0 | 2,502 | 0.5 s | 19 s |
| 1,000 | 0 | 5,002 | 2.2 s | 158 s |
| 500 | 9 | 7,002 | 1.8 s | 122 s |

### For the owner to decide

- **Two runs that share participants can take each other's messages, with no refusal.** README.md
  says to "keep a queue for each sender", and never that each run needs its own. Cast CHECKOUT for
  cart7 and for cart8, both with seller as books and bank as north. If cart8 accepts and then cart7
  declines, north's queue from books holds charge and then cancel. If north reads for cart7 first,
  its monitors accept charge for the declined order and cancel for the accepted one. The package
  carries no messages, so this isn't counted as a bug, but "Following it" could warn of it.

### What was tried

None of these found anything that README.md or NOTES.md rules out.

- About 87,000 generated descriptions, of up to ten roles and about 100 messages. Each was accepted
  or rejected alike with its branches and parts shuffled, as the one part of a side-by-side step, and
  after messages among 62 other roles. The last two also gave the same machines.
- For the 22,800 that were accepted, three random runs of up to 200 events, with very slow and very
  fast roles and no limit on queues. They followed the printed machines by README.md's rules for
  gates, and looked for surprises, deadlocks and unread messages. After each event, a real monitor's
  `expected`, `waiting_for`, `is_finished` and state or shares had to agree.
- The package added to a new project by `stet add`, and README.md's two programs run there.
- Roles that are optionals, negative numbers, lists, cases that hold data, and trees, each with
  every cast of three roles to four names.
- Four tasks, on four cores, that cast one protocol and run its monitors 300,000 times each. Choices
  nested 80,000 deep, in a task and in `cores.compute`.
- Ten other large shapes at three sizes, such as a mesh of 9,900 parts, a tree of 1,000 roles, 1,000
  nested steps with loops or a doubt inside, and 2,000 optional messages. Projecting grew with about
  the square at worst, and took under 2 s. Casting grew in step with the machines.
