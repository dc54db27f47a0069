// Lines that are made up of drawn words, and what a session does with them. The lists of words are
// written out again here, so that a slip in the parser's own lists shows.
import random
import ./fixtures { galley, one_of }
import ./kitchen { Edge, Kitchen, Snack }
import ./place { Place }
import ./session { Session }

const small_words: List<Text> = [
  "the", "a", "an", "some", "my", "your", "to", "on", "onto", "in", "into", "at", "over", "under",
  "for", "of", "turn", "turns", "around",
]

const things_at_hand: List<Text> = ["dab", "tin", "lid", "salt", "sugar", "edge", "here"]

fn a_few_of(edit rng: random.Rng, words: [Text]) -> List<Text> {
  List.filled_by(rng.below(4), _ => one_of(edit rng, words))
}

fn names(place: Place) -> List<Text> { [place.name, place.title] }

// A night in which you've got to this place, and are at your peak, with flour to eat.
fn peaking_in(place: Place) -> Session {
  var kitchen = galley()
  if place != :jar {
    kitchen.edges.retain(edge => edge.from != :jar)
    kitchen.edges.push(Edge { from: :jar, to: place, rim: 2 })
    kitchen.snacks.push(Snack { place, food: :flour })
  }

  var session = Session.new(7, kitchen, [])
  for line in ["eat crumbs", "wait", "spill {place.name}"] { _ = session.answer(line) }
  session
}

fn check_same(before: Session, line: Str, plain_line: Str) {
  var session = copy before, twin = copy before
  expect (line, session.answer(line)) == (line, twin.answer(plain_line))
}

fn check_refused(before: Session, line: Str, refusal: Str) {
  var session = copy before
  look = session.answer("look")
  expect (line, session.answer(line)) == (line, [copy refusal] + look.last_items(2))
  expect session.answer("look") == look
}

test "a smear or a cling is played just when the line keeps to where you are" (seed: u64) {
  var rng = random.new(seed)
  here = one_of(edit rng, Place.all.filter(place => place != :bowl))
  harmless = small_words + things_at_hand + names(here)
  strays: List<List<Text>> = [
    Place.all.filter(place => place != here).flat_map(names),
    ["0", "1", "2", "36", "37", "-1", "1.5", "one", "two"],
    ["tight", "twice", "now", "rye", "oats", "smear", "cling", "until"],
  ]

  // At your peak you can only cling, and once you've eaten you can only smear.
  var peaking = peaking_in(here), rising = peaking_in(here)
  expect peaking.answer("look")[0].contains(" {here.located()}, ")
  expect peaking.answer("look")[0].contains(": at PEAK, ")
  expect rising.answer("eat flour").any(line => line.contains("due to peak at"))
  for session in [peaking, rising] {
    for verb in ["smear", "dab", "cling", "hold", "c"] {
      move = if verb is "smear" | "dab" { "smear" } else { "cling" }
      start = a_few_of(edit rng, small_words) + [copy verb] + a_few_of(edit rng, harmless)
      end = a_few_of(edit rng, harmless)
      check_same(session, (start + end).join(" "), move)
      for kind in strays {
        check_refused(
          session,
          (start + [one_of(edit rng, kind)] + end).join(" "),
          "That's one turn at a time, and only where you are. Type {move.upper_ascii()} by itself.",
        )
      }
    }
  }
}

test "a wait's number is a count, unless the words that lead to it name a turn" (seed: u64) {
  var rng = random.new(seed)
  session = Session.new(7, galley(), [])
  harmless = small_words.filter(word => word[..] is not "to" | "turn") + ["next"]
  for verb in ["wait", "rise", "w", "z"] {
    count = "{rng.between(1, 6)}"
    start = a_few_of(edit rng, small_words) + [copy verb] + a_few_of(edit rng, harmless)
    lead = a_few_of(edit rng, harmless)
    end = a_few_of(edit rng, small_words + ["next"])
    check_same(session, (start + lead + [count] + end).join(" "), "wait {count}")
    for word in ["to", "turn"] {
      check_same(session, (start + [copy word] + lead + end).join(" "), "wait")
      check_refused(
        session,
        (start + [copy word] + lead + [count] + end).join(" "),
        "You can wait from 1 to 36 turns.",
      )
    }
  }
}
