// Reads a line that the player typed.
import ./kitchen { Food }
import ./night { dawn }
import ./place { Place }
import ./race { Move }

pub type TurnCount = Int where 1 <= it <= dawn

pub type Command =
  | play(Move)
  | wait_for(TurnCount)  // Waits for up to this many turns.
  | eat_something        // `eat`, with no food named.
  | spill_somewhere      // `spill`, with no place named.
  | sniff(Subject)
  | look
  | listen
  | map
  | hint
  | help
  | undo_line  // `undo`, with no count.
  | undo_turns(TurnCount)
  | restart
  | rewind
  | quit

pub type Subject = everything | dabs | dabs_in(Place) | yourself | rye

pub type Confusion =
  | silence
  | unknown_verb
  | unknown_food
  | unknown_place
  | unknown_subject
  | bad_count
  | bad_undo_count
  | unclear_quit
  | unclear_cling
  | unclear_smear

// The small words only make a line read better, so most commands ignore them.
fn is_small(word: Str) -> Bool {
  word is "the" | "a" | "an" | "some" | "my" | "your" | "to" | "on" | "onto" | "in" | "into" | "at"
    | "over" | "under" | "for" | "of" | "turn" | "turns" | "around"
}

// What a smear or a cling may mention, wherever you are.
fn is_at_hand(word: Str) -> Bool {
  word is "dab" | "tin" | "lid" | "salt" | "sugar" | "edge" | "here"
}

// In lower case, without the punctuation that follows a word.
pub fn all_words(text: Str) -> List<Text> {
  lowered = text.lower_ascii()
  lowered.words().map(word => copy word.trim_end_chars(ascii_set(".,!")))
}

fn without_small_words(words: [Text]) -> List<Text> { words.filter(word => not is_small(word)) }

// Every name of every place, without its spaces. A place goes by its name on the map, and by its
// title in the reports, less any small words.
const place_names: List<(Text, Place)> = Place.all.flat_map(place => [
  (copy place.name, place),
  (without_small_words(all_words(place.title)).join(""), place),
])

// The places that these words name, one after another, or none if they say anything else.
//
// A name may be typed as several words, as in "spice rack" or "bread bin". So words are glued
// together until they spell a name, and then the next name begins. No name is the start of another,
// so the first match is the only one.
fn places_named(words: [Text]) -> List<Place>? {
  var places = List<Place>(), glued = ""
  for word in words {
    glued.add(word)
    if place_names.first_where(((name, _)) => name == glued) is some((_, place)) {
      places.push(place)
      glued.clear()
    }
  }

  if glued.is_empty() { places } else { none }
}

fn place_named(words: [Text]) -> Place? {
  [place] = try places_named(words) else return none
  place
}

// Whether the words speak of nothing but this place and the things at hand.
fn keeps_to(here: Place, words: [Text]) -> Bool {
  others = words.filter(word => not is_small(word) and not is_at_hand(word))
  places_named(others) is some(places) and places.all(place => place == here)
}

fn food_named(words: [Text]) -> Food? {
  [word] = words else return none
  Food.from_name(word) else Food.from_name("{word}s")
}

fn parse_eat(words: [Text]) -> Command {
  food = without_small_words(words)
  if food.is_empty() { return :eat_something }
  :play(:eat(food_named(food) else fail Confusion.unknown_food))
}

fn parse_spill(words: [Text]) -> Command {
  destination = words.filter(word => not is_small(word) and word != "edge")
  if destination.is_empty() { return :spill_somewhere }
  :play(:spill(place_named(destination) else fail Confusion.unknown_place))
}

fn parse_subject(words: [Text]) -> Subject {
  subject = without_small_words(words)
  match subject.map(word => word[..])[..] {
    [] | ["air"] => :everything
    ["me"] | ["self"] | ["myself"] | ["yourself"] => :yourself
    ["rye"] => :rye
    else => {
      place =
        subject.filter(word => word[..] is not "rye's" | "dab" | "dabs" | "smear" | "tin" | "lid")
      if place.is_empty() { return :dabs }
      :dabs_in(place_named(place) else fail Confusion.unknown_subject)
    }
  }
}

fn count_named(words: [Text]) -> TurnCount? {
  [word] = words else return none
  TurnCount.of(try word.to_int())
}

// Two small words matter before the count, since `wait to 5` and `wait for turn 5` don't ask for 5
// turns.
fn parse_wait(words: [Text]) -> Command {
  count_at = words.find_where(can_be_count) else return :play(:wait)
  if words[..count_at].any(word => word[..] is "to" | "turn") { fail Confusion.bad_count }
  :wait_for(count_named(words.filter(can_be_count)) else fail Confusion.bad_count)
}

fn can_be_count(word: Text) -> Bool { not is_small(word) and word != "next" }

pub spec fn asks_to_quit(words: [Text]) -> Bool {
  words is ["quit" | "exit" | "q"]
    | ["quit" | "exit" | "q", "game"]
    | ["quit" | "exit" | "q", "the", "game"]
}

// The N of `undo N`, `undo N turn` or `undo N turns`.
spec fn undo_count(words: [Text]) -> Int? {
  if words is ["undo", _] | ["undo", _, "turn" | "turns"] { words[1].to_int() } else { none }
}

pub spec fn asks_to_go_back(words: [Text]) -> Bool {
  words is ["undo" | "restart" | "rewind"] or undo_count(words) is some(1..=36)
}

pub fn parse(line: Str, here: Place) -> Command {
  // These can't be taken back, so each is read from its own whole lines, and from no others.
  claim (succeeds and result == :quit) == asks_to_quit(all_words(line))
  claim (succeeds and result == :restart) == (all_words(line) is ["restart"])
  claim (succeeds and result == :rewind) == (all_words(line) is ["rewind"])
  claim (succeeds and result == :undo_line) == (all_words(line) is ["undo"])
  claim every count: TurnCount {
    (succeeds and result == :undo_turns(count)) == (undo_count(all_words(line)) == count)
  }

  words = all_words(line)
  verb_at = words.find_where(word => not is_small(word)) else fail Confusion.silence
  verb = words[verb_at]
  parse_strictly(verb, words) else parse_loosely(verb, words[verb_at + 1..], here)
}

// Reads the commands that lose turns or the night, or returns none for any other verb. Every word
// of the line counts, even a small one, since `undo to 10` doesn't ask for 10 turns.
fn parse_strictly(verb: Str, whole_line: [Text]) -> Command? {
  match verb {
    "undo" => match whole_line {
      [_] => :undo_line
      ["undo", _] | ["undo", _, "turn" | "turns"] =>
        :undo_turns(count_named(whole_line[1..2]) else fail Confusion.bad_undo_count)
      else => fail Confusion.bad_undo_count
    }
    "restart" => if whole_line.size == 1 { :restart } else { fail Confusion.unknown_verb }
    "rewind" => if whole_line.size == 1 { :rewind } else { fail Confusion.unknown_verb }
    "quit" | "exit" | "q" => match whole_line {
      [_] | [_, "game"] | [_, "the", "game"] => :quit
      else => fail Confusion.unclear_quit
    }
    else => none
  }
}

// Reads every other command from the words after its verb, where small words may come anywhere.
fn parse_loosely(verb: Str, words: [Text], here: Place) -> Command {
  match verb {
    "eat" | "e" => parse_eat(words)
    "spill" | "flop" | "go" | "s" => parse_spill(words)
    "wait" | "rise" | "w" | "z" => parse_wait(words)
    "cling" | "hold" | "c" => if keeps_to(here, words) {
      :play(:cling)
    } else {
      fail Confusion.unclear_cling
    }
    "smear" | "dab" => if keeps_to(here, words) {
      :play(:smear)
    } else {
      fail Confusion.unclear_smear
    }
    "sniff" | "smell" => :sniff(parse_subject(words))
    "look" | "l" => :look
    "listen" => :listen
    "map" | "m" => :map
    "hint" => :hint
    "help" | "?" => :help
    else => fail Confusion.unknown_verb
  }
}

// What to type to make a move.
pub fn spelled(move: Move) -> Text {
  match move {
    :wait => "wait"
    :eat(food) => "eat {food.name}"
    :cling => "cling"
    :smear => "smear"
    :spill(place) => "spill {place.name}"
  }
}
