// One night's play: it takes each line that the player types, and returns the report.
import unicode/wrapping
import ./brush { stroke }
import ./command { Command, WaitCount, parse, spelled }
import ./dough { Dough }
import ./habit { is_turn, play_turn, replay }
import ./heckler { Heckler }
import ./kitchen { Kitchen }
import ./news { Event, events }
import ./night { clock }
import ./prose
import ./race { Move, Race }
import ./search { find_patient_win, is_win }
import ./senses
import ./status { edge_list, food_list, status }

const line_width = 79
const no_hint = "Your bubbles can't find a way to beat the rye from here."

pub type Session {
  seed: u64,
  kitchen: Kitchen,
  race: Race,
  moves: ProofOnly<List<Move>>,  // Every move that you've made.
  your_history: List<Dough>,
  ryes_history: List<Dough>,
  plan: List<Move>,  // The rest of a known win, or empty if you've strayed from it.
  heckler: Heckler,
  has_quit: Bool,
}
  // The race is just what your moves have made of it since midnight, a turn at a time.
  claim replay(Race.start(), @kitchen, @moves) == @race and @moves.size == @race.turn

  // No move is ever taken back, and the kitchen stays the one that the seed dealt.
  claim every method {
    (old @moves).is_prefix_of(@moves) and @kitchen == old @kitchen and @seed == old @seed
  }

  // Each stroke covers every turn so far, and ends with how that starter is now.
  claim @your_history.size == @race.turn + 1 and @your_history[@race.turn] == @race.you.dough
  claim @ryes_history.size == @race.turn + 1 and @ryes_history[@race.turn] == @race.rye.dough

  // Each earlier entry is how that starter really was on that turn.
  claim every turn in 0..@race.turn {
    replay(Race.start(), @kitchen, @moves[..turn]) is some(then)
      and @your_history[turn] == then.you.dough
      and @ryes_history[turn] == then.rye.dough
  }

  // A hint never misleads, and the plan that it comes from lasts for as long as you follow it.
  claim @plan.is_empty() or is_win(@race, @kitchen, @plan)
  claim every method {
    if not (old @plan).is_empty() and @moves.is_prefix_of(old @moves + old @plan) {
      @moves + @plan == old @moves + old @plan
    }
  }

pub fn Session.new(seed: u64, kitchen: Kitchen, plan: [Move]) -> Session {
  proved require plan.is_empty() or is_win(Race.start(), kitchen, plan)
  claim result.seed == seed and result.kitchen == kitchen and result.plan == plan
  claim result.race == Race.start() and not result.has_quit

  race = Race.start()
  Session {
    seed,
    kitchen,
    race,
    moves: proof_only([]),
    your_history: [race.you.dough],
    ryes_history: [race.rye.dough],
    plan,
    heckler: Heckler.new(seed),
    has_quit: false,
  }
}

pub fn Session.is_over(self) -> Bool { @has_quit or @race.ending() is not none }

pub fn Session.opening(self) -> List<Text> {
  claim @ends_with_strokes(result)

  @report(prose.opening(@seed) + status(@race, @kitchen))
}

pub fn Session.answer(edit self, line: Str) -> List<Text> {
  require not @is_over()
  claim @ends_with_strokes(result)

  // Nonsense changes nothing, and a command plays just the moves that it asks for.
  claim if parse(line) fails _ { identical(self, old self) }
  claim if parse(line) returns command { @has_obeyed(old self, command) }

  // A sniff is of what you asked about, as it is now. A hint is the first move of the plan.
  claim if parse(line) returns :sniff(subject) {
    result == @report(senses.sniff(@race, @kitchen, subject))
  }

  claim if parse(line) returns :hint {
    result == @report([if @plan.first() is some(move) { whisper(move) } else { no_hint }])
  }

  command = parse(line) catch confusion { return @report([prose.puzzlement(confusion)]) }
  paragraphs = @obey(command)
  @report(paragraphs)
}

fn Session.report(self, paragraphs: [Text]) -> List<Text> {
  claim @ends_with_strokes(result)

  paragraphs.flat_map(wrapped) + [labeled("you", @your_history), labeled("rye", @ryes_history)]
}

fn labeled(name: Str, history: [Dough]) -> Text { "{name} {stroke(history)}" }

spec fn Session.ends_with_strokes(self, lines: [Text]) -> Bool {
  lines.size >= 2
    and lines[lines.size - 2] == labeled("you", @your_history)
    and lines[lines.size - 1] == labeled("rye", @ryes_history)
}

spec fn Session.has_obeyed(self, before: Session, command: Command) -> Bool {
  if @has_quit != (before.has_quit or command == :quit) { return false }
  is_unchanged = @race == before.race and @moves == before.moves
  match command {
    :play(move) => @has_attempted(before, move)
    :wait_for(count) => @has_waited(before, count)
    :spill_somewhere => @has_spilled_or_asked(before)
    :eat_something | :sniff(_) | :look | :listen | :map | :hint | :help | :quit => is_unchanged
  }
}

// A move that the rules allow takes one turn, and one that they refuse changes nothing.
spec fn Session.has_attempted(self, before: Session, move: Move) -> Bool {
  if not before.race.allows(@kitchen, before.race.you, move) { return identical(self, before) }
  @moves == before.moves + [move] and is_turn(before.race, @kitchen, move, @race)
}

// A bare spill never chooses for you, and never asks if there's just one edge that you can reach.
spec fn Session.has_spilled_or_asked(self, before: Session) -> Bool {
  you = before.race.you
  in_reach = @kitchen.edges_from(you.place).filter(edge => edge.rim <= you.dough.peak_height())
  [only] = in_reach else return identical(self, before)
  @has_attempted(before, :spill(only.to))
}

// A wait never runs on past the end of your rise. Only that or the end of the race cuts it short.
spec fn Session.has_waited(self, before: Session, count: Int) -> Bool {
  waited = @moves.size - before.moves.size
  was_rising = before.race.you.dough.food > 0
  is_rise_over = was_rising and @race.you.dough.food == 0
  (waited == count or (1 <= waited < count and (@is_over() or is_rise_over)))
    and every at in before.moves.size..@moves.size {
      @moves[at] == :wait and (@your_history[at].food > 0) == was_rising
    }
}

// A line that fits is left alone, so that columns keep their spacing.
fn wrapped(paragraph: Text) -> List<Text> {
  if paragraph.char_count() <= line_width { return [paragraph] }
  wrapping.at_spaces(paragraph, F64(line_width), word => F64(word.char_count()))
}

fn Session.obey(edit self, command: Command) -> List<Text> {
  claim @has_obeyed(old self, command)

  match command {
    :play(move) => @attempt(move)
    :wait_for(count) => @wait_for(count)
    :eat_something => ["Eat what? There's {food_list(@race, @kitchen)}."]
    :spill_somewhere => @spill_somewhere()
    :sniff(subject) => senses.sniff(@race, @kitchen, subject)
    :look => status(@race, @kitchen)
    :listen => senses.listen(@kitchen.heat, @race.turn)
    :map => senses.map(@race, @kitchen)
    :hint => [@hint()]
    :help => prose.help
    :quit => {
      @has_quit = true
      ["You settle where you are, and form a crust. {@replay_note()}"]
    }
  }
}

fn Session.attempt(edit self, move: Move) -> List<Text> {
  if @race.refusal(@kitchen, @race.you, move) is some(refusal) {
    return [prose.objection(refusal, @race, @kitchen)]
  }

  happened = @play(move)
  @tell(happened)
}

// A bare `spill` takes the one edge that you'll be high enough for, and otherwise asks.
fn Session.spill_somewhere(edit self) -> List<Text> {
  edges = @kitchen.edges_from(@race.you.place)
  in_reach = edges.filter(edge => edges.size == 1 or edge.rim <= @race.you.dough.peak_height())
  [only] = in_reach else return ["Spill where? The edges are {edge_list(@race, @kitchen)}."]
  @attempt(:spill(only.to))
}

// Stops early when your rise ends, whether that's at your peak or flat under salt.
fn Session.wait_for(edit self, count: WaitCount) -> List<Text> {
  claim @has_waited(old self, count)

  was_rising = @race.you.dough.phase() == :rising
  var happened = List<Event>()
  for waited in 0..count {
    invariant @moves.size == (old @moves).size + waited and (old @moves).is_prefix_of(@moves)

    happened.append(@play(:wait))
    if @is_over() or (was_rising and @race.you.dough.phase() != :rising) { break }
  }

  @tell(happened)
}

fn Session.play(edit self, move: Move) -> List<Event> {
  next = play_turn(@race, @kitchen, move)
  happened = events(@race, next, @kitchen, move)
  @your_history.push(next.you.dough)
  @ryes_history.push(next.rye.dough)
  @race = next
  @moves = proof_only(@moves + [move])
  if @plan.first() == move { _ = @plan.remove(0) } else { @plan.clear() }
  happened
}

fn Session.tell(edit self, happened: [Event]) -> List<Text> {
  story = if happened.is_empty() {
    "You wait. Bubbles tick."
  } else {
    happened.map(event => event.told()).join(" ")
  }

  var paragraphs: List<Text> = [story]
  if @heckler.remark(happened, @race) is some(remark) { paragraphs.push(remark) }
  ending = @race.ending() else return paragraphs + status(@race, @kitchen)
  paragraphs + ["", "{clock(@race.turn)} {prose.finale(ending)}", @replay_note()]
}

fn Session.hint(edit self) -> Text {
  claim if @plan.first() is some(move) { result == whisper(move) } else { result == no_hint }

  if @plan.is_empty() { @plan = find_patient_win(@race, @kitchen) else [] }
  move = @plan.first() else return no_hint
  whisper(move)
}

fn whisper(move: Move) -> Text { "Your oldest bubbles whisper: {spelled(move)}." }

fn Session.replay_note(self) -> Text { "To play this kitchen again, use --seed {@seed}." }
