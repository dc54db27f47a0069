// One night's play: it takes each line that the player types, keeps the night's state, and chooses
// what to report. The words of a report come from other modules.
import ./command { Command, Confusion, TurnCount, all_words, asks_to_go_back, asks_to_quit, parse }
import ./dough { Dough }
import ./exact_search { last_chance, solve }
import ./habit { is_turn, play_turn, replay }
import ./head_start { HeadStart, fair_head_start }
import ./heckler { Heckler }
import ./kitchen { Kitchen }
import ./layout { ends_with_strokes, laid_out }
import ./news { Event, events, story }
import ./night { Turn }
import ./prose
import ./race { Ending, Move, Race }
import ./senses
import ./status { status }
import ./winning { can_win_after, is_last_chance, is_lost, is_win }

pub type Session {
  seed: u64,
  kitchen: Kitchen,
  race: Race,
  moves: List<Move>,        // Every move that you've made, and haven't taken back.
  line_starts: List<Turn>,  // For each move, the turn on which you typed its line.
  slept: HeadStart,         // The first moves, which you slept through and can't take back.
  your_history: List<Dough>,
  ryes_history: List<Dough>,
  plan: List<Move>,  // The rest of a known win, or empty if you've strayed from it.
  heckler: Heckler,
  taken_back: Size,  // Counts turns, since the program started.
  has_quit: Bool,
}
  // The race is just what your moves have made of it since midnight, a turn at a time.
  claim replay(Race.start(), @kitchen, @moves) == @race and @moves.size == @race.turn
  claim @line_starts.size == @moves.size and every turn, start in @line_starts { start <= turn }

  // The kitchen stays the one that the seed dealt.
  claim every method { @kitchen == old @kitchen and @seed == old @seed }

  // Moves are only added or taken back at the end, and each one that's taken back is counted.
  claim every method {
    ((old @moves).is_prefix_of(@moves) or @moves.is_prefix_of(old @moves))
      and @taken_back == old @taken_back + max((old @moves).size - @moves.size, 0)
  }

  // The turns that you slept through always stand, and they never cost you the race.
  claim every method except [begin] { @slept == old @slept }
  claim @slept <= @moves.size and every move in @moves[..@slept] { move == :wait }
  claim @slept == 0 or can_win_after(@kitchen, @moves[..@slept])

  // Each stroke covers every turn so far, and ends with how that starter is now.
  claim @your_history.size == @race.turn + 1 and @your_history[@race.turn] == @race.you.dough
  claim @ryes_history.size == @race.turn + 1 and @ryes_history[@race.turn] == @race.rye.dough

  // Each earlier entry is how that starter really was on that turn.
  claim every turn in 0..@race.turn {
    replay(Race.start(), @kitchen, @moves[..turn]) is some(then)
      and @your_history[turn] == then.you.dough
      and @ryes_history[turn] == then.rye.dough
  }

  // A hint never misleads, and the plan that it comes from lasts for as long as you follow it.
  claim @plan.is_empty() or is_win(@race, @kitchen, @plan)
  claim every method {
    if not (old @plan).is_empty()
        and (old @moves).is_prefix_of(@moves)
        and @moves.is_prefix_of(old @moves + old @plan) {
      @moves + @plan == old @moves + old @plan
    }
  }

pub fn Session.new(seed: u64, kitchen: Kitchen, plan: [Move]) -> Session {
  proved require plan.is_empty() or is_win(Race.start(), kitchen, plan)
  claim result.seed == seed and result.kitchen == kitchen and result.plan == plan
  claim result.race == Race.start() and not result.has_quit and result.taken_back == 0

  Session { ..at_midnight(seed, kitchen), plan }
}

fn at_midnight(seed: u64, kitchen: Kitchen) -> Session {
  race = Race.start()
  Session {
    seed,
    kitchen,
    race,
    moves: [],
    line_starts: [],
    slept: 0,
    your_history: [race.you.dough],
    ryes_history: [race.rye.dough],
    plan: [],
    heckler: Heckler.new(seed),
    taken_back: 0,
    has_quit: false,
  }
}

// Any other ending can still be taken back.
pub fn Session.is_over(self) -> Bool { @has_quit or @race.ending() == :won }

pub fn Session.is_racing(self) -> Bool { @race.ending() is none }

fn works_after_the_race(command: Command) -> Bool {
  command is :undo_line | :undo_turns(_) | :restart | :rewind | :help | :quit
}

// `undo` still works then, so it helps to be told its range. Being told that the race is over would
// only suggest the UNDO that you've just tried.
fn is_explained_after_the_race(confusion: Confusion) -> Bool { confusion == :bad_undo_count }

// Plays the rye's head start, if it has one, and returns the opening report.
pub fn Session.begin(edit self, head_start: HeadStart = 0) -> List<Text> {
  require @race.turn == 0
  claim ends_with_strokes(result, @your_history, @ryes_history)

  // You sleep through as much of the head start as leaves a win, and never wake to a lost race.
  claim @race.turn == @slept
    and is_last_chance(@kitchen, List.filled(head_start, Move.wait), @slept)
  claim if not is_lost(Race.start(), @kitchen) { not is_lost(@race, @kitchen) }

  slept = fair_head_start(@kitchen, head_start)
  opening = prose.opening(@seed, slept)
  if slept == 0 { return @report(opening + status(@race, @kitchen)) }
  waking = @wait_for(slept)
  @slept = slept
  @report(opening + [prose.oversleeping(slept, head_start)] + waking)
}

pub fn Session.answer(edit self, line: Str) -> List<Text> {
  require not @is_over()
  spec here = (old @race).you.place
  claim ends_with_strokes(result, @your_history, @ryes_history)

  // You only lose the night, or any turn of it, when the whole line says so.
  claim @has_quit == asks_to_quit(all_words(line))
  claim (old @moves).is_prefix_of(@moves) or asks_to_go_back(all_words(line))

  // Nonsense changes nothing, and a command plays just the moves that it asks for.
  claim if parse(line, here) fails _ { identical(self, old self) }
  claim if parse(line, here) returns command {
    if (old self).is_racing()
        or command is :undo_line | :undo_turns(_) | :restart | :rewind | :help | :quit {
      @has_obeyed(old self, command)
    } else {
      identical(self, old self) and result == @report([prose.too_late])
    }
  }

  // A sniff is of what you asked about, as it is now. A hint is the first move of the plan.
  claim if @is_racing() and parse(line, here) returns :sniff(subject) {
    result == @report(senses.sniff(@race, @kitchen, subject))
  }

  claim if @is_racing() and parse(line, here) returns :hint {
    result
      == @report([if @plan.first() is some(move) { prose.whisper(move) } else { prose.no_hint }])
  }

  // A hint gives up just when no win exists.
  claim if @is_racing() and parse(line, here) returns :hint {
    @plan.is_empty() == is_lost(@race, @kitchen)
  }

  command = parse(line, @race.you.place) catch confusion {
    if not @is_racing() and not is_explained_after_the_race(confusion) {
      return @report([prose.too_late])
    }

    return @report([prose.puzzlement(confusion)])
  }

  if not @is_racing() and not works_after_the_race(command) { return @report([prose.too_late]) }
  paragraphs = @obey(command)
  @report(paragraphs)
}

fn Session.report(self, paragraphs: [Text]) -> List<Text> {
  claim ends_with_strokes(result, @your_history, @ryes_history)

  laid_out(paragraphs, @your_history, @ryes_history)
}

spec fn Session.has_obeyed(self, before: Session, command: Command) -> Bool {
  if @has_quit != (before.has_quit or command == :quit) { return false }
  is_unchanged =
    @race == before.race and @moves == before.moves and @line_starts == before.line_starts
  match command {
    :play(move) => @has_attempted(before, move)
    :wait_for(count) => @has_waited(before, count)
    :spill_somewhere => @has_spilled_or_asked(before)
    :undo_line => @is_back_at(before, max(before.line_starts.last() else 0, @slept))
    :undo_turns(count) => @is_back_at(before, max(before.race.turn - count, @slept))
    :restart => @is_back_at(before, @slept)
    :rewind =>
      is_last_chance(@kitchen, before.moves, @race.turn) and @is_back_at(before, @race.turn)
    :eat_something | :sniff(_) | :look | :listen | :map | :hint | :help | :quit => is_unchanged
  }
}

// A move that the rules allow takes one turn, and one that they refuse changes nothing.
spec fn Session.has_attempted(self, before: Session, move: Move) -> Bool {
  if not before.race.allows(@kitchen, before.race.you, move) { return identical(self, before) }
  @moves == before.moves + [move]
    and @line_starts == before.line_starts + [before.race.turn]
    and is_turn(before.race, @kitchen, move, @race)
}

// A bare spill never chooses for you, and never asks if there's just one edge that you can reach.
spec fn Session.has_spilled_or_asked(self, before: Session) -> Bool {
  you = before.race.you
  in_reach = @kitchen.edges_from(you.place).filter(edge => edge.rim <= you.dough.peak_height())
  [only] = in_reach else return identical(self, before)
  @has_attempted(before, :spill(only.to))
}

// A wait never runs on past the end of your rise. Only that or the end of the race cuts it short.
spec fn Session.has_waited(self, before: Session, count: Int) -> Bool {
  waited = @moves.size - before.moves.size
  was_rising = before.race.you.dough.food > 0
  is_rise_over = was_rising and @race.you.dough.food == 0
  (waited == count or (1 <= waited < count and (not @is_racing() or is_rise_over)))
    and before.line_starts.is_prefix_of(@line_starts)
    and every at in before.moves.size..@moves.size {
      @moves[at] == :wait
        and @line_starts[at] == before.race.turn
        and (@your_history[at].food > 0) == was_rising
    }
}

// The moves before this turn stand, and so do their lines. One that's cut short now ends here.
spec fn Session.is_back_at(self, before: Session, turn: Int) -> Bool {
  if turn == before.race.turn { return identical(self, before) }
  0 <= turn < before.race.turn
    and @moves == before.moves[..turn]
    and @line_starts == before.line_starts[..turn]
}

fn Session.obey(edit self, command: Command) -> List<Text> {
  claim @has_obeyed(old self, command)

  match command {
    :play(move) => @attempt(move)
    :wait_for(count) => @wait_for(count)
    :eat_something => [prose.which_food(@race, @kitchen)]
    :spill_somewhere => @spill_somewhere()
    :sniff(subject) => senses.sniff(@race, @kitchen, subject)
    :look => status(@race, @kitchen)
    :listen => senses.listen(@kitchen.heat, @race.turn)
    :map => senses.map(@race, @kitchen)
    :hint => [@hint()]
    :help => prose.help
    :undo_line => @undo_to(@line_starts.last() else 0)
    :undo_turns(count) => @undo_to(max(@race.turn - count, 0))
    :restart => @undo_to(0)
    :rewind => @rewind()
    :quit => {
      @has_quit = true
      [prose.farewell(@seed, @slept)]
    }
  }
}

fn Session.attempt(edit self, move: Move) -> List<Text> {
  if @race.refusal(@kitchen, @race.you, move) is some(refusal) {
    return [prose.objection(refusal, @race, @kitchen)]
  }

  happened = @play(move, @race.turn)
  @tell(happened)
}

// A bare `spill` tries the one edge that you'll be high enough for, and otherwise asks. A lone edge
// is tried even when it's too high, since there's nothing to ask, and its refusal gives the height.
fn Session.spill_somewhere(edit self) -> List<Text> {
  edges = @kitchen.edges_from(@race.you.place)
  in_reach = edges.filter(edge => edges.size == 1 or edge.rim <= @race.you.dough.peak_height())
  [only] = in_reach else return [prose.which_edge(@race, @kitchen)]
  @attempt(:spill(only.to))
}

// Stops early when your rise ends, whether that's at your peak or flat under salt.
fn Session.wait_for(edit self, count: TurnCount) -> List<Text> {
  claim @has_waited(old self, count)

  was_rising = @race.you.dough.phase() == :rising
  line_start = @race.turn
  var happened = List<Event>()
  for waited in 0..count {
    invariant @moves.size == (old @moves).size + waited and (old @moves).is_prefix_of(@moves)
    invariant (@race.you.dough.food > 0) == was_rising

    // Your rise didn't end on any turn that you've waited through.
    invariant every at in (old @moves).size..@moves.size {
      (@your_history[at].food > 0) == was_rising
    }

    happened.append(@play(:wait, line_start))
    if not @is_racing() or (was_rising and @race.you.dough.phase() != :rising) { break }
  }

  @tell(happened)
}

fn Session.play(edit self, move: Move, line_start: Turn) -> List<Event> {
  require line_start <= @race.turn

  next = play_turn(@race, @kitchen, move)
  happened = events(@race, next, @kitchen, move)
  @your_history.push(next.you.dough)
  @ryes_history.push(next.rye.dough)
  @race = next
  @moves.push(move)
  @line_starts.push(line_start)
  if @plan.first() == move { _ = @plan.remove(0) } else { @plan.clear() }
  happened
}

fn Session.tell(edit self, happened: [Event]) -> List<Text> {
  var paragraphs: List<Text> = [story(happened)]
  if @heckler.remark(happened, @race) is some(remark) { paragraphs.push(remark) }
  ending = @race.ending() else return paragraphs + status(@race, @kitchen)
  paragraphs + @closing(ending)
}

fn Session.closing(self, ending: Ending) -> List<Text> {
  postscript = if ending == :won {
    prose.tally(@taken_back)
  } else {
    turn = last_chance(@kitchen, @moves)
    prose.missed_chance(turn, @moves[turn])
  }

  prose.finale(ending, @race.turn) + postscript + [prose.replay_note(@seed, @slept)]
}

// Goes no further back than when you woke.
fn Session.undo_to(edit self, turn: Turn) -> List<Text> {
  if @race.turn == @slept { return [prose.nothing_to_undo] }
  @knock_back(max(turn, @slept))
}

// You wake with a win still to be had, so your last chance is never in your sleep.
fn Session.rewind(edit self) -> List<Text> {
  turn = last_chance(@kitchen, @moves)
  if turn == @race.turn { [prose.nothing_to_rewind] } else { @knock_back(turn) }
}

// Plays the lines that stand in a new session, so that nothing is left of the others. It has to go
// a line at a time, since the rye makes one remark for all the turns of a wait.
fn Session.knock_back(edit self, turn: Turn) -> List<Text> {
  require turn < @race.turn
  proved require @slept <= turn
  claim @is_back_at(old self, turn) and @has_quit == old @has_quit

  var earlier = at_midnight(@seed, @kitchen), happened = List<Event>()
  for at in 0..turn {
    invariant earlier.moves == @moves[..at] and earlier.line_starts == @line_starts[..at]
    invariant earlier.seed == @seed and earlier.kitchen == @kitchen and earlier.plan.is_empty()

    happened.append(earlier.play(@moves[at], @line_starts[at]))
    if at + 1 == turn or @line_starts[at + 1] == at + 1 {
      _ = earlier.tell(happened)
      happened.clear()
    }
  }

  count = @race.turn - turn
  self = Session { ..earlier, slept: @slept, taken_back: @taken_back + count, has_quit: @has_quit }
  [prose.knocking_back(count, turn)] + status(@race, @kitchen)
}

fn Session.hint(edit self) -> Text {
  claim if @plan.first() is some(move) {
    result == prose.whisper(move)
  } else {
    result == prose.no_hint
  }

  claim if @is_racing() { @plan.is_empty() == is_lost(@race, @kitchen) }

  if @plan.is_empty() { @plan = solve(@race, @kitchen) else [] }
  move = @plan.first() else return prose.no_hint
  prose.whisper(move)
}
