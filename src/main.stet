// Reads the player's lines, and prints a report for each.
import cli
import io
import ./deal { deal }
import ./head_start { HeadStart, allows_head_start }
import ./session { Session }

// A seed that's picked for you is kept short enough to remember.
const random_seeds = 100_000

// First to Rise: race a rye starter to the mixing bowl. Type `help` once you're playing.
data Options {
  seed: u64?,                 // play kitchen N, and not a random one
  head_start: HeadStart = 0,  // oversleep by N turns
}

Options is cli.Cli { seed as "--seed N", head_start as "--head-start N" }

// The blank line that sets a report apart comes first, so that its strokes come last.
fn print_report(lines: [Text]) {
  Console.print("")
  for line in lines { Console.print(line) }
}

fn play(seed: u64, head_start: HeadStart) {
  // There's one session, and it's played in the kitchen that the seed deals.
  claim Session.new.calls.size == 1
  claim before Session.new(named, kitchen, plan) {
    named == seed
      and last deal(dealt_seed, _) returned dealt
      and dealt_seed == seed
      and kitchen == dealt.kitchen
      and plan == dealt.solution
  }

  // It begins once, with the head start that was asked for.
  claim Session.begin.calls.size == 1
  claim before Session.begin(_, asked) { asked == head_start }

  dealt = deal(seed)
  var session = Session.new(seed, dealt.kitchen, dealt.solution), input = io.stdin()
  print_report(session.begin(head_start))
  while not session.is_over() {
    line = input.read_line() else return
    print_report(session.answer(line.utf8_lossy()))
  }
}

// Two kitchens in three allow even the longest head start, so this soon finds one.
fn pick_seed(head_start: HeadStart) -> u64 {
  loop {
    seed = u64(Random.below(random_seeds))
    if allows_head_start(seed, head_start) { return seed }
  }
}

fn main() -> u8 {
  options = cli.read<Options>("first-to-rise") catch e { return cli.report(e) }
  seed = options.seed else pick_seed(options.head_start)
  play(seed, options.head_start) catch e { return io.report(2, "first-to-rise: {e}") }
  0
}
