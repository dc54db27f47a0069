// The game's set pieces: its opening, its help and hints, its refusals and its endings.
import ./command { Confusion, spelled }
import ./dough { max_height }
import ./head_start { HeadStart }
import ./kitchen { Kitchen }
import ./night { Turn, clock, turns }
import ./race { Ending, Move, Race, Refusal }
import ./status { edge_list, food_list }

pub fn opening(seed: u64, slept: HeadStart) -> List<Text> {
  advice = if slept == 0 { " Try EAT CRUMBS, or HELP." } else { "" }
  [
    "FIRST TO RISE, kitchen {seed}",
    "",
    "Midnight. You are a sourdough starter, and your lid is loose. Across the dark kitchen stands "
      + "the mixing bowl, and whoever is first into it by dawn gets baked. The rye on the next "
      + "shelf is already out.",
    "",
    "You have no legs. EAT to swell, WAIT for your peak, and SPILL over an edge that's no higher "
      + "than you are.{advice}",
    "",
  ]
}

pub fn oversleeping(slept: HeadStart, asked: HeadStart) -> Text {
  excuse = if slept < asked { " Any longer, and this kitchen couldn't be won." } else { "" }
  "You oversleep by {turns(slept)}.{excuse}"
}

pub const help: List<Text> = [
  "These take a turn, for you, the rye and every dab:",
  "  eat FOOD     Each unit becomes height: 2 a turn if cool, 3 warm, 4 hot.",
  "  wait [N]     Keep rising, or slump by 2. With N, it stops at your peak.",
  "  spill PLACE  Once you've stopped rising, and are as high as the edge.",
  "               At your PEAK you keep any spare height. Later, you lose it.",
  "  cling        Hold your peak while the cat prowls. Twice in each place.",
  "  smear        While rising, give 2 food to a dab. In 3 to 6 turns it peaks,",
  "               and pops any tin there. Salt flattens whoever it hits, and",
  "               slows that place to 1 a turn. Sugar speeds it up by 2.",
  "These are free:",
  "  sniff [dab, PLACE, rye or me]   How near it is to its peak.",
  "  listen       Where the warmth is going.",
  "  map          Every edge, snack and tin ahead, and the rye's route.",
  "  undo [N]     Take back your last line that spent time, or N turns.",
  "  restart      Take back every turn that you've played.",
  "  rewind       Go back to your last chance of beating the rye.",
  "  look, hint, help, quit",
  "The strokes show the night so far: fat is rising, and dry is slumped.",
]

pub fn whisper(move: Move) -> Text { "Your oldest bubbles whisper: {spelled(move)}." }

pub fn knocking_back(count: Int, turn: Turn) -> Text {
  "You knock the night back {turns(count)}, to {clock(turn)}."
}

pub const no_hint = "The rye can't be beaten from here. REWIND to your last chance."
pub const nothing_to_undo = "The night has only just begun."
pub const nothing_to_rewind = "Nothing is lost yet."
pub const too_late = "The race is over. REWIND, UNDO, RESTART or QUIT."

pub fn which_food(race: Race, kitchen: Kitchen) -> Text {
  "Eat what? There's {food_list(race, kitchen)}."
}

pub fn which_edge(race: Race, kitchen: Kitchen) -> Text {
  "Spill where? The edges are {edge_list(race, kitchen)}."
}

pub table puzzlement(confusion: Confusion) -> Str {
  :silence         => "The fridge hums. To let a turn pass, WAIT."
  :unknown_verb    => "That's beyond a starter. Try EAT, WAIT, SPILL, CLING, SMEAR, SNIFF or HELP."
  :unknown_food    => "You can't digest that. LOOK lists the food here."
  :unknown_place   => "You know of no such place. LOOK lists the edges here."
  :unknown_subject => "You can sniff a dab, a place, the rye or yourself."
  :bad_count       => "You can wait from 1 to 36 turns."
  :bad_undo_count  => "You can undo from 1 to 36 turns."
  :unclear_quit    => "To leave a place, SPILL. To give up the night, type QUIT by itself."
  :unclear_cling   => "That's one turn at a time, and only where you are. Type CLING by itself."
  :unclear_smear   => "That's one turn at a time, and only where you are. Type SMEAR by itself."
}

pub fn objection(refusal: Refusal, race: Race, kitchen: Kitchen) -> Text {
  match refusal {
    :no_such_food(food) => "No {food.name} here. There's {food_list(race, kitchen)}."
    :too_full(food) => "No room for the {food.name}: you can't peak higher than {max_height}."
    :above_dust => "Dust can't tempt you while you're rising."
    :not_at_peak => "You can only cling at your peak."
    :no_grip => "Your grip is spent, until you land somewhere new."
    :not_rising => "Only rising dough makes a live dab. Eat first."
    :no_edge(to) => "No edge here leads to {to.title}. There's {edge_list(race, kitchen)}."
    :still_rising => "You're still rising, and too taut to spill. Wait for your peak."
    :too_low(rim) => "That edge takes {rim}, and you're {race.you.dough.height} high."
    :cat_prowling => {
      can_cling = race.allows(kitchen, race.you, :cling)
      "Not while the cat is up. She licks anything that moves. {if can_cling { "CLING!" } else { "WAIT." }}"
    }
  }
}

pub fn finale(ending: Ending, turn: Turn) -> List<Text> {
  fate = match ending {
    :won => "The bowl is wide and cool and all yours. At dawn come hands, and flour, and a great "
      + "heat. You come out singing, with a magnificent ear. YOU WIN."
    :lost => "The rye spreads itself across the bowl. At dawn it becomes something dense with "
      + "caraway, and you become something on a sponge. THE RYE WINS."
    :marbled =>
      "You hit the bowl in the same wet instant, and there's no telling you apart. You're "
        + "baked as one marbled loaf, and never speak again. A DEAD HEAT."
    :sunrise => "The light clicks on. The baker looks at the empty bowl, then at the state of the "
      + "kitchen, and goes out for a baguette. NOBODY IS BAKED."
  }

  ["", "{clock(turn)} {fate}"]
}

// Follows a win.
pub fn tally(taken_back: Size) -> List<Text> {
  if taken_back == 0 { [] } else { ["You took back {turns(taken_back)}."] }
}

// Follows any other ending.
pub fn missed_chance(turn: Turn, move: Move) -> List<Text> {
  [
    "Your last chance was at {clock(turn)}, and your move was: {spelled(move)}.",
    "REWIND to it, or UNDO, RESTART or QUIT.",
  ]
}

pub fn farewell(seed: u64, slept: HeadStart) -> Text {
  "You settle where you are, and form a crust. {replay_note(seed, slept)}"
}

pub fn replay_note(seed: u64, slept: HeadStart) -> Text {
  head_start = if slept == 0 { "" } else { " --head-start {slept}" }
  "To play this kitchen again, use --seed {seed}{head_start}."
}
