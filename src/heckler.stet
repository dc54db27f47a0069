// The rye's sour remarks. It never repeats one, and keeps quiet about small things if it has just
// spoken.
import random { Rng }
import ./news { Event }
import ./race { Ending, Race }

// How many turns pass after a remark before a small thing earns another.
const sulk_turns = 3

// In order of how badly the rye wants to mention them.
table Topic   | is_small: Bool {
  baked       | false
  beaten      | false
  marbled     | false
  salted      | false
  your_salt   | false
  overtaken   | false
  long_flop   | false
  missed_peak | true
  your_dab    | true
  its_dab     | true
  dust        | true
  cat         | true
  its_lead    | true
  your_meal   | true
}

fn Topic.remarks(self) -> List<Text> {
  match self {
    :baked => [
      "Do keep in touch. From the drain",
      "Breeding tells",
      "I would say well played, but I was watching",
    ]
    :beaten => ["I hope they underproof you", "Enjoy being toast", "White bread. Typical"]
    :marbled => ["Stay on your own side of the swirl"]
    :salted => [
      "I was going to be seasoned anyway",
      "Iodized. You couldn't even use sea salt",
      "I shall remember this for generations. Tuesday, at least",
    ]
    :your_salt => ["At last, some flavor", "Oh dear. That was your whole personality"]
    :overtaken => [
      "All gas and no character",
      "Go on, rush. It's how sliced bread happened",
      "I am not behind. I am developing flavor",
    ]
    :long_flop => ["Gluten. Any fool can do it with gluten", "Vulgar. Stretchy and vulgar"]
    :missed_peak => [
      "Was that it? I thought the fridge had coughed",
      "It happens to a lot of young cultures",
      "There's a word for you, and it's discard",
    ]
    :your_dab => ["You've dropped some of your best part", "Littering, at your hydration"]
    :its_dab => ["Just tidying", "A little something for those who come after"]
    :dust => ["Off the floor, practically", "I've seen molds with more self-respect"]
    :cat => ["She has never licked me twice", "Hold still. Try to look like hummus"]
    :its_lead => [
      "My mother crossed the Baltic in a sock",
      "Do take your time. You have so little else",
      "I was sour before you were flour",
      "A hundred and twelve years, and never once refrigerated",
    ]
    :your_meal => [
      "Chew, dear",
      "I can always tell who was started from a video",
      "They named you a pun, I hear",
      "Eat up. Pancakes need the calories",
    ]
  }
}

fn topic_of(event: Event, race: Race) -> Topic? {
  match event {
    :flattened(:rye) => :salted
    :flattened(:you) => :your_salt
    :spilled(:you, _, :long) => :long_flop
    :spilled(:you, to, _) if to.stage > race.rye.place.stage => :overtaken
    :spilled(:rye, to, _) if to.stage > race.you.place.stage => :its_lead
    :missed_peak(:you) => :missed_peak
    :smeared(:you, _) => :your_dab
    :smeared(:rye, _) => :its_dab
    :ate(:you, :dust) => :dust
    :ate(:you, _) => :your_meal
    :cat_gets_up => :cat
    else => none
  }
}

table last_word(ending: Ending) -> List<Topic> {
  :won     => [:beaten]
  :lost    => [:baked]
  :marbled => [:marbled]
  :sunrise => []
}

pub type Heckler { rng: Rng, said: List<Text>, quiet_until: Int }

pub fn Heckler.new(seed: u64) -> Heckler {
  Heckler { rng: random.new(seed), said: [], quiet_until: 0 }
}

// What the rye says about these events, which have left the race as it is.
pub fn Heckler.remark(edit self, happened: [Event], race: Race) -> Text? {
  topics = if race.ending() is some(ending) {
    last_word(ending)
  } else {
    happened.filter_map(event => topic_of(event, race))
  }

  for topic in topics.sorted_by(topic => Int(topic)) {
    if topic.is_small and race.turn < @quiet_until { continue }
    fresh = topic.remarks().filter(remark => not @said.has(remark))
    remark = @rng.choice(fresh) else continue
    @said.push(remark)
    @quiet_until = race.turn + sulk_turns
    return "\"{remark},\" says the rye."
  }

  none
}
