// A player's private word, such as brave.camel.quiet.river.4170, which gets them back into their
// camp.
import ./typed

// The text is private, so a word can't be put in a letter except by `spell`.
pub type Word { text: Text }

// One of 900 billion, since nothing limits guessing. Its dots keep a word that's typed at the wrong
// prompt from passing for a name, which the whole camp would be told.
pub fn Word.draw() -> Word {
  Word { text: "{draw_pair()}.{draw_pair()}.{1000 + Random.below(9000)}" }
}

fn draw_pair() -> Text {
  "{adjectives[Random.below(adjectives.size)]}.{nouns[Random.below(nouns.size)]}"
}

pub fn Word.spell(self) -> Text { @text }

pub fn Word.matches(self, line: Str) -> Bool { comparable(line) == comparable(@text) }

// Someone who remembers their word may not remember its dots.
fn comparable(text: Str) -> Text { typed.fold(text).replace(".", "").replace(" ", "") }

const adjectives: List<Text> = [
  "able", "big", "black", "blue", "bold", "brave", "brief", "bright", "brisk", "brown", "busy",
  "calm", "clean", "clear", "clever", "cold", "cool", "crisp", "curly", "dark", "deep", "dizzy",
  "dry", "dusty", "eager", "early", "easy", "fancy", "fast", "fine", "firm", "flat", "fluffy",
  "fond", "free", "fresh", "frosty", "funny", "gentle", "giant", "glad", "golden", "good", "grand",
  "green", "happy", "hardy", "heavy", "honest", "huge", "humble", "hungry", "icy", "jolly", "keen",
  "kind", "large", "late", "lazy", "little", "lively", "long", "loud", "loyal", "lucky", "merry",
  "mighty", "misty", "muddy", "neat", "new", "nice", "noble", "noisy", "odd", "old", "pink",
  "polite", "proud", "purple", "quick", "quiet", "rapid", "rare", "rich", "round", "royal", "rusty",
  "shiny", "shy", "silent", "silver", "sleepy", "slow", "small", "snowy", "soft", "sunny", "tall",
  "tiny",
]

const nouns: List<Text> = [
  "ant", "apple", "arrow", "badger", "barley", "basket", "beetle", "bell", "bird", "boat", "book",
  "boot", "bridge", "button", "camel", "candle", "cat", "cave", "cloud", "coat", "comet", "cow",
  "crane", "crow", "cup", "deer", "dog", "donkey", "dove", "drum", "duck", "eagle", "falcon",
  "feather", "fern", "fish", "flag", "flute", "forest", "fox", "frog", "goat", "goose", "hammer",
  "hat", "hawk", "hill", "horse", "island", "jar", "kite", "ladder", "lake", "lamp", "leaf",
  "lemon", "lion", "map", "meadow", "melon", "mirror", "moon", "moth", "mouse", "nest", "oak",
  "ocean", "onion", "otter", "owl", "panda", "pebble", "pepper", "pillow", "pine", "plum", "pond",
  "pony", "rabbit", "raven", "ribbon", "river", "robin", "rock", "sheep", "snail", "spoon", "star",
  "stone", "swan", "table", "tiger", "tower", "tree", "tulip", "turtle", "valley", "wagon", "wolf",
  "yak",
]
