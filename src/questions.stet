// Questions to suggest to callers. There's one for each piece of the largest ger, so none repeats
// within a game. Friends can half guess each other's answers, and most of those would sound
// strange from another tent at night.
pub const all: List<Text> = [
  "What can you smell?",
  "What's in your pockets?",
  "What would you eat right now?",
  "Where would you rather be?",
  "What did you leave behind?",
  "What are you afraid of?",
  "How did we meet?",
  "What do I owe you?",
  "What do you owe me?",
  "What did you dream last night?",
  "What would you name a camel?",
  "What song is stuck in your head?",
  "What keeps you awake?",
  "What would you save first from a fire?",
  "Whose fault is this?",
  "What do you miss?",
  "What's my worst habit?",
  "What's your worst habit?",
  "What did you want to be, when you were small?",
  "What have you never told me?",
  "What will you do first, when this is over?",
  "What did you last break?",
  "What do you always lose?",
  "How do I know it's you?",
  "What did your mother always say?",
  "Which of us would last longest out here?",
  "What do you only pretend to like?",
  "What would you never lend me?",
  "What sound means home to you?",
  "What are you secretly good at?",
  "What was your last small lie?",
  "What do you do when nobody's looking?",
  "What animal am I?",
  "What are you waiting for?",
  "What should we have done yesterday?",
  "What's the oldest thing you own?",
  "Where did you hide, as a child?",
  "What would you say to the wind?",
  "Are you cold?",
  "Who is that beside you?",
]
