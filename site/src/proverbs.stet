// Barbs to lend a cartoonist who's stuck for words.
import ./temper { Temper }
import ./words { words_in }

const whispered: List<Text> = [
  "Little pitchers have big ears. So have you.",
  "A word to the wise. You may as well hear it too.",
  "Still waters run deep. So does your drain.",
  "Walls have ears, and yours have damp.",
]

const spoken: List<Text> = [
  "People in glass houses should buy curtains.",
  "You reap what you sow. I see you sowed thistles.",
  "The early bird catches the worm, and wakes the lane.",
  "Absence makes the heart grow fonder. Do try it.",
  "A new broom sweeps clean. You might borrow one.",
]

const thought: List<Text> = [
  "There's no fool like an old fool.",
  "Revenge is a dish best served with slugs.",
  "Give them enough rope. Or hosepipe.",
  "Every dog has its day. Mine is Tuesday.",
]

const shouted: List<Text> = [
  "The pot calls the kettle black!",
  "Silence is golden! Invest!",
  "Let sleeping dogs lie! And neighbors!",
  "Pride goes before a fall! Mind the sill!",
]

// The next proverb for a temper after `current`, leaving out any that are `in_use` if it can.
pub fn next_proverb(temper: Temper, current: Str, in_use: [Text]) -> Text {
  all = match temper {
    :whisper => whispered
    :speech => spoken
    :thought => thought
    :shout => shouted
  }

  start = (all.find_where(proverb => is_worded_as(proverb, current)) else -1) + 1
  in_turn = all[start..] + all[..start]
  in_turn.first_where(proverb => not in_use.any(text => is_worded_as(proverb, text)))
    else in_turn[0]
}

// It's still the same proverb once she has put breaks in it.
fn is_worded_as(proverb: Str, text: Str) -> Bool {
  words_in(proverb).map(word => word.text) == words_in(text).map(word => word.text)
}

expect next_proverb(:shout, "", []) == shouted[0]
expect next_proverb(:shout, shouted[3], [shouted[0]]) == shouted[1]
expect next_proverb(:shout, shouted[1], shouted) == shouted[2]

expect next_proverb(:shout, "Silence is golden! \nInvest!", [
  "Let sleeping dogs lie!\nAnd neighbors!",
]) == shouted[3]
