// The keys that tests type, and how they look for words on a screen.

pub const up = "\x1b[A"
pub const down = "\x1b[B"
pub const right = "\x1b[C"
pub const left = "\x1b[D"

// Turns each N, E, S and W into its arrow key.
pub fn arrows(letters: Str) -> Text {
  letters.replace("N", up).replace("E", right).replace("S", down).replace("W", left)
}

// The text on one line, with one space between its words.
pub fn squeezed(text: Str) -> Text { text.words().list().join(" ") }

// Whether one row has these words, however they're spaced.
pub fn shows(screen: Str, words: Str) -> Bool {
  screen.lines().any(row => shows_wrapped(row, words))
}

// The same, but the words may run on to the next row, as a long line of news does.
pub fn shows_wrapped(screen: Str, words: Str) -> Bool { squeezed(screen).contains(words) }

// This is written out again here, so that it can't be softened unnoticed.
pub const caution = "Estimates only rank routes. Any pavement can burn paws, so feel it first."

const reassuring_words: List<Str> = [
  "ok", "okay", "fine", "harmless", "comfortable", "risk", "danger", "worry", "enough",
]

// The words in this text that could tell her that pavement is safe, or that it can't burn.
pub fn reassurances(text: Str) -> List<Text> {
  letters = text.replace(caution, "").lower_ascii()
  letters.split_in(ascii_set_where(c => c is not 'a'..='z'))
    .filter(word => word.contains("safe") or word.contains("burn") or reassuring_words.has(word))
    .map(word => copy word)
}

expect reassurances("{caution} Saved. It's SAFE, and won't burn. OK?") == ["safe", "burn", "ok"]
