// Finds the wording that two texts share. A word is shared if the other text has it anywhere, or
// has its letters in the same order with other spacing, as when "bike" is written "b i k e".
import ./words { Gap, Kind }

// Shorter runs of letters turn up in unrelated texts by chance.
const run_size = 6

// A shorter word that's one character off is too often another word, as "boys" and "toys" are.
const min_typo_size = 5

const synonyms = Map<Text, Text>.of_pairs([
  ("bicycle", "bike"),
  ("couch", "sofa"),
  ("settee", "sofa"),
  ("television", "tv"),
  ("refrigerator", "fridge"),
  ("smartphone", "phone"),
  ("automobile", "car"),
  ("flat", "apartment"),
  ("wooden", "wood"),
  ("barely", "hardly"),
  ("gray", "grey"),
  ("two", "2"),
  ("three", "3"),
  ("four", "4"),
])

const endings: List<Text> = ["able", "ing", "ed", "er", "e"]

// A word without its text, kept small since a comparison may hold a million. `start` and `end` are
// byte offsets, `first` is where it begins among the passage's letters, and `size` is how many it
// has.
data Term { stem: u64, start: u32, end: u32, first: u32, size: u32, kind: Kind, gap: Gap }

pub type Passage {
  pub readonly text: Text,
  terms: List<Term>,
  chars: List<Char>,         // The letters of all its words.
  runs: List<u64>,           // A hash of the run that begins at each letter.
  known: Set<u64>,           // Every stem and every run.
  pub readonly weight: Int,  // How many letters its telling words have.
}

fn hash_of(chars: [Char]) -> u64 {
  var hash: u64 = 0xcbf29ce484222325
  for c in chars { hash = (hash ^ u64(Int(c))) *% 0x100000001b3 }
  hash
}

fn stem_of(word: Str) -> u64 {
  singular = if word.size > 3 and not word.ends_with("ss") { word.trim_suffix("s") } else { word }
  usual = synonyms.get(singular) else singular
  ending = endings.first_where(each => usual.ends_with(each) and usual.size >= each.size + 4)
  ~hash_of(usual.trim_suffix(ending else "").char_list())  // Flipped, to differ from a run.
}

pub fn Passage.new(text: Str) -> Passage {
  var terms = List<Term>(), chars = List<Char>(), known = Set<u64>()
  for word in words.split(text) {
    (first, stem) = (chars.size, stem_of(word.letters))
    for c in word.letters.chars { chars.push(c) }
    known.add(stem)
    terms.push(Term {
      stem,
      start: u32(word.start),
      end: u32(word.end),
      first: u32(first),
      size: u32(chars.size - first),
      kind: word.kind,
      gap: word.gap,
    })
  }

  runs = List.filled_by(max(chars.size - run_size + 1, 0), at => hash_of(chars[at..at + run_size]))
  known.extend(runs)
  weight = terms.sum(term => term.weight())
  Passage { text, terms, chars, runs, known, weight }
}

fn Term.weight(self) -> Int {
  if @kind.is_telling() { @size } else { 0 }
}

fn Passage.shares(self, term: Term, other: Passage) -> Bool {
  if other.known.has(term.stem) { return true }

  // Every letter has to be in a shared run. Taking the last such run covers the most.
  var next = Int(term.first)
  while next < term.first + term.size {
    next = shared_run_end(@runs, next, other) else return false
  }

  true
}

// Returns the end of the last run that has the letter `at`, and that `other` has too.
fn shared_run_end(runs: [u64], at: Size, other: Passage) -> Size? {
  for start in reverse max(at - run_size + 1, 0)..min(at + 1, runs.size) {
    if other.known.has(runs[start]) { return start + run_size }
  }

  none
}

// Returns how much of this passage's weight is in words that `other` shares.
pub fn Passage.weight_in(self, other: Passage) -> Int {
  @terms.sum(term => if term.kind.is_telling() and @shares(term, other) {
    Int(term.size)
  } else {
    0
  })
}

// Returns none if the passage has no telling words.
pub fn Passage.percent_in(self, other: Passage) -> Int? {
  if @weight == 0 { none } else { 100 * @weight_in(other) / @weight }
}

// Returns the stretches of this text that `other` shares, as they were written, longest first.
pub fn Passage.phrases_in(self, other: Passage) -> List<Text> {
  var phrases = List<Text>(), from = 0
  for at in 0..=@terms.size {
    term = @terms.get(at)
    is_shared = term is some(next) and @shares(next, other)
    if is_shared and term?.gap != some(:line) { continue }

    stretch = @terms[from..at]
    if stretch.any(each => each.kind.is_telling()) {
      phrases.push_unique(@text[stretch[0].start..stretch[stretch.size - 1].end])
    }

    from = if is_shared { at } else { at + 1 }
  }

  phrases.sorted_by(phrase => -phrase.size)
}

// Whether the passage has a number, other than a price, that `other` doesn't.
pub fn Passage.has_number_not_in(self, other: Passage) -> Bool {
  @terms.any(term => term.kind is :number and not @shares(term, other))
}

// Whether the passage has a telling word that `other` has nowhere, even with a typo.
pub fn Passage.has_word_not_in(self, other: Passage) -> Bool {
  @terms.any(term => {
    if not term.kind.is_telling() or @shares(term, other) { return false }
    may_have_typo = term.kind is :plain and term.size >= min_typo_size
    not (may_have_typo and other.nearly_has(@chars[term.first..term.first + term.size]))
  })
}

// A typo may split a word into several, as in "m0untain", so this tries each stretch of words.
fn Passage.nearly_has(self, word: [Char]) -> Bool {
  for at, first in @terms {
    for last in @terms[at..] {
      written = @chars[first.first..last.first + last.size]
      if written.size > word.size + 1 { break }
      if written.size >= word.size - 1 and is_within_a_typo(word, written) { return true }
    }
  }

  false
}

// A typo adds, drops or changes one character, or swaps two neighbors.
fn is_within_a_typo(a: [Char], b: [Char]) -> Bool {
  start = a.common_prefix(b).size
  end = a[start..].common_suffix(b[start..]).size
  match (a[start..a.size - end], b[start..b.size - end]) {
    ([] | [_], [] | [_]) => true
    ([w, x], [y, z]) => w == z and x == y
    else => false
  }
}
