// Who is in the tower, and what they wear.
pub type Head = ringmaster | plumed | strongman | clown | bear | bun
pub type Prop = nothing | pennant | parasol | dumbbell | hoop | teacup
pub type Suit = red | gold | striped | dark

pub data Performer { name: Text, head: Head, suit: Suit, prop: Prop }

// The acrobats are in the order in which they leap.
table Acrobat | title: Str                | head: Head  | suit: Suit | prop: Prop {
  fifi        | "Mademoiselle Fifi"       | :plumed     | :gold      | :parasol
  ivan        | "Ivan the Immovable"      | :strongman  | :striped   | :dumbbell
  pickles     | "Pickles the Clown"       | :clown      | :red       | :hoop
  countess    | "The Flying Countess"     | :plumed     | :dark      | :pennant
  boris       | "Boris, a genuine bear"   | :bear       | :gold      | :nothing
  granny      | "Your own grandmother"    | :bun        | :red       | :teacup
  manager     | "The bank manager"        | :ringmaster | :dark      | :parasol
  gherkin     | "Gherkin, son of Pickles" | :clown      | :striped   | :pennant
  mother      | "Ivan's mother"           | :bun        | :gold      | :dumbbell
  lawyer      | "The bear's lawyer"       | :bear       | :dark      | :teacup
}

// The rider is at story 0. When the troupe runs out, it sends for its twins.
pub fn at_story(story: Int) -> Performer {
  if story == 0 {
    return Performer { name: "You", head: :ringmaster, suit: :red, prop: :nothing }
  }

  acrobat = Acrobat.all[(story - 1).floor_mod(Acrobat.all.size)]
  name = if story > Acrobat.all.size { "{acrobat.title} (another one)" } else { "{acrobat.title}" }
  Performer { name, head: acrobat.head, suit: acrobat.suit, prop: acrobat.prop }
}

expect at_story(1).name == "Mademoiselle Fifi" and at_story(10).name == "The bear's lawyer"
expect at_story(12).name == "Ivan the Immovable (another one)"
