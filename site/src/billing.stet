// What the management says about the act. It loses all shame as the tower rises.
import unicode
import ./ride { Ride }
import ./troupe

pub data Billing { herald: Text, headline: Text, boast: Text }

pub const overture = Billing {
  herald: "Now in the ring: your understudy",
  headline: "The Great Square Wheel Ride",
  boast: "Two wheels! Eight corners! No brakes!",
}

const bills: List<(Text, Text)> = [
  ("A Person on a Bicycle", "The wheels, it must be said, are square"),
  ("The Daring Duo", "Twice as tall as strictly necessary"),
  ("The Astounding Triple Decker!", "Physicians have advised against it"),
  ("The Stupendous Human Steeple!", "As gasped at by the crowned heads of Europe"),
  ("The Eighth Wonder of the World!", "The other seven have resigned"),
  ("Now with an Actual Bear!!", "Euclid weeps! Newton demands a recount!"),
  ("The Colossus That Shamed the Alps!!", "The upper acrobats have their own weather"),
  ("Gravity Publicly Humiliated!!", "Circles abolished by act of Parliament"),
  ("A Menace to Passing Comets!!!", "The Moon has been asked to step aside"),
  ("The Very Axle of the Universe!!!", "The stars now revolve by our kind permission"),
  ("Infinity Outnumbered!!!", "All of history was merely the opening act"),
]

pub fn for_tower(acrobats: Int) -> Billing {
  (headline, boast) = bills.get(acrobats) else beyond_words(acrobats - bills.size + 2)
  herald = if acrobats == 0 {
    "The management presents"
  } else {
    "Enter {troupe.at_story(acrobats).name}!"
  }

  Billing { herald, headline, boast }
}

fn beyond_words(times: Int) -> (Text, Text) {
  ("Infinity Outnumbered {times} to 1!!!", "The printer has run out of adjectives, and fled")
}

pub const unknown_star = "The Great Quadrini"

pub data Wording { star: Text, headline: Text, boast: Text, feats: Text, venue: Text }

pub fn for_poster(ride: Ride, stage_name: Str) -> Wording {
  bill = for_tower(ride.acrobats())
  name = unicode.trim(stage_name)
  acrobats = ride.acrobats().with_noun("acrobat", "acrobats")
  humps = ride.humps.with_noun("hump", "humps")
  occasion = if ride.has_triumphed() {
    "An unrivaled triumph"
  } else {
    "Positively the last appearance"
  }

  Wording {
    star: unicode.upper(if name.is_empty() { unknown_star } else { name }),
    headline: bill.headline,
    boast: bill.boast,
    feats: "{acrobats} ★ {humps} ★ {ride.silky_humps.with_commas()} of pure silk",
    venue: "{ride.show.title} ★ {occasion} in Ring No. {ride.ring.number}",
  }
}

pub fn Wording.read_aloud(self) -> Text {
  "{@star} in {stopped(@headline)} {stopped(@boast)} {@feats}. {@venue}."
}

fn stopped(words: Str) -> Text {
  if words.ends_with("!") { words } else { "{words}." }
}
