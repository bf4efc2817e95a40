// A production screen, which passes fine powder to the bag and returns the rest.
import json { Json }
import unicode
import ./curve { Curve, Point }
import ./units { one_percent, whole }

// Each screen's id picks its color, and more than this are hard to tell apart.
pub const max_screens = 8

pub type ScreenId = Int where 0 <= it < max_screens

// `held` is the chance that a particle is held back. The page shows the chance that it passes.
pub data Screen { key id: ScreenId, name: Text, held: Curve }
pub Screen is Json

// What a reader takes a name to be, which leaves out its case, extra spaces and invisible marks.
pub fn as_read(name: Str) -> Text {
  visible = unicode.split_where(name, unicode.is_default_ignorable).join("")
  unicode.name_key(unicode.words(visible).join(" "))
}

// A first guess for woven wire. Particles near the opening's size seldom find their way through,
// and a little of even the finest powder rides over on the coarse.
pub fn woven_wire(opening: Int) -> Curve {
  require 40 <= opening <= 5000
  claim never panics

  Curve([
    Point { size: opening * 3 / 10, share: 2 * one_percent },
    Point { size: opening * 6 / 10, share: 12 * one_percent },
    Point { size: opening * 8 / 10, share: 50 * one_percent },
    Point { size: opening, share: whole },
  ])
}
