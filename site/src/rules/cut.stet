// Everything that the customer asks for.
import json { Json }
import ./length { Lengths, Notch }

// How far up the sides a fade runs, in thousandths from the nape to where the top begins. Below
// `foot` the hair is at its shortest, and above `head` it has the length of the sides.
pub table Fade | foot: Height | head: Height {
  off          | 0            | 0
  taper        | 30           | 330
  low          | 140          | 560
  mid          | 320          | 760
  high         | 520          | 960
}

// The fades are listed in rising order, and None is lower than any.
pub fn Fade.is_lower_than(self, other: Fade) -> Bool {
  claim result == (@foot < other.foot) and result == (@head < other.head)

  Int(self) < Int(other)
}

pub const full_height = 1000
pub type Height = Int where 0 <= it <= full_height

// A fade starts from one of the six shortest lengths, from bare skin up to 6 mm.
pub const last_fade_start = 5
pub type FadeStart = Int where 0 <= it <= last_fade_start

pub type Styling = forward | parted | lifted | swept_back
pub type Neckline = natural | square | round
pub type BeardShape = full | lined | goatee | moustache

// The shapes are listed from the largest down, and each holds those after it.
pub fn BeardShape.is_larger_than(self, other: BeardShape) -> Bool { Int(self) < Int(other) }

pub type Service = wash | hot_towel | ear_flame | eyebrows | nose_wax | mask | massage | cologne

// A set of services, with a bit for each, so that it has only one spelling in a code.
pub data Services { bits: u8 = 0 }

pub fn Services.has(self, service: Service) -> Bool { (@bits >> Int(service)) & 1 == 1 }

pub fn Services.set(edit self, service: Service, is_wanted: Bool) {
  claim every other: Service {
    @has(other) == if other == service { is_wanted } else { (old self).has(other) }
  }

  bit = u8(1) << Int(service)
  @bits = if is_wanted { @bits | bit } else { @bits & ~bit }
}

pub fn Services.list(self) -> List<Service> {
  // Only what he ticked goes on the card.
  claim every service: Service { result.has(service) == @has(service) }

  Service.all.filter(service => @has(service))
}

pub data Cut {
  lengths: Lengths,
  styling: Styling = :forward,
  fade: Fade = :off,
  fade_start: FadeStart = 0,
  neckline: Neckline = :natural,
  beard_shape: BeardShape = :full,
  services: Services = Services {},
}

// A cut, and whether he has chosen its beard's length. If he hasn't, the beard is left as it is.
pub data Request { cut: Cut, has_chosen_beard: Bool }

// The cut as it stands for a man who has this hair, since a beard that's left keeps its length.
pub fn Request.on(self, today: Lengths) -> Cut {
  if @has_chosen_beard { @cut } else { with_beard(@cut, today.beard) }
}

pub fn with_beard(cut: Cut, beard: Notch) -> Cut {
  Cut { ..cut, lengths: Lengths { ..cut.lengths, beard } }
}

pub Fade is Json
pub Styling is Json
pub Neckline is Json
pub BeardShape is Json
pub Services is Json
pub Cut is Json
