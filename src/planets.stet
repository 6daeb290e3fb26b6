// Reads a planet: the name of one of the sun's eight, or a list of orbital elements.
import time { Date }
import ./mistakes { Mistake }
import ./orbits { Axis, Eccentricity, Orbit }

pub type Positive = F64 where it > 0.0

// `gm` is in km³/s², and `radius` in km. They're needed only for an orbit round the planet.
pub data Planet { orbit: Orbit, gm: Positive? = none, radius: Positive? = none }

// Each planet is written as a user would type it. The orbits are JPL's mean elements for the year
// 2000, from "Keplerian Elements for Approximate Positions of the Major Planets", with each mean
// anomaly moved back from noon to midnight. The radius is at the equator.
table Known | elements: Str {
  mercury   | "a=0.38709927,e=0.205636,i=7.0050,node=48.3308,peri=29.1270,anomaly=172.7464,gm=22032,radius=2440"
  venus     | "a=0.72333566,e=0.006777,i=3.3947,node=76.6798,peri=54.9226,anomaly=49.5756,gm=324859,radius=6052"
  earth     | "a=1.00000261,e=0.016711,i=0.0000,node=0.0000,peri=102.9377,anomaly=357.0341,gm=398600,radius=6378"
  mars      | "a=1.52371034,e=0.093394,i=1.8497,node=49.5595,peri=286.4968,anomaly=19.1282,gm=42828,radius=3396"
  jupiter   | "a=5.20288700,e=0.048386,i=1.3044,node=100.4739,peri=274.2546,anomaly=19.6264,gm=126686534,radius=71492"
  saturn    | "a=9.53667594,e=0.053862,i=2.4860,node=113.6624,peri=338.9365,anomaly=317.3386,gm=37931187,radius=60268"
  uranus    | "a=19.18916464,e=0.047257,i=0.7726,node=74.0169,peri=96.9374,anomaly=142.2780,gm=5793939,radius=25559"
  neptune   | "a=30.06992276,e=0.008590,i=1.7700,node=131.7842,peri=273.1805,anomaly=259.9122,gm=6836529,radius=24764"
}

// The start of 2000-01-01, for elements that don't give an epoch.
const default_epoch = 10_957

table Element | meaning: Str {
  a           | "a distance in AU, above 0"
  e           | "at least 0 and at most 0.9999999999"
  i           | "an angle in degrees"
  node        | "an angle in degrees"
  peri        | "an angle in degrees"
  anomaly     | "an angle in degrees"
  epoch       | "a date, such as 2028-01-31"
  gm          | "a gravitational parameter in km^3/s^2, above 0"
  radius      | "a distance in km, above 0"
}

// Reads a name such as "mars", or elements such as "a=1.52,e=0.09,anomaly=19".
pub fn parse(text: Str) -> Planet {
  if text.has('=') { return parse_elements(text) }
  planet = Known.from_name(text.lower_ascii()) else {
    names = Known.all.map(known => known.name).join(", ")
    fail Mistake { message: "expected elements, such as a=1.5,e=0.1, or one of {names}" }
  }

  parse_elements(planet.elements)
}

fn parse_elements(text: Str) -> Planet {
  var planet = Planet { orbit: Orbit { semi_major_axis: 1.0, epoch: default_epoch } }
  var seen = Set<Element>()
  for part in text.split(',') {
    (name, value) = part.cut('=')
    element = Element.from_name(name.trim()) else {
      names = Element.all.map(each => each.name).join(", ")
      fail Mistake { message: "\"{name.trim()}\" isn't one of the elements {names}" }
    }

    if seen.has(element) { fail Mistake { message: "{element.name} is given twice" } }
    seen.add(element)
    planet = with_element(planet, element, (value else "").trim())
      else fail Mistake { message: "{element.name} must be {element.meaning}" }
  }

  if not seen.has(:a) {
    fail Mistake { message: "a, the semi-major axis, is needed" }
  }

  planet
}

// Returns none if the value doesn't suit the element.
fn with_element(take planet: Planet, element: Element, value: Str) -> Planet? {
  match element {
    :a => planet.orbit.semi_major_axis = try Axis.of(try value.to_float())
    :e => planet.orbit.eccentricity = try Eccentricity.of(try value.to_float())
    :i => planet.orbit.inclination = try value.to_float()
    :node => planet.orbit.ascending_node = try value.to_float()
    :peri => planet.orbit.perihelion_argument = try value.to_float()
    :anomaly => planet.orbit.mean_anomaly = try value.to_float()
    :epoch => planet.orbit.epoch = (try Date.parse(value)).day_number()
    :gm => planet.gm = try Positive.of(try value.to_float())
    :radius => planet.radius = try Positive.of(try value.to_float())
  }

  planet
}
