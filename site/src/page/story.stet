// Puts what the animals are doing into words.
import ../colony/colony { Move }
import ../colony/course { Motive }
import ../colony/crew { Crew }
import ../colony/moving { Refusal }
import ../colony/rat { RatId }
import ../world { World }

const name_list = """
  Acacia Basalt Bramble Button Cinder Clove Cobble Cricket Crumb Cumin Dimple Doodle Dune Ember
  Fennel Fig Flint Gecko Ginger Gravel Grit Gully Hazel Jasper Juniper Kernel Lentil Loam Mallow
  Marl Millet Mirage Mochi Nib Nubbin Nutmeg Ochre Okra Olive Onyx Paprika Parsnip Pebble Pickle
  Pip Pumice Quartz Quince Radish Rubble Rusk Saffron Scree Sesame Shale Sienna Silt Sorrel
  Sprout Tansy Taro Teff Thistle Thumb Tuck Turnip Umber Wadi Whisker Wrinkle Yam Zephyr
  """

const names: List<Text> = name_list.replace("\n", " ").split(' ').list().map(name => "{name}")

pub const families: [Str; 3] = ["western", "middle", "eastern"]

// The stride keeps littermates from having names that are next to each other in the alphabet.
// Once the names run out they come round again, with a number.
fn name_of(id: RatId) -> Text {
  name = names[id * 29 % names.size]
  if id < names.size { name } else { "{name} {id / names.size + 1}" }
}

pub fn leaver_headline(id: RatId, world: World) -> Text {
  "Hunger has driven {name_of(id)} to leave the {families[world.colony.rats[id].family]} nest for good."
}

pub fn move_headline(move: Move) -> Text {
  "{name_of(move.id)} has been sent from the {families[move.from]} nest to live in the {families[move.to]} nest."
}

table reason(why: Refusal, nest: Str) -> Text {
  :queen      | _ => "a queen stays with her nest"
  :pup        | _ => "a pup is too young"
  :forager    | _ => "a forager has to feed its family"
  :digger     | _ => "a digger has a crew to lead"
  :leaver     | _ => "it's leaving for good"
  :on_its_way | _ => "it's still on its way to its new nest"
  :own_nest   | _ => "it lives in the {nest} nest already"
  :too_few    | _ => "its family is down to ten members"
  :too_many   | _ => "the {nest} nest is full, with 24 members"
  :no_tunnel  | _ => "no tunnel leads to the {nest} nest yet"
  :needed     | _ => "it's the only hand in its chain, and nobody can take over just now"
}

pub fn refusal(id: RatId, to: Size, why: Refusal) -> Text {
  "{name_of(id)} can't go: {reason(why, families[to])}."
}

// `relatives` are the families other than its own.
pub data Portrait { id: RatId, name: Text, family: Text, doing: Text, relatives: List<Size> }

pub fn portrait(id: RatId, world: World) -> Portrait {
  own = world.colony.rats[id].family
  Portrait {
    id,
    name: name_of(id),
    family: "of the {families[own]} nest",
    doing: doing(id, world),
    relatives: List.filled_by(families.size, k => Size(k)).filter(k => k != own),
  }
}

fn doing(id: RatId, world: World) -> Text {
  rat = world.colony.rats[id]
  for crew in world.crews {
    if rat.role is not :digging | :hauling { break }
    if crew.digger == id { return digging(crew, world) }
    if crew.chain.hands.find(id) is some(place) { return hauling(place, crew) }
  }

  match rat.role {
    :queen => "The queen. She has a pup whenever the larder allows."
    :pup => "A pup, too young to dig."
    :resting => "Off duty."
    :digging | :hauling => "Running to join a chain."
    :foraging(:waiting) => "A forager, waiting for news of a tuber."
    :foraging(:fetching(_)) => "Off to fetch a bite of tuber."
    :foraging(:bringing) => "Taking a bite of tuber to the larder."
    :foraging(:visiting(family)) =>
      "Off to fetch a bite from relatives in the {families[family]} nest."
    :foraging(:returning) => "Bringing a bite home from relatives."
    :moving if world.colony.has_scoop(id) =>
      "Moving to the {families[rat.family]} nest, once it's rid of its scoop."
    :moving => "Moving to the {families[rat.family]} nest."
    :leaving if world.colony.has_scoop(id) => "Leaving for good, once it's rid of its scoop."
    :leaving => "Leaving for good, by the nearest hole."
    :gone(_) => "Gone for good."
  }
}

table purpose(motive: Motive) -> Str {
  :prospect  => "Driving a straight tunnel into the unknown."
  :search    => "Branching near a find, in case there's more."
  :vent      => "Digging up to the surface, to shorten the haul."
  :answer(_) => "Digging toward a thump."
}

fn digging(crew: Crew, world: World) -> Text {
  course = crew.course else return "Wondering where to dig."
  hunger = if world.colony.families[crew.family].is_hungry() { " Hungry, and slow." } else { "" }
  "{purpose(course.motive)}{hunger}"
}

fn hauling(place: Int, crew: Crew) -> Text {
  hands = crew.chain.hands.size
  if place + 1 < hands { return "Passing earth back, as hand {place + 1} of {hands}." }
  match crew.chain.dump {
    :hole(_) => "Last in the chain, kicking earth out of a volcano."
    :backfill(_, _) => "Last in the chain, packing a disused tunnel."
  }
}
