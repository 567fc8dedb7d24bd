// The viewer can send a worker to live with its relatives. To "send" always means that, and what
// comes of it is a "move". Hunger "drives away" a worker instead, which makes a "leaver".
import ./colony { Colony }
import ./crew { Crew }
import ./paths
import ./rat { RatId, Role }

// Why an animal can't be sent.
pub type Refusal =
  | queen
  | pup
  | forager
  | digger
  | leaver
  | on_its_way
  | own_nest
  | too_few
  | too_many
  | no_tunnel
  | needed

table refusal_for(role: Role) -> Refusal? {
  :resting or :hauling => none
  :queen               => :queen
  :pup                 => :pup
  :foraging(_)         => :forager
  :digging             => :digger
  :leaving or :gone(_) => :leaver
  :moving              => :on_its_way
}

// Returns none if it has been sent.
pub fn send(id: RatId, to: Size, edit colony: Colony, edit crews: List<Crew>) -> Refusal? {
  from = colony.rats[id].family
  if refusal_for(colony.rats[id].role) is some(why) { return why }
  if to == from { return :own_nest }
  if not colony.families[from].can_shrink() { return :too_few }
  if not colony.families[to].has_room() { return :too_many }
  if not has_way(id, to, colony) { return :no_tunnel }
  if crews.find_where(crew => crew.chain.depends_on(id, colony)) is some(k) {
    if not crews[k].find_relief(edit colony) { return :needed }
  }

  colony.begin_move(id, to)
  none
}

// Places that are joined stay joined, so a way that's there now is there for the whole walk.
fn has_way(id: RatId, to: Size, colony: Colony) -> Bool {
  earth = colony.burrow.earth
  paths.between(earth, earth.bodies[id].cell, colony.families[to].pantry()) is not none
}

// A mover stays with its chain until it's rid of its scoop. Then it makes for a bed in its new
// nest, and is off duty once it's there.
pub fn step(id: RatId, edit colony: Colony) {
  if colony.rats[id].role != :moving or colony.has_scoop(id) or not colony.is_ready(id) { return }
  family = colony.families[colony.rats[id].family]
  if family.nest.has(colony.burrow.earth.bodies[id].cell) {
    colony.rats[id].role = :resting
  } else {
    colony.rats[id].go_to(family.bed(edit colony.rng), colony.burrow)
  }
}
