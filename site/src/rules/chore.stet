// The things that a gardener can do in a morning.
import json { Json }
import ./outline { Place }
import ./weather { Side }

pub const chores_a_day = 2

pub type Chore = water | water_sister | shade(side: Side) | heap(side: Side) | thin(place: Place)
pub Chore is Json
