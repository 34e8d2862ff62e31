// The two ways to ride a road.
import json { Json }

pub table Kind | title: Str {
  race         | "race"
  egg_run      | "egg run"
}

pub Kind is Json

pub table other_than(kind: Kind) -> Kind {
  :race    => :egg_run
  :egg_run => :race
}
