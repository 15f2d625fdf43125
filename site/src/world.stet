// The beach, and all that goes on around it.
import ./rules/beach { Beach }
import ./rules/day { Weather }
import ./rules/shore

pub type World { pub readonly beach: Beach }

pub fn World.new() -> World { World { beach: Beach(shore.untouched(Weather.at(0).tide)) } }

pub fn World.step(edit self) { @beach.step() }
