// The state of the interface, and what the tiler can do to it. It knows nothing about the screen.
import ./room { Shape }

pub type App { pub readonly shapes: List<Shape> }

pub fn App.new() -> App { App { shapes: room.sample_bathroom } }
