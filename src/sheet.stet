// The cue sheet, as the host writes it. Operators, machines, scenes and cues are known by their
// positions in its lists, which count from 0.

must not panic

// A length of time, or a time since the top of the show.
pub type Millis = u32

// Degrees for a revolve, height above the stage floor for a lift, and how far open for a curtain.
// The last two are in any unit that the host likes.
pub type Position = i32

// A place in the script: a line, or with a `beat` above 0, that clapper beat after the line.
// Line 0 is the top of the show, so its beats are those that come before anyone speaks.
pub data Point { line: u32, beat: u32 = 0 }

pub const top = Point { line: 0 }

pub fn Point.is_before(self, other: Point) -> Bool {
  @line < other.line or (@line == other.line and @beat < other.beat)
}

// A line or a beat, and when it's expected if the actors keep to the planned pace.
pub data Mark { point: Point, planned_ms: Millis }

pub data Operator {
  // How long before a movement this operator wants its standby.
  warning_ms: Millis,
}

// An `edge_lift` is one that crosses the edge of the revolve.
pub type Kind = revolve | lift | edge_lift | curtain

pub data Machine {
  kind: Kind,
  // Who works the machine until it's handed over.
  operator: Int,
  // How far from a position the machine may come to rest, and still count as being there.
  tolerance: u32 = 0,
  // Where the machine belongs before its first cue.
  opening: Position = 0,
}

// Two machines that mustn't move together. A revolve and an edge lift needn't be listed. A curtain
// that clashes with a revolve is also put in place for its turns after a skip, and every scene
// counts as listing it.
pub data Clash { first: Int, second: Int }

// A scene lasts until the next one starts.
pub data Scene {
  start: Point,
  // The machines whose positions matter to this scene.
  machines: List<Int>,
}

// Moves a machine to `target` when the actors reach `point`.
pub data Cue { point: Point, machine: Int, target: Position }

// The script, the scenes and the cues are each in the order of the performance. The script leaves
// out the top of the show, which is where the first scene starts.
pub data Sheet {
  operators: List<Operator>,
  machines: List<Machine>,
  clashes: List<Clash> = [],
  script: List<Mark>,
  scenes: List<Scene>,
  cues: List<Cue>,
}

// Where an edge lift has to be for the stage to turn.
pub const floor_level: Position = 0

pub const full_turn = 360
