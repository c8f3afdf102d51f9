// Puts each of the package's questions to a scene. Unit 0 is the one that moves or strikes, and
// side 0 is the one that's threatened.
import hexthreat { Area, Cell, Placement, Route }
import ./scenes { Scene }

pub fn movement_area(scene: Scene) -> Area {
  board = scene.board()
  Placement(board, scene.units).movement_area(0)
}

// Draws the movement area.
pub fn stops(scene: Scene) -> List<Text> { scene.picture_of(movement_area(scene)) }

pub fn strike_area(scene: Scene) -> Area {
  board = scene.board()
  Placement(board, scene.units).strike_area(0)
}

// Draws the strike area.
pub fn strikes(scene: Scene) -> List<Text> { scene.picture_of(strike_area(scene)) }

pub fn positions(scene: Scene, target: Cell, unit: Size = 0) -> List<Cell> {
  board = scene.board()
  Placement(board, scene.units).firing_positions(unit, target).cells()
}

// Asks both ways, which have to agree.
pub fn is_clear(scene: Scene, start: Cell, end: Cell) -> Bool {
  board = scene.board()
  placement = Placement(board, scene.units)
  expect placement.is_line_clear(start, end) == placement.is_line_clear(end, start)
  placement.is_line_clear(start, end)
}

// Draws each cell's threat count.
pub fn threats(scene: Scene, side: Size = 0) -> List<Text> {
  board = scene.board()
  map = Placement(board, scene.units).threats_to(side)
  scene.picture(cell => "{map.at(cell)}")
}

pub fn route(scene: Scene, goal: Cell) -> Route? {
  board = scene.board()
  Placement(board, scene.units).safest_route(0, goal)
}

// Returns the safest route's cost and exposure.
pub fn totals(scene: Scene, goal: Cell) -> (Int, Int)? {
  route(scene, goal).map(found => (found.cost, found.exposure))
}
