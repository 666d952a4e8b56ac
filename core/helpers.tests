import ./positions { Position }

pub fn at(line: Int, column: Int) -> Position { Position { line, column } }
