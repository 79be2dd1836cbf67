// One tester's trial of two callers.
import ./network { Path }

pub type Trial { pub readonly path: Path }

pub fn Trial.new(take path: Path) -> Trial { Trial { path } }
