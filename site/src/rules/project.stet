// Everything that's saved, and that Undo brings back.
import json { Json }
import ./board { Board }

pub data Project { board: Board }
pub Project is Json
