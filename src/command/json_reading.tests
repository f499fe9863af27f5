// What another program would take from the JSON.
import json { Json }

pub data Exported {
  accepted: Bool,
  blocks: List<ExportedBlock>,
  doubts: List<ExportedDoubt>,
  checked: List<ExportedDoubt> = [],
}

pub data ExportedBlock { english: Text? = none, french: Text? = none, text: Text? = none }
pub data ExportedDoubt { line: Int, message: Text }

pub Exported is Json
