// What the information officer has decided. Answers name places by their codes, so that they still
// mean the same with tomorrow's reports, or a new edition of the gazetteer.
import json { Json }
import ./gazetteer { Code, Level }

// What an answer is about: a plain spelling at one level, within the area that was certain by then.
// It covers every report that has the spelling there, unless it has one report's id.
pub data Topic { level: Level, within: Code?, spelling: Text, report: Text? = none }
pub Topic is Json

pub type Answer = place(Code) | cannot_tell
pub Answer is Json

pub type Answers = Map<Topic, Answer>
