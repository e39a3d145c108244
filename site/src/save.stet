// What's saved in the browser, and how its text is read.
import json { Json }
import ./rules/attempt { Attempt }

pub data Progress is Json { attempts: Map<Int, Attempt> = Map(), shows_marks: Bool = true }

pub fn read(text: Str) -> Progress { json.try_decode<Progress>(text) else Progress {} }
