// A student's case, as it's stored.
import ./terms { Code }
import ./transcript { Transcript }

pub data Case { program: Code, transcript: Transcript }
