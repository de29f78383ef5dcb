// Why a log is refused. Most mistakes are found as it's read, but a scale that's too small is only
// found once its frames are known.

// `line` is none if the mistake is that something is missing from the whole log.
pub data Mistake { line: Size?, message: Text }
