// Scripts for the other modules' tests.
import ./parser
import ./script { Script }

// Reads a script that's written with a semicolon for each line break.
pub fn script_of(code: Str) -> Script { parser.parse(code.replace(";", "\n")) }
