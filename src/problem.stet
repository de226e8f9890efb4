// What's wrong with an input file. A problem with the whole file has no line.
pub data Problem { line: Int?, message: Text }
