// Something wrong in one of the editor's files. The caller knows which file it was.
pub data Mistake { line: Int, message: Text }

// Something wrong on the command line. The message names the option.
pub data BadOption { message: Text }
