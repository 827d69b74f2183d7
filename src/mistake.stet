// Something wrong in one of the editor's files. The caller knows which file it was.
pub data Mistake { line: Int, message: Text }
