// Why a file is refused.
import system { unquoted_line }

// `reason` is in words for the person who has to mend the file. Either command may print it.
pub data BadFile { name: Text, reason: Text }

pub fn BadFile.message(self) -> LogLine { "{unquoted_line(@name)}: {unquoted_line(@reason)}" }
