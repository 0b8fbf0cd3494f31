// Why a command was refused, in words for the office manager.
pub data Problem { message: Text }

pub fn Problem.new(take message: Text) -> Problem { Problem { message } }
