// Why something that a parent wrote can't be used, in words for them.
pub data Problem { message: Text }

// Says where the problem is, as in `problem.at("rule 2")`.
pub fn Problem.at(self, place: Str) -> Problem { Problem { message: "{place}: {@message}" } }
