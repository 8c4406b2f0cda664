// Sends a parent the explanation of what's wrong with a definition or a trip. It quotes what they
// wrote, so it's kept out of the log.
import error
import json
import server/http { Request, Response }
import ./packing/problem { Problem }

pub fn unusable(problem: Problem) -> error.Error {
  explained(error.new(422, code: "unusable"), problem)
}

pub fn in_use(problem: Problem) -> error.Error {
  explained(error.conflict(code: "in_use"), problem.at("removing it would break this"))
}

pub fn too_many(problem: Problem) -> error.Error {
  explained(
    error.conflict(code: "too_many"),
    problem.at("what the trip used up can't be given back"),
  )
}

pub fn finished_since(trip_id: Str) -> error.Error {
  explained(error.conflict(code: "finished_since"), Problem {
    message: "trip {trip_id} was finished later, and went short of something that this one would give back, so reopen that one first",
  })
}

fn explained(take failure: error.Error, problem: Problem) -> error.Error {
  error.with_sentence(failure, `{problem}`, [("problem", problem.message)])
}

pub fn respond(request: Request, failure: error.Error) -> Response {
  if failure.sentence() is some((_, [("problem", message)])) {
    body = json.object().put("error", failure.client_code()).put("message", message)
    return http.json(failure.status, body.finish())
  }

  http.coded_errors(request, failure)
}
