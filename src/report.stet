// What operators are told about requests.
import json { Json }
import ./names { RequestId, Traveler }
import ./rejection { Rejection }
import ./requests { Request, Requests }

pub data Status is Json {
  request: RequestId,
  traveler: Traveler,
  complete: Bool,
  opened: Moment,
  completed: Moment?,
  erasing: Bool,
}

pub fn status(all: Requests, id: RequestId) -> Status {
  if all.completed.get(id) is some(done) { return describe(id, done.request, done.at) }
  describe(id, all.open.get(id) else fail Rejection.missing, none)
}

fn describe(id: RequestId, request: Request, completed: Moment?) -> Status {
  Status {
    request: id,
    traveler: request.traveler,
    complete: completed is not none,
    opened: request.opened,
    completed,
    erasing: request.sweep is not none,
  }
}
