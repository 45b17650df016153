// Words the reply to a bad request.
import json { Json }
import ./grid { GridError }
import ./request { field_names }

pub type Fault = bad_json(json.Error) | bad_grid(GridError) | no_slot

data Refusal is Json { id: Int, status: Text = "bad_request", error: Text }

// Returns the whole text of the reply.
pub fn of(id: Int, fault: Fault, request: json.Node) -> Text {
  error: Text = match fault {
    :bad_json(problem) if is_unknown_field(problem) => name_unknown_field(problem, request)
    :bad_json(problem) => "{problem}"
    :bad_grid(problem) => problem.message
    :no_slot => "no slot of two or more cells runs through that cell in that direction"
  }

  json.encode(Refusal { id, error })
}

// The JSON library has no kind of error for an unknown field. Its cause is `:invalid`, as a bad
// value's is, so only the wording tells them apart. Nor is it enough that the request has such a
// field, since an earlier one may be what was refused. refusal.tests fails if the wording changes.
fn is_unknown_field(problem: json.Error) -> Bool {
  "{problem.reason}".starts_with("isn't allowed here")
}

const max_name_length = 40

// An error's own text hides an unknown field's name, and its path has it escaped and cut by bytes.
// So the name is taken from the request.
fn name_unknown_field(problem: json.Error, request: json.Node) -> Text {
  unknown = request.as_object()?.first_where(member => not field_names.has(member.name))
    else panic("only the request itself has fields")
  "\"{unknown.name.first_chars(max_name_length)}\": {problem.reason}"
}
