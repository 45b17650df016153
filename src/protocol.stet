// A request is one JSON object in one datagram, and so is its reply. README.md describes both.
import json { Json }
import ./grid { Direction, GridError, Position, Slot }
import ./letters

data Request is Json { id: Int, grid: List<Text>, row: Int, column: Int, direction: Direction }

type Status = ok | bad_request

data Refusal is Json { id: Int, status: Status, error: Text }
data Reply is Json { id: Int, status: Status, slot: SlotView }
data SlotView { row: Int, column: Int, direction: Direction, pattern: Text }

data NoSlot {}

// Returns none for a datagram that should get no reply. Every reply has a status, so two servers
// can't be tricked into refusing each other's replies forever.
pub fn respond(datagram: [u8]) -> Text? {
  message = json.parse(datagram) catch _ { return none }
  if message.root().get("status") is not none { return none }
  id = try message.at("id").as_int()

  json.encode(reply_to(message.root().decode_strict<Request>())) catch e {
    error: Text = match e {
      json.Error(problem) => "{problem}"
      GridError(problem) => problem.message
      NoSlot(_) => "no slot of two or more cells runs through that cell in that direction"
    }

    json.encode(Refusal { id, status: :bad_request, error })
  }
}

fn reply_to(request: Request) -> Reply {
  cursor = Position { row: request.row, column: request.column }
  slot = grid.parse(request.grid).slot_through(cursor, request.direction) else fail NoSlot {}
  Reply { id: request.id, status: :ok, slot: slot_view(slot) }
}

fn slot_view(slot: Slot) -> SlotView {
  SlotView {
    row: slot.start.row,
    column: slot.start.column,
    direction: slot.direction,
    pattern: letters.pattern_text(slot.pattern),
  }
}
