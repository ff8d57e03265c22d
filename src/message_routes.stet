// The routes by which engineers add boot messages to the built-in ones.
import error
import json { Json }
import server/http { Request, Response, Staff }
import server/verbs { Verbs }
import ./boot { Message }
import ./names { Name }
import ./state { database }

// Each check-in is searched for every message.
const max_messages = 200

pub fn add_routes(edit router: http.Router<Text>) {
  router.read("GET /boot-messages", list)

  // allow(mass-assignment): an engineer sets both the text and the stage.
  router.write("PUT /boot-messages/:name", put)
  router.write("DELETE /boot-messages/:name", remove)
}

data Known is Json { built_in: List<Message>, added: Map<Text, Message> }

fn list(_: Staff<Text>, request: Request) -> Known {
  database.read(request, state => Known {
    built_in: boot.built_in,
    added: state.messages.all().to_map(),
  })
}

fn put(engineer: Staff<Text>, request: Request, name: Name, message: Message) -> Response {
  database.write(request, engineer, (state, _) => {
    is_new = not state.messages.has(name)
    if is_new and state.messages.size() >= max_messages {
      fail error.conflict("There are too many boot messages.", code: "too_many_messages")
    }

    state.messages.put(name, message)
    http.json_of(if is_new { 201 } else { 200 }, message)
  })
}

fn remove(engineer: Staff<Text>, request: Request, name: Name) -> Response {
  database.write(request, engineer, (state, _) => {
    _ = error.found(state.messages.get(name))
    state.messages.remove(name)
    http.empty(204)
  })
}
