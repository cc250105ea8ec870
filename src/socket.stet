// Both ends of the daemon's Unix socket. A client sends one line, and gets back "ok N" or
// "error N" on a line, and then N bytes of text. No question changes anything.
import conns { Conns }
import error
import file_details
import net
import system
import tasks

const max_question_bytes = 4096
const answer_timeout = 1m

pub type Answer = ok(Text) | refused(Text)

fn socket_path(lab: Path) -> Path { "{lab}/.lots/socket" }

pub unique type Server {
  listener: net.Conn,
  clients: Conns<Int>,
  // What each client that hasn't been answered has sent so far.
  questions: Map<Int, List<u8>> = Map(),
  client_count: Int = 0,
}

pub fn Server.listen(lab: Path) -> Server {
  listener = net.listen_at(socket_path(lab))

  // Graders have their own accounts. The folders above the socket decide who can reach it.
  file_details.chmod(socket_path(lab), 0o666)
  limits = conns.Limits {
    max_unsent_bytes: 1 << 20,
    max_connections: 256,
    idle_timeout: 10s,
    write_timeout: 30s,
  }

  Server { listener, clients: Conns<Int>.new(limits) }
}

// Runs `other_wait`, and cuts it short if a client needs attention.
pub fn Server.wait_beside(edit self, other_wait: fn()) {
  listener = @listener.id()
  tasks.cancel_when_with(edit @clients, other_wait, (edit clients) => clients.wait_and_accept([
    listener,
  ]))
}

pub fn Server.reply(edit self, answer: fn(Str) -> Answer) {
  while @clients.next() is some(event) {
    match take event {
      :accepted(connection, _) => {
        @client_count += 1
        if @clients.add(@client_count, take connection) { @questions[@client_count] = [] }
      }
      :data(client, bytes) => {
        edit question = @questions.get(client) else continue
        question.extend(bytes)
        if question.size > max_question_bytes {
          @send(client, :refused("that question is too long"))
        } else if question.find('\n') is some(end) {
          @send(client, answer(system.decode_file_name(question[..end])))
        }
      }
      :read_closed(client) => @clients.close(client)
      :closed(client, _) => _ = @questions.swap_remove(client)
      :writable(_) => {}
    }
  }
}

fn Server.send(edit self, client: Int, answer: Answer) {
  _ = @questions.swap_remove(client)
  _ = @clients.send(client, match answer {
    :ok(text) => "ok {text.size}\n{text}"
    :refused(text) => "error {text.size}\n{text}"
  })

  @clients.close(client)
}

// Returns the daemon's answer, or fails with its refusal.
pub fn ask(lab: Path, question: Str) -> Text {
  error.check(
    not question.contains("\n"),
    "ask for a lot whose name has a line break by its number",
  )
  var reply = List<u8>()
  tasks.limit_waits(answer_timeout, () => {
    connection = net.connect_at(socket_path(lab)) catch e {
      fail error.other("can't reach this lab's daemon, so is `lots watch` running? ({e})")
    }

    connection.add(concat([system.raw_name_bytes(question), "\n"]))
    while connection.next() is some(chunk) { reply.extend(chunk) }
  })

  (heading, body) = reply.cut('\n')
  text = (body else []).utf8_lossy()
  if heading == "ok {text.size}".bytes { return text }
  if heading == "error {text.size}".bytes { fail Refused { text } }
  fail error.other("the daemon stopped before it had answered")
}

pub data Refused { text: Text }

pub Refused is Shown {
  fn text(self) -> LogLine { system.unquoted_line(@text) }
}
