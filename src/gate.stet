// The start of a connection, where a visitor is sworn in or shows their seal.
import tasks
import server/auth_throttle
import server/listener
import server/rate
import server/rules
import ./commands
import ./deputies { SessionId }
import ./duty
import ./names { Name }
import ./naming
import ./refusal { Refusal }
import ./screen
import ./seals { Imprint }
import ./state { database, State }
import ./views

const max_line_size = 128
const max_lines = 10
const time_to_answer = 5m

// This keeps one address from filling the roll.
const oaths = rate.Rate { name: "oaths", n: 300, per: 1h }

// Everyone is told of each return, so a deputy could drown them in it. They're counted by the
// seal's imprint, which a change of name leaves alone.
const returns = rate.Rate { name: "returns", n: 20, per: 1m }

const greeting = """
  THE BACKLOG OF ROYAL SNEEZES

  The King's announcer has fallen behind, and you look like a deputy.
  What is your name? (If you've served before, give your name and your seal.)
  """

// Puts the visitor on duty, with this session. Returns none if they leave, or never give a name
// that will do.
pub fn admit(edit connection: listener.Connection, session: SessionId) -> Name? {
  claim if succeeds and result is some(name) {
    check_seal(name: name) returned _ or swear_in(name: name) returned _
  }

  claim before duty.come_on(_, _, given) { given == session }

  connection.idle_timeout = time_to_answer
  screen.show(edit connection, greeting)
  for _ in 0..max_lines {
    line = read_line(edit connection).utf8_lossy().lower_ascii()
    words = line.words().list()
    reply = match commands.parse_at_gate(words) {
      :quit => return none
      :queue(is_whole) => views.queue(database.state(), is_whole)
      :help => "Type a name to be sworn in, or queue to read the backlog."
      :identify(word, seal) => {
        {
          return identify(edit connection, session, word, seal)
        } catch Refusal(refusal) {
          refusal.message
        }
      }
    }

    screen.show(edit connection, reply)
  }

  screen.show(edit connection, "The porter loses patience, and shuts the gate.")
  none
}

// A visitor has less time to finish a line than the listener would allow.
fn read_line(edit connection: listener.Connection) -> List<u8> {
  connection.mark_idle()
  _ = connection.peek(1)
  tasks.limit_waits(time_to_answer, () => connection.read_line(max_line_size))
}

fn identify(
  edit connection: listener.Connection,
  session: SessionId,
  word: Str,
  given: Str?,
) -> Name {
  seal = given else {
    name = naming.parse_new_name(word)
    let_in(name, swear_in(edit connection, name), session)
    return name
  }

  name = naming.parse_own_name(word)
  check_seal(auth_throttle.from_conn(connection.socket), database.state(), name, seal)
  if not rate.spend(returns, Imprint(seal).hex(), 1) {
    fail Refusal("The porter is dizzy. Wait a minute.")
  }

  let_in(name, seal, session)
  screen.show(edit connection, "Welcome back, Deputy {name}.")
  name
}

fn let_in(name: Name, seal: Str, session: SessionId) {
  database.change(rules.no_caller(), (state, _) => come_on(edit state, name, seal, session))
}

fn come_on(edit state: State, name: Name, seal: Str, session: SessionId) {
  claim before duty.come_on(current, admitted, _) {
    admitted == name and current.deputies.row(name) is some(deputy) and deputy.imprint.matches(seal)
  }

  // Since the porter looked, the name may have been given up, and taken by someone else.
  if not opens(state, name, seal) { fail wrong_seal(name) }
  duty.come_on(edit state, name, session)
}

fn opens(state: State, name: Name, seal: Str) -> Bool {
  state.deputies.get(name) is some(deputy) and deputy.imprint.matches(seal)
}

fn wrong_seal(name: Name) -> Refusal {
  Refusal("That isn't the seal of a Deputy {name}. A new name is one word.")
}

fn check_seal(origin: auth_throttle.Source, state: State, name: Name, seal: Str) {
  // The seal is that name's own.
  claim if succeeds {
    state.deputies.row(name) is some(deputy) and deputy.imprint.matches(seal)
  }

  // A real seal is too long to guess, so it's let through however many forgeries came before it.
  outcome = auth_throttle.attempt(origin.unless_long_token_text(seal), () => {
    if opens(state, name, seal) { true } else { none }
  })

  match outcome {
    :valid(_) => {}
    :invalid => fail wrong_seal(name)
    :try_later => fail Refusal("The porter has seen too many forgeries. Try again shortly.")
  }
}

// Returns their seal.
fn swear_in(edit connection: listener.Connection, name: Name) -> Text {
  claim if succeeds { State.swear_in(name: name) returned _ }

  // A name that can't be had costs the address nothing.
  database.state().check_can_swear_in(name)
  if not rate.spend(oaths, "{connection.source()}", 1) {
    fail Refusal("Too many oaths have been sworn from your address. Try again later.")
  }

  seal = seals.new_seal()
  imprint = Imprint(seal)
  database.change(rules.no_caller(), (state, _) => state.swear_in(name, imprint))
  screen.show(
    edit connection,
    "You are sworn in, Deputy {name}. To come back, give this line at the gate:"
      + "\n\n    {name} {seal}",
  )

  seal
}
