// Handles one operator's connection. A command gets its reply only once its change is on disk.
import codec
import keys
import net
import server/auth_throttle
import server/config
import server/listener
import server/rules
import server/saved_state
import ./commands { Command, Options, Order }
import ./damage { Marks }
import ./fleet
import ./images
import ./listings
import ./rejection { Rejection }
import ./state { database, RolloutKey, State }

const max_line_size = 4_096

pub const options: listener.Options = listener.Options {
  idle_timeout: 30m,
  request_read_timeout: 30s,
  shutdown_timeout: 4s,
}

pub fn handle_connection(
  edit connection: listener.Connection,
  operators: config.Tokens,
  fleet_key: keys.Key,
  image_folder: Path,
  data: Path,
) {
  // A command only runs for an operator who has signed in, and under that operator's name.
  claim before run(_, operator, _, _, _) { sign_in returned some(operator) }
  claim never uses saved_state.Store except [run]
  claim never uses keys except [run]

  // Anyone else is told the same thing, whatever the server holds.
  claim before listener.Connection.send(_, reply) {
    sign_in returned some(_) or reply == "ERR denied\n".bytes
  }

  operator = sign_in(edit connection, operators) else return connection.send("ERR denied\n")
  connection.send("OK\n")
  loop {
    connection.mark_idle()  // A shutdown doesn't wait for a connection that is between commands.
    line = connection.read_line(max_line_size)
    reply = run(commands.parse(line), operator, fleet_key, image_folder, data) catch e {
      match e {
        Rejection(reason) => "ERR {reason.word} {reason.message}"
        else => {
          Log.line("a command failed: {e}")
          "ERR down it may or may not have been saved"
        }
      }
    }

    connection.send("{reply}\n")
  }
}

// The protocol has no message for the end of a connection.
pub fn send_goodbye(_socket: net.Conn, _reason: listener.EndReason) {}

// Reads the first line, and returns the name of the operator whose token it has.
fn sign_in(edit connection: listener.Connection, operators: config.Tokens) -> Text? {
  claim if succeeds and result is some(name) {
    auth_throttle.verify_token_text returned :valid(name)
  }

  claim listener.Connection.send never called

  connection.mark_idle()
  line = connection.read_line(max_line_size)
  ["AUTH", token] = (try line.utf8()).words().list()[..] else return none
  :valid(name) =
    auth_throttle.verify_token_text(connection.socket, token, operators) else return none
  name
}

fn run(
  command: Command,
  operator: Str,
  fleet_key: keys.Key,
  image_folder: Path,
  data: Path,
) -> Text {
  // A change is only confirmed once it's saved, for the release that was named.
  claim if succeeds and command is :publish(release, _, given) {
    any images.keep returned image {
      State.publish(_, release, image, given.policy, operator, _) returned _
    } and saved_state.Database.change returned _
  }

  claim if succeeds and command is :steer(release, order) {
    was_carried_out(release, order, operator) and saved_state.Database.change returned _
  }

  claim saved_state.Database.change.calls.size <= 1

  // The harm: a release has other bytes than the operator meant, even if PUBLISH then fails.
  claim before State.publish(_, _, image, _, _, _) {
    command is :publish(_, _, given) and every digest in given.digests { digest == image.digest }
  }

  claim before images.keep(_, _, digests) {
    command is :publish(_, _, given) and digests == given.digests
  }

  // No other command's reply, or refusal, can depend on a key.
  claim before fleet.device_key(_, model, serial) { command == :key(model, serial) }
  claim never uses keys except [fleet.device_key]

  match command {
    :publish(release, file, given) => {
      publish(release, file, given, operator, image_folder, data)
      "OK"
    }
    :steer(release, order) => {
      steer(release, order, operator)
      "OK"
    }
    :history(release) => listing(listings.history(database.state(), release))
    :key(model, serial) => "OK {codec.hex(fleet.device_key(fleet_key, model, serial))}"
    :status(model) => listing(listings.status(database.state(), model, Marks.current()))
  }
}

fn publish(
  release: RolloutKey,
  file: Str,
  given: Options,
  operator: Str,
  image_folder: Path,
  data: Path,
) {
  // The change checks this again. Asking now saves copying an image that would be rejected.
  database.state().check_is_newer(release.0, release.1)
  image = images.keep(data, images.read_new(image_folder, file), given.digests)
  database.change(rules.no_caller(), (state, tx) => {
    claim if succeeds { state.rollouts.row(release)?.image == some(image) }
    claim state.differs_only_in_model(old state, release.0) and state.has_same_installs(old state)

    state.publish(release, image, given.policy, operator, tx.now)
  })

  damage.look_for_loss(data, image)
}

fn steer(release: RolloutKey, order: Order, operator: Str) {
  database.change(rules.no_caller(), (state, tx) => {
    claim if succeeds {
      phase = state.rollouts.row(release)?.phase
      match order {
        :halt => phase == some(:halted) and state.is_halted(release.0)
        :pause => phase == some(:paused)
        :resume => phase == some(:open)
        :soak(length) => state.has_only_set_soak(old state, release, length)
      }
    }

    claim state.differs_only_in_model(old state, release.0) and state.has_same_installs(old state)
    claim if succeeds { saved_state.Tx.allow_when_full called }

    // A shortage of memory mustn't put off a halt or a pause. Abandoned downloads hold theirs until
    // RESUME, and soaks go on ending, so one may need to be made longer.
    tx.allow_when_full()
    match order {
      :halt => state.halt(release, operator, tx.now)
      :pause => state.pause(release, operator, tx.now)
      :resume => state.resume(release, operator, tx.now)
      :soak(length) => state.set_soak(release, length, operator, tx.now)
    }
  })
}

spec fn was_carried_out(release: RolloutKey, order: Order, operator: Str) -> Bool {
  match order {
    :halt => State.halt(_, release, operator, _) returned _
    :pause => State.pause(_, release, operator, _) returned _
    :resume => State.resume(_, release, operator, _) returned _
    :soak(length) => State.set_soak(_, release, length, operator, _) returned _
  }
}

fn listing(lines: [Text]) -> Text {
  var reply = "OK {lines.size}"
  for line in lines { reply.add("\n{line}") }
  reply
}
